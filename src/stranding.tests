import ./acme_samples { acme, ask }
import ./numbers { PhoneNumber }
import ./requests { Request }
import ./samples { set }

fn stranded_ids(request: Request) -> List<Text> {
  stranded_services(acme(), request.cut(), request.numbers).map(service => service.id)
}

test "a service that stays behind is stranded when any of its numbers leaves" {
  expect stranded_ids(ask(each("+161", "+100..+199"))) == ["alarm"]
  expect stranded_ids(ask("+120..+159")).is_empty()
}

test "a released service isn't stranded" {
  expect stranded_ids(Request { ..ask("+161"), released_services: ["alarm"] }).is_empty()
  expect stranded_ids(Request { ..ask("+161"), released_services: ["fax"] }) == ["alarm"]
}

test "taking the main number strands the numbers that stay, if there are any" {
  expect stranded_numbers(GroupedAccount(acme()), ask("+100").cut(), set("+100"))
    == set("+101..+199")

  request = ask(each("+101", "+100..+199"))
  expect stranded_numbers(GroupedAccount(acme()), request.cut(), request.numbers).is_empty()
}

test "a new main number has to stay on the account" {
  value = each(101, 102, 200)
  request = Request { ..ask("+100..+101"), new_main_number: PhoneNumber { value } }
  expect stranded_numbers(GroupedAccount(acme()), request.cut(), request.numbers).is_empty()
    == (value == 102)
}
