import time
import ./acme_samples { acme, ask }
import ./requests { Request }
import ./samples { set, transfer_day }

// Lists each ground that's true, with its numbers.
fn faults(account: Account, request: Request) -> List<Text> {
  one_typo = Tolerance { max_typos: 1 }
  Ground.all.filter_map(ground => {
    numbers = numbers_at_fault(ground, GroupedAccount(account), request.cut(), one_typo)
    if numbers.is_empty() { none } else { "{ground.name} {numbers}" }
  })
}

test "part of a business range has no fault if it cuts no group" {
  expect faults(acme(), ask("+110..+119 +170..+175")).is_empty()
}

test "a range may run off the end of the account, or into another transfer" {
  expect faults(Account { ..acme(), pending: set("+180..+191") }, ask("+190..+202"))
    == ["not_on_account +200..+202", "transfer_pending +190..+191"]
}

test "a split group's fault is the numbers that the request lacks" {
  expect faults(acme(), ask("+110..+114 +150")) == ["splits_group +115..+129"]
}

test "a name may differ within the tolerance" {
  expect faults(acme(), Request { ..ask("+170"), name: "Akme Ltd" }).is_empty()
  expect faults(acme(), Request { ..ask("+170"), name: "Akmi Ltd" }) == ["name_mismatch +170"]
}

test "a postcode is needed only if one is on record" {
  request = Request { ..ask("+170"), postcode: each("", "N1 9GV") }
  expect faults(acme(), request) == ["postcode_mismatch +170"]
  expect faults(Account { ..acme(), postcode: none }, request).is_empty()
}

test "the state of the account counts against every requested number" {
  request = ask("+170 +180")
  expect faults(Account { ..acme(), is_closed: true }, request) == ["account_closed +170, +180"]
  expect faults(Account { ..acme(), is_locked: true }, request) == ["account_locked +170, +180"]
  expect faults(Account { ..acme(), is_in_arrears: true }, request) == ["unpaid_balance +170, +180"]
}

test "a contract binds on its last day, and not on the day after" {
  expect faults(Account { ..acme(), contract_ends: transfer_day }, ask("+170"))
    == ["under_contract +170"]
  expect faults(Account { ..acme(), contract_ends: transfer_day.plus_days(-1) }, ask("+170"))
    .is_empty()
}

test "a contract's last day is compared as a whole date" {
  account = Account { ..acme(), contract_ends: time.Date { year: 2027, month: 2, day: 15 } }
  earlier = time.Date.parse(each("2027-01-31", "2026-12-31", "0001-01-01")) else panic("no date")
  later = time.Date.parse(each("2027-03-01", "2028-01-01", "9999-12-31")) else panic("no date")
  expect faults(account, Request { ..ask("+170"), date: earlier }) == ["under_contract +170"]
  expect faults(account, Request { ..ask("+170"), date: later }).is_empty()
}
