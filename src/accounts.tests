import ./acme_samples { acme }
import ./samples { set }

test "blocks and services that move together are ties, and other services aren't" {
  grouped = GroupedAccount(acme())
  expect grouped.widen(set("+115")) == set("+110..+119")
  expect grouped.widen(set("+150")) == set("+120..+129 +150")
  expect grouped.widen(set("+160")) == set("+160")
}

test "a number from outside the account is found in any part of its record" {
  expect acme().stray_numbers().is_empty()

  var account = acme()
  account.blocks.push(Range { first: 195, last: 204 })
  account.services[1].numbers = set("+160 +300")
  account.pending = set("+400")
  account.main_number = PhoneNumber { value: 500 }
  expect account.stray_numbers() == set("+200..+204 +300 +400 +500")
}
