import ./acme_samples { acme }
import ./grounds { Ground }
import ./samples { set }

fn load(accounts: List<Account>) -> Registry {
  Registry(Records { policy: Policy { permitted_grounds: copy Ground.all }, accounts })
}

fn complaint(accounts: List<Account>) -> Text {
  _ = load(accounts) catch e { return "{e}" }
  "accepted"
}

fn bob(carrier: Text, id: Text, numbers: Text) -> Account {
  Account { carrier, id, holder: "Bob", numbers: set(numbers) }
}

test "an account is found by its carrier and its id together" {
  registry = load([acme(), bob("Newtel", "A1", "+200")])
  expect registry.find("Oldtel", "A1")?.account.holder == "Acme Ltd"
  expect registry.find("Newtel", "A1")?.account.holder == "Bob"
  expect registry.find("Oldtel", "A2") is none
}

test "a policy has to permit both essential grounds" {
  missing = each(Ground.not_on_account, Ground.splits_group)
  policy = Policy { permitted_grounds: Ground.all.filter(ground => ground != missing) }
  expect Registry(Records { policy, accounts: [] }) fails :essential_ground_missing
  expect "{RegistryError.essential_ground_missing}"
    == "the permitted grounds must include not_on_account and splits_group"
}

test "no number is on two accounts" {
  expect complaint([bob("Newtel", "B", "+199..+205"), acme()]) == "+199 is on two accounts"
  expect complaint([acme(), bob("Oldtel", "B", "+50 +150")]) == "+150 is on two accounts"
}

test "accounts may have neighboring or alternating numbers" {
  other = bob("Newtel", "B", each("+99 +200", "+1..+9 +200..+299"))
  expect complaint([acme(), other]) == "accepted" and complaint([other, acme()]) == "accepted"
}

test "no account is listed twice" {
  expect complaint([acme(), bob("Oldtel", "A1", "+200")]) == "account A1 at Oldtel is listed twice"
}

test "an account's record has to make sense" {
  expect complaint([Account { ..acme(), holder: " " }]) == "account A1 at Oldtel has no holder"
  expect complaint([Account { ..acme(), services: acme().services + acme().services }])
    == "account A1 at Oldtel lists the service hunt twice"
  expect complaint([Account { ..acme(), pending: set("+199..+201") }])
    == "account A1 at Oldtel refers to numbers that it doesn't have: +200..+201"
}
