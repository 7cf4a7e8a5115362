import ./accounts { Account }
import ./grounds { Ground, Policy }
import ./registry { Records }
import ./samples {
  acme, ask, ask_dental, dental, example, example_tolerance, excepting, lenient, set, strict,
}

fn review_of(registry: Registry, numbers: Text, objection: Objection) -> Review {
  judge(registry, Case { id: "1", request: ask(numbers), objections: [objection] }).reviews[0]
}

test "a refusal on a true, permitted ground is upheld" {
  registry = strict(Account { ..acme(), is_in_arrears: true })
  expect review_of(registry, "+170", Objection { reason: "unpaid_balance" }) == Review {
    reason: "unpaid_balance",
    is_permitted: true,
    upheld: set("+170"),
    unsupported: set(""),
  }
}

test "a reason outside the list is unsupported, even if it's true" {
  registry = lenient(Account { ..acme(), is_in_arrears: true })
  reason = each("unpaid_balance", "we have a better offer", "")
  expect review_of(registry, "+170", Objection { reason })
    == Review { reason, is_permitted: false, upheld: set(""), unsupported: set("+170") }
}

test "no typo is allowed in a reason, whatever is allowed in a name" {
  policy = Policy { permitted_grounds: Ground.all, name_tolerance: example_tolerance }
  registry = Registry(Records { policy, accounts: [Account { ..acme(), is_in_arrears: true }] })
  name = each(Ground.all).name.replace("_", each("_", " "))
  var reasons: List<Text> = ["Mr {name}", "{name} {name}", "{name}s", "{name}\u{301}"]
  for at in 0..name.size {
    if not name[at].is_letter() { continue }
    for typed in ["", "7", "z{name[at..at + 1]}"] {
      reasons.push("{name[..at]}{typed}{name[at + 1..]}")
    }
  }

  for reason in reasons {
    expect review_of(registry, "+170", Objection { reason })
      == Review { reason, is_permitted: false, upheld: set(""), unsupported: set("+170") }
  }
}

test "a false ground is unsupported, even if another one holds the number" {
  expect review_of(strict(acme()), "+110", Objection { reason: "name_mismatch" }) == Review {
    reason: "name_mismatch",
    is_permitted: true,
    upheld: set(""),
    unsupported: set("+110"),
  }
}

test "refusing a whole request over part of it is upheld only for that part" {
  found = review_of(strict(acme()), "+105..+114", Objection { reason: "splits_group" })
  expect found.upheld == set("+110..+114") and found.unsupported == set("+105..+109")
}

test "an objection to numbers that nobody asked for is unsupported" {
  objection = Objection { reason: "splits_group", numbers: set("+114..+116") }
  found = review_of(strict(acme()), "+105..+114", objection)
  expect found.upheld == set("+114") and found.unsupported == set("+115..+116")
}

test "an objection to the whole request skips an excepted number, and one to it is unsupported" {
  reason = "strands_service"
  ruling = judge(Registry(example()), Case {
    id: "1",
    request: excepting("050", ask_dental("030..060")),
    objections: [Objection { reason }, Objection { reason, numbers: dental("050") }],
  })

  expect ruling.reviews == [
    Review {
      reason,
      is_permitted: true,
      upheld: set(""),
      unsupported: dental("030..049 051..060"),
    },
    Review { reason, is_permitted: true, upheld: set(""), unsupported: dental("050") },
  ]
}
