import ./accounts { Account }
import ./acme_samples { acme, ask, lenient, strict }
import ./grounds { Ground, Policy }
import ./registry { Records }
import ./requests { Request }
import ./stranding { Stranded }
import ./samples {
  ask_dental, dental, example, example_tolerance, excepting, holding, releasing_alarm, set,
}

fn review_of(registry: Registry, numbers: Text, objection: Objection) -> Review {
  judge(registry, Case { id: "1", request: ask(numbers), objections: [objection] }).reviews[0]
}

test "a refusal on a true, permitted ground is upheld" {
  registry = strict(Account { ..acme(), is_in_arrears: true })
  expect review_of(registry, "+170", Objection { reason: "unpaid_balance" }) == Review {
    reason: "unpaid_balance",
    is_permitted: true,
    upheld: set("+170"),
    unsupported: set(""),
  }
}

test "a reason outside the list is unsupported, even if it's true" {
  registry = lenient(Account { ..acme(), is_in_arrears: true })
  reason = each("unpaid_balance", "we have a better offer", "")
  expect review_of(registry, "+170", Objection { reason })
    == Review { reason, is_permitted: false, upheld: set(""), unsupported: set("+170") }
}

test "no typo is allowed in a reason, whatever is allowed in a name" {
  policy = Policy { permitted_grounds: Ground.all, name_tolerance: example_tolerance }
  registry = Registry(Records { policy, accounts: [Account { ..acme(), is_in_arrears: true }] })
  name = each(Ground.all).name.replace("_", each("_", " "))
  var reasons: List<Text> = ["Mr {name}", "{name} {name}", "{name}s", "{name}\u{301}"]
  for at in 0..name.size {
    if not name[at].is_letter() { continue }
    for typed in ["", "7", "z{name[at..at + 1]}"] {
      reasons.push("{name[..at]}{typed}{name[at + 1..]}")
    }
  }

  for reason in reasons {
    expect review_of(registry, "+170", Objection { reason })
      == Review { reason, is_permitted: false, upheld: set(""), unsupported: set("+170") }
  }
}

test "a false ground is unsupported, even if another one holds the number" {
  expect review_of(strict(acme()), "+110", Objection { reason: "name_mismatch" }) == Review {
    reason: "name_mismatch",
    is_permitted: true,
    upheld: set(""),
    unsupported: set("+110"),
  }
}

test "refusing a whole request over part of it is upheld only for that part" {
  found = review_of(strict(acme()), "+105..+114", Objection { reason: "splits_group" })
  expect found.upheld == set("+110..+114") and found.unsupported == set("+105..+109")
}

test "an objection to numbers that nobody asked for is unsupported" {
  objection = Objection { reason: "splits_group", numbers: set("+114..+116") }
  found = review_of(strict(acme()), "+105..+114", objection)
  expect found.upheld == set("+114") and found.unsupported == set("+115..+116")
}

test "an objection to the whole request skips an excepted number, and one to it is unsupported" {
  reason = "strands_service"
  ruling = judge(Registry(example()), Case {
    id: "1",
    request: excepting("050", ask_dental("030..060")),
    objections: [Objection { reason }, Objection { reason, numbers: dental("050") }],
  })

  expect ruling.reviews == [
    Review {
      reason,
      is_permitted: true,
      upheld: set(""),
      unsupported: dental("030..049 051..060"),
    },
    Review { reason, is_permitted: true, upheld: set(""), unsupported: dental("050") },
  ]
}

fn objected_to_for_stranding(records: Records, request: Request) -> Ruling {
  objections: List<Objection> = [Objection { reason: "strands_numbers" }]
  judge(Registry(records), Case { id: "1", request, objections })
}

test "a wrong name or postcode doesn't hide the need for a new main number" {
  whole = releasing_alarm(ask_dental("000..099"))
  for (ground, request) in [
    (Ground.name_mismatch, Request { ..whole, name: "Somebody Else" }),
    (Ground.postcode_mismatch, Request { ..whole, postcode: "N1 9GV" }),
  ] {
    Ruling { decision, reviews, .. } = objected_to_for_stranding(example(), request)
    expect decision == Decision {
      may_move: dental(""),
      held: dental("000..099"),
      corrections: [
        holding(ground, "000..099"),
        holding(:transfer_pending, "099"),
        holding(:strands_numbers, "000"),
      ],
      stranded: Stranded { numbers: dental("099") },
    }

    expect reviews[0].upheld == dental("000") and reviews[0].unsupported == dental("001..099")
  }
}

test "a wrong name doesn't invent the need for one either" {
  var records = example()
  records.accounts[0].pending = dental("")
  request = Request { ..releasing_alarm(ask_dental("000..099")), name: "Somebody Else" }
  Ruling { decision, reviews, .. } = objected_to_for_stranding(records, request)
  expect decision.corrections == [holding(:name_mismatch, "000..099")]
  expect decision.stranded == Stranded {} and reviews[0].unsupported == dental("000..099")
}

test "a main number that's held for a fault of its own leaves nothing behind" {
  var records = example()
  records.accounts[0].pending = dental("000")
  request = Request { ..releasing_alarm(ask_dental("000..099")), name: "Somebody Else" }
  decision = objected_to_for_stranding(records, request).decision
  expect decision.corrections
    == [holding(:name_mismatch, "000..099"), holding(:transfer_pending, "000")]
  expect decision.stranded == Stranded {}
}
