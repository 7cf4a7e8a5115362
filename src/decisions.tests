import ./accounts { Account }
import ./acme_samples { acme, ask, lenient, strict }
import ./numbers { PhoneNumber }
import ./samples {
  ask_dental, dental, example, excepting, forbidding, holding, naming_main, releasing_alarm, set,
  with_pending_block,
}

test "overlapping ranges are answered once" {
  decision = decide(strict(acme()), ask("+170..+179 +175..+184 +177"))
  expect "{decision.may_move}" == "+170..+184"
  expect decision.held.is_empty() and decision.corrections.is_empty()
}

test "half a block is held, and the rest of the request moves" {
  decision = decide(strict(acme()), ask("+105..+114"))
  expect decision.may_move == set("+105..+109") and decision.held == set("+110..+114")
  expect decision.corrections
    == [Correction { ground: :splits_group, numbers: set("+115..+119"), holds: set("+110..+114") }]
}

test "a fault in one number holds all that must stay with it" {
  decision = decide(strict(Account { ..acme(), pending: set("+150") }), ask("+120..+159"))
  expect decision.held == set("+120..+129 +150")
  expect decision.may_move == set("+130..+149 +151..+159")
}

test "a fault holds a number that's tied to it only through one that wasn't asked for" {
  account = Account { ..acme(), pending: set("+150") }
  pending = decide(strict(account), ask("+120 +150")).corrections[0]
  expect pending.ground == :transfer_pending and pending.holds == set("+120 +150")
}

test "every correction is listed at once" {
  request = Request { ..ask("+119 +200"), name: "Apex", postcode: "" }
  expect decide(strict(acme()), request).corrections.map(correction => correction.ground)
    == [:not_on_account, :name_mismatch, :postcode_mismatch, :splits_group]
}

test "a true ground holds nothing unless it's permitted" {
  debtor = Account { ..acme(), is_in_arrears: true }
  expect decide(strict(debtor), ask("+170")).held == set("+170")
  expect decide(lenient(debtor), ask("+170")).may_move == set("+170")
}

test "nothing moves from an account that the carrier doesn't have" {
  request = each(Request { ..ask("+170"), account: "A2" }, Request { ..ask("+170"), carrier: "X" })
  decision = decide(lenient(acme()), request)
  expect decision.may_move.is_empty() and decision.held == set("+170")
  expect decision.corrections.map(correction => correction.ground) == [:not_on_account]
}

test "stranding is always reported, and holds numbers only if it's a permitted ground" {
  request = ask("+100 +160 +170")
  stranded = Stranded { services: ["alarm"], numbers: set("+101..+169 +171..+199") }
  refused = decide(strict(acme()), request)
  expect refused.stranded == stranded and refused.held == set("+100 +160")

  // Here +160 moves, so it isn't left behind.
  allowed = decide(lenient(acme()), request)
  expect allowed.stranded
    == Stranded { ..stranded, numbers: set("+101..+159 +161..+169 +171..+199") }
  expect allowed.held.is_empty()
}

test "a hold that leaves part of a whole account behind keeps the main number with it" {
  account = Account { ..acme(), pending: set("+199") }
  request = Request { ..ask("+100..+199"), released_services: ["alarm"] }
  expect decide(strict(acme()), request).held.is_empty()

  decision = decide(strict(account), request)
  expect decision.held == set("+100 +199") and decision.stranded.numbers == set("+199")
  expect decision.corrections.map(correction => correction.ground)
    == [:transfer_pending, :strands_numbers]
}

test "a held number is among those that taking the main number would strand" {
  account = Account { ..acme(), pending: set("+198") }
  request = Request { ..ask("+100..+198"), released_services: ["alarm"] }
  decision = decide(strict(account), request)
  expect decision.stranded.numbers == set("+198..+199")
  expect decision.corrections.count(correction => correction.ground == :strands_numbers) == 1
}

test "a number that another transfer is taking away can't be the main number of those that stay" {
  account = Account { ..acme(), pending: set("+101") }
  request = Request { ..ask("+100"), new_main_number: PhoneNumber { value: 101 } }
  refused = decide(strict(account), request)
  expect refused.held == set("+100") and refused.stranded.numbers == set("+102..+199")

  allowed = decide(lenient(account), request)
  expect allowed.may_move == set("+100") and allowed.stranded.numbers == set("+102..+199")
}

test "a pending number can be the main number of those that are pending too" {
  account = Account { ..acme(), pending: set("+101..+199") }
  request = Request { ..ask("+100"), new_main_number: PhoneNumber { value: 101 } }
  decision = decide(strict(account), request)
  expect decision.may_move == set("+100") and decision.stranded.numbers.is_empty()
}

fn decide_example(request: Request) -> Decision { decide(Registry(example()), request) }

fn all_moving(short: Text) -> Decision {
  Decision { may_move: dental(short), held: dental(""), corrections: [] }
}

test "a number that must stay with a pending one can't be the main number of others" {
  records = each(with_pending_block(), forbidding(:transfer_pending, with_pending_block()))
  request = naming_main(each("010", "015"), ask_dental("000..009 020..049 051..099"))
  expect decide(Registry(records), request) == Decision {
    may_move: dental("001..009 020..049 051..099"),
    held: dental("000"),
    corrections: [holding(:strands_numbers, "000")],
    stranded: Stranded { numbers: dental("050") },
  }
}

test "a pending group that stays alone needs a main number, and any of its own will do" {
  registry = Registry(with_pending_block())
  request = releasing_alarm(ask_dental("000..009 020..099"))
  expect decide(registry, naming_main(each("010", "015"), request))
    == all_moving("000..009 020..099")
  expect decide(registry, request) == Decision {
    may_move: dental("001..009 020..099"),
    held: dental("000"),
    corrections: [holding(:strands_numbers, "000")],
    stranded: Stranded { numbers: dental("010..019") },
  }
}

test "the correction for a pending number names it alone, and holds its group" {
  expect decide(Registry(with_pending_block()), ask_dental("000..099")) == Decision {
    may_move: dental("001..009 020..049 051..099"),
    held: dental("000 010..019 050"),
    corrections: [
      Correction { ground: :transfer_pending, numbers: dental("015"), holds: dental("010..019") },
      holding(:strands_service, "050"),
      holding(:strands_numbers, "000"),
    ],
    stranded: Stranded { services: ["lift alarm"], numbers: dental("010..019 050") },
  }
}

test "an excepted number neither moves nor is held" {
  expect decide_example(excepting("050", ask_dental("030..060"))) == all_moving("030..049 051..060")
}

test "an excepted number stays, so it needs a main number, and can be the new one" {
  request = excepting("050 099", ask_dental("000..099"))
  expect decide_example(naming_main("050", request)) == all_moving("000..049 051..098")

  expect decide_example(request) == Decision {
    may_move: dental("001..049 051..098"),
    held: dental("000"),
    corrections: [holding(:strands_numbers, "000")],
    stranded: Stranded { numbers: dental("050 099") },
  }
}

test "excepted entries may overlap, and lie outside the request or off the account" {
  held = dental("020..024")
  expect decide_example(excepting("200 035..045 038", ask_dental("020..024 030..039")))
    == Decision {
      may_move: dental("030..034"),
      held,
      corrections: [Correction { ground: :splits_group, numbers: dental("025..029"), holds: held }],
    }
}

test "an excepted number isn't held for being off the account, even an unknown one" {
  request = excepting("099..101", ask_dental("098..101"))
  expect decide_example(request) == all_moving("098")

  expect decide_example(Request { ..request, account: "B-9" }) == Decision {
    may_move: dental(""),
    held: dental("098"),
    corrections: [holding(:not_on_account, "098")],
  }
}

test "excepting part of a block holds the rest of it" {
  held = dental("020..024 026..029")
  expect decide_example(excepting("025", ask_dental("020..030"))) == Decision {
    may_move: dental("030"),
    held,
    corrections: [Correction { ground: :splits_group, numbers: dental("025"), holds: held }],
  }
}
