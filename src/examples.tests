// Whole rulings, each with its amendment, on the example registry. "010" stands for +442079460010.
import time
import ./accounts { Service }
import ./amendments { Amendment, LeftOut, amend }
import ./corrections { Correction }
import ./decisions { Decision, decide }
import ./grounds { Ground }
import ./objections { Objection }
import ./registry { Registry }
import ./requests { Request }
import ./rulings { Case, judge }
import ./samples {
  ask_dental, dental, example, forbidding, holding, naming_main, with_pending_block,
}
import ./stranding { Stranded }

test "a main number holds its block, until the amendment names a new one" {
  var records = example()
  records.accounts[0].blocks.append(dental("000..009").ranges)
  registry = Registry(records)
  request = ask_dental("000..009 030")
  ruling = judge(registry, Case {
    id: "1",
    request,
    objections: [Objection { reason: "strands_numbers" }],
  })

  held = dental("000..009")
  expect ruling.decision == Decision {
    may_move: dental("030"),
    held,
    corrections: [Correction { ground: :strands_numbers, numbers: dental("000"), holds: held }],
    stranded: Stranded { numbers: dental("010..029 031..099") },
  }

  expect ruling.reviews[0].upheld == held and ruling.reviews[0].unsupported == dental("030")
  expect amend(registry, request) == Amendment { request: naming_main("010", request) }
}

test "where a pending transfer isn't a ground, a pending number is added to complete its block" {
  registry = Registry(forbidding(:transfer_pending, with_pending_block()))
  request = ask_dental("010..012")
  expect decide(registry, request).corrections
    == [Correction { ground: :splits_group, numbers: dental("013..019"), holds: request.numbers }]
  expect amend(registry, request)
    == Amendment { request: ask_dental("010..019"), added: dental("013..019") }
}

test "what only the customer can put right is listed in the same order, with its advice" {
  var records = example()
  records.accounts[0].is_closed = true
  records.accounts[0].is_locked = true
  registry = Registry(records)
  request = Request { ..ask_dental("030"), postcode: "N1 9GV" }
  grounds: List<Ground> = [:postcode_mismatch, :account_closed, :account_locked]
  expect decide(registry, request).corrections.map(correction => correction.ground) == grounds
  expect grounds.map(ground => ground.advice) == [
    "Give the account's postcode",
    "Have the carrier reopen the account",
    "Have the holder lift the transfer lock",
  ]

  expect amend(registry, request) == Amendment { request, still_needed: grounds }
}

test "services are listed in the account's order, and releasing another does nothing" {
  var records = example()
  till = Service { id: "till", link: :stays_behind, numbers: dental("070") }
  records.accounts[0].services.insert(0, till)
  registry = Registry(records)
  request = Request { ..ask_dental("050 060 070"), released_services: ["fax"] }
  decision = decide(registry, request)
  expect decision.may_move == dental("060")
  expect decision.stranded == Stranded { services: ["till", "lift alarm"] }
  expect amend(registry, request) == Amendment {
    request: Request { ..request, numbers: dental("060") },
    left_out: [LeftOut { ground: :strands_service, numbers: dental("050 070") }],
    to_release: ["till", "lift alarm"],
  }
}

test "a contract that the date can move past isn't still needed, even if no number remains" {
  var records = example()
  records.policy.permitted_grounds.push(:under_contract)
  records.accounts[0].contract_ends = time.Date { year: 2027, month: 12, day: 31 }
  registry = Registry(records)
  request = ask_dental("030 050")
  expect decide(registry, request).corrections
    == [holding(:under_contract, "030 050"), holding(:strands_service, "050")]
  expect Ground.under_contract.advice == "End the contract, or ask again after its last day"

  without_alarm = Amendment {
    left_out: [LeftOut { ground: :strands_service, numbers: dental("050") }],
    to_release: ["lift alarm"],
  }

  amended = Request { ..ask_dental("030"), date: time.Date { year: 2028, month: 1, day: 1 } }
  expect amend(registry, request) == Amendment { ..without_alarm, request: amended }
  expect amend(registry, ask_dental("050")) == without_alarm
}
