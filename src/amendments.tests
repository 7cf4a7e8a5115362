// These tests use the example registry, where "010" stands for +442079460010.
import ./accounts { Service }
import ./decisions { decide }
import ./registry { Records }
import ./samples {
  ask_dental, dental, example, excepting, forbidding, naming_main, releasing_alarm, set,
  transfer_day, with_pending_block,
}

fn left(ground: Ground, short: Text) -> LeftOut { LeftOut { ground, numbers: dental(short) } }

fn with_fax() -> Records {
  var records = example()
  records.accounts[0].services.push(Service {
    id: "fax",
    link: :stays_behind,
    numbers: dental("027"),
  })

  records
}

test "a block is completed, and a number with an alarm is left out unless that's released" {
  request = ask_dental("010..019 015..024 050")
  expect amend(Registry(example()), request) == Amendment {
    request: ask_dental("010..029"),
    added: dental("025..029"),
    left_out: [left(:strands_service, "050")],
    to_release: ["lift alarm"],
  }

  expect amend(Registry(example()), releasing_alarm(request))
    == Amendment { request: releasing_alarm(ask_dental("010..029 050")), added: dental("025..029") }
}

test "a group is left out for a service on a number that wasn't asked for" {
  expect amend(Registry(with_fax()), ask_dental("020..024 030")) == Amendment {
    request: ask_dental("030"),
    left_out: [left(:strands_service, "020..024")],
    to_release: ["fax"],
  }
}

test "where stranding a service isn't a ground, the group is completed with a warning" {
  records = forbidding(:strands_service, with_fax())
  expect amend(Registry(records), ask_dental("020..024 030")) == Amendment {
    request: ask_dental("020..030"),
    added: dental("025..029"),
    would_strand: ["fax"],
  }
}

test "if no number remains, there's no request, but the reasons are given" {
  expect amend(Registry(with_pending_block()), ask_dental("010..012 100"))
    == Amendment { left_out: [left(:not_on_account, "100"), left(:transfer_pending, "010..012")] }
}

test "every number is left out for an unknown account" {
  expect amend(Registry(example()), Request { ..ask_dental("010..012"), account: "B-9" })
    == Amendment { left_out: [left(:not_on_account, "010..012")] }
}

test "a number may be left out for two grounds" {
  var records = with_fax()
  records.accounts[0].pending = dental("029")
  expect amend(Registry(records), ask_dental("020")) == Amendment {
    left_out: [left(:transfer_pending, "020"), left(:strands_service, "020")],
    to_release: ["fax"],
  }
}

test "the new main number is the lowest that stays and isn't pending" {
  expect amend(Registry(example()), ask_dental("000..099")) == Amendment {
    request: naming_main("050", ask_dental("000..049 051..098")),
    left_out: [left(:transfer_pending, "099"), left(:strands_service, "050")],
    to_release: ["lift alarm"],
  }

  var records = example()
  records.accounts[0].pending = dental("001..004")
  expect amend(Registry(records), ask_dental("000"))
    == Amendment { request: naming_main("005", ask_dental("000")) }
}

test "a pending number is the new main number if all that stay are pending" {
  expect amend(Registry(example()), releasing_alarm(ask_dental("000..099"))) == Amendment {
    request: naming_main("099", releasing_alarm(ask_dental("000..098"))),
    left_out: [left(:transfer_pending, "099")],
  }
}

test "the new main number isn't one that must stay with a pending number" {
  registry = Registry(with_pending_block())
  amended = naming_main("050", ask_dental("000..009 020..049 051..099"))
  expect amend(registry, ask_dental("000..099")) == Amendment {
    request: amended,
    left_out: [left(:transfer_pending, "010..019"), left(:strands_service, "050")],
    to_release: ["lift alarm"],
  }

  expect decide(registry, amended).may_move == amended.numbers
  expect amend(registry, naming_main(each("010", "015"), amended)) == Amendment { request: amended }
}

test "the lowest of a pending group is the new main number if only that group stays" {
  request = releasing_alarm(ask_dental("000..009 020..099"))
  expect amend(Registry(with_pending_block()), request)
    == Amendment { request: naming_main("010", request) }
}

test "the customer's new main number is replaced only if it won't do" {
  records = each(example(), forbidding(:strands_numbers, example()))
  for (named, proposed) in [("002", "003"), ("099", "003"), ("060", "060")] {
    expect amend(Registry(records), naming_main(named, ask_dental("000..001")))
      == Amendment { request: naming_main(proposed, ask_dental("000..002")), added: dental("002") }
  }
}

test "a new main number that isn't needed stays as written, even if it's added" {
  expect amend(Registry(example()), naming_main("002", ask_dental("001")))
    == Amendment { request: naming_main("002", ask_dental("001..002")), added: dental("002") }
}

test "an amended request carries `except`, and its numbers are neither asked for nor left out" {
  expect amend(Registry(example()), excepting("050", ask_dental("030..060")))
    == Amendment { request: excepting("050", ask_dental("030..049 051..060")) }

  expect amend(Registry(example()), excepting("200 035..045 038", ask_dental("020..024 030..039")))
    == Amendment {
      request: excepting("035..045 200", ask_dental("020..034")),
      added: dental("025..029"),
    }
}

test "an excepted number can be named as the new main number" {
  expect amend(Registry(example()), excepting("050 099", ask_dental("000..099"))) == Amendment {
    request: naming_main("050", excepting("050 099", ask_dental("000..049 051..098"))),
  }
}

test "an excepted number isn't left out for an unknown account" {
  request = Request { ..excepting("099..101", ask_dental("098..101")), account: "B-9" }
  expect amend(Registry(example()), request)
    == Amendment { left_out: [left(:not_on_account, "098")] }
}

test "a group that has an excepted number is left out, and not completed" {
  for (asked, except, lost) in [
    ("020..030", "025", "020..024 026..029"),
    ("020..024 030", "027", "020..024"),
    ("001 030", "002", "001"),
  ] {
    expect amend(Registry(example()), excepting(except, ask_dental(asked))) == Amendment {
      request: excepting(except, ask_dental("030")),
      left_out: [left(:splits_group, lost)],
    }
  }
}

test "so is a group that's tied to an excepted number only through one that wasn't asked for" {
  var records = example()
  records.accounts[0].services[0].numbers = dental("019 020")
  expect amend(Registry(records), excepting("029", ask_dental("010")))
    == Amendment { left_out: [left(:splits_group, "010")] }
}

test "a group that's excepted whole is no reason to leave anything out" {
  expect amend(Registry(with_fax()), excepting("020..029", ask_dental("010..030")))
    == Amendment { request: excepting("020..029", ask_dental("010..019 030")) }
}

test "a group that has an excepted number is listed under its other grounds, but not for a service" {
  var records = with_fax()
  records.accounts[0].pending = dental("029")
  expect amend(Registry(records), excepting("027", ask_dental("020")))
    == Amendment { left_out: [left(:transfer_pending, "020"), left(:splits_group, "020")] }
}

// The example with the block 050..059 too, and the alarm on the given numbers.
fn with_alarm_block(alarm: Text) -> Registry {
  var records = example()
  records.accounts[0].blocks.append(dental("050..059").ranges)
  records.accounts[0].services[1].numbers = dental(alarm)
  Registry(records)
}

test "no service is to release for a group that has an excepted number" {
  registry = with_alarm_block(each("050", "055"))
  expect amend(registry, excepting("050", ask_dental("030..060"))) == Amendment {
    request: excepting("050", ask_dental("030..049 060")),
    left_out: [left(:splits_group, "051..059")],
  }
}

test "a service on such a group is still to release for another group's sake" {
  expect amend(with_alarm_block("050 060"), excepting("050", ask_dental("030..060"))) == Amendment {
    request: excepting("050", ask_dental("030..049")),
    left_out: [left(:splits_group, "051..059"), left(:strands_service, "060")],
    to_release: ["lift alarm"],
  }
}

fn day(text: Str) -> time.Date { time.Date.parse(text) else panic("a test's date is wrong") }

// The example with all eleven grounds permitted, and the home account's contract changed.
fn with_contract(last_day: Str) -> Registry {
  var records = example()
  records.policy.permitted_grounds = Ground.all
  records.accounts[1].contract_ends = day(last_day)
  Registry(records)
}

fn ask_mobile(name: Text) -> Request {
  Request {
    carrier: "Oldtel",
    account: "H-2002",
    name,
    postcode: "N1 9GU",
    date: transfer_day,
    numbers: set("+447700900123"),
  }
}

test "the date moves past the contract, and a wrong name and a debt are still needed" {
  registry = with_contract("2027-06-30")
  amended = Request { ..ask_mobile("John Smith"), date: day("2027-07-01") }
  expect amend(registry, ask_mobile("John Smith"))
    == Amendment { request: amended, still_needed: [:name_mismatch, :unpaid_balance] }
  expect decide(registry, amended).corrections.map(correction => correction.ground)
    == [:name_mismatch, :unpaid_balance]
}

test "the date stays if the contract has no day after it" {
  expect amend(with_contract("9999-12-31"), ask_mobile("John Smith")) == Amendment {
    request: ask_mobile("John Smith"),
    still_needed: [:name_mismatch, :unpaid_balance, :under_contract],
  }
}

test "the date moves only if it's on or before the contract's last day" {
  for (last_day, proposed) in [
    ("0000-01-01", "2027-02-01"),
    ("2027-01-31", "2027-02-01"),
    ("2027-02-01", "2027-02-02"),
    ("2028-02-28", "2028-02-29"),
    ("9999-12-30", "9999-12-31"),
  ] {
    expect amend(with_contract(last_day), ask_mobile("Zoë O'Neil")) == Amendment {
      request: Request { ..ask_mobile("Zoë O'Neil"), date: day(proposed) },
      still_needed: [:unpaid_balance],
    }
  }
}

test "a contract and a debt change nothing where they aren't permitted grounds" {
  request = ask_mobile("ONeil, Ms Zoe")
  expect amend(Registry(example()), request) == Amendment { request }
}

test "what's still needed is listed even if no number remains" {
  request = Request { ..ask_mobile("John Smith"), numbers: dental("010") }
  expect amend(with_contract("2027-06-30"), request) == Amendment {
    left_out: [left(:not_on_account, "010")],
    still_needed: [:name_mismatch, :unpaid_balance],
  }
}
