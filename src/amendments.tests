// These tests use the example registry, where "010" stands for +442079460010.
import json
import ./accounts { Service }
import ./registry { Records }
import ./samples { set, transfer_day }

const example_registry: [u8] = embed "../examples/registry.json"

fn example() -> Records { json.decode_strict<Records>(example_registry) }

// Reads short numbers and ranges, such as "010..019 050".
fn dental(short: Text) -> NumberSet {
  set(short.words().map(word => "+442079460" + word.replace("..", "..+442079460")).join(" "))
}

fn ask_dental(short: Text) -> Request {
  Request {
    carrier: "Oldtel",
    account: "B-1001",
    name: "Harbour Dental Ltd",
    postcode: "N1 9GU",
    date: transfer_day,
    numbers: dental(short),
  }
}

fn releasing_alarm(request: Request) -> Request {
  Request { ..request, released_services: ["lift alarm"] }
}

fn left(ground: Ground, short: Text) -> LeftOut { LeftOut { ground, numbers: dental(short) } }

fn with_fax() -> Records {
  var records = example()
  records.accounts[0].services.push(Service {
    id: "fax",
    link: :stays_behind,
    numbers: dental("027"),
  })

  records
}

test "a block is completed, and a number with an alarm is left out unless that's released" {
  request = ask_dental("010..019 015..024 050")
  expect amend(Registry(example()), request) == Amendment {
    request: ask_dental("010..029"),
    added: dental("025..029"),
    left_out: [left(:strands_service, "050")],
    to_release: ["lift alarm"],
  }

  expect amend(Registry(example()), releasing_alarm(request))
    == Amendment { request: releasing_alarm(ask_dental("010..029 050")), added: dental("025..029") }
}

test "a group is left out for a service on a number that wasn't asked for" {
  expect amend(Registry(with_fax()), ask_dental("020..024 030")) == Amendment {
    request: ask_dental("030"),
    left_out: [left(:strands_service, "020..024")],
    to_release: ["fax"],
  }
}

test "where stranding a service isn't a ground, the group is completed with a warning" {
  var records = with_fax()
  records.policy.permitted_grounds.retain(ground => ground != :strands_service)
  expect amend(Registry(records), ask_dental("020..024 030")) == Amendment {
    request: ask_dental("020..030"),
    added: dental("025..029"),
    would_strand: ["fax"],
  }
}

test "if no number remains, there's no request, but the reasons are given" {
  var records = example()
  records.accounts[0].pending = dental("015")
  expect amend(Registry(records), ask_dental("010..012 100"))
    == Amendment { left_out: [left(:not_on_account, "100"), left(:transfer_pending, "010..012")] }
}

test "every number is left out for an unknown account" {
  expect amend(Registry(example()), Request { ..ask_dental("010..012"), account: "B-9" })
    == Amendment { left_out: [left(:not_on_account, "010..012")] }
}

test "a number may be left out for two grounds" {
  var records = with_fax()
  records.accounts[0].pending = dental("029")
  expect amend(Registry(records), ask_dental("020")) == Amendment {
    left_out: [left(:transfer_pending, "020"), left(:strands_service, "020")],
    to_release: ["fax"],
  }
}
