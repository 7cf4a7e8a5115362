import json
import time
import ./acme_samples { ask }
import ./amendments { LeftOut }
import ./decisions { Decision }
import ./numbers { PhoneNumber }
import ./objections { Review }
import ./samples { set }
import ./stranding { Stranded }

// A ruling that has `text` in each place where it shows text from outside.
fn ruling_with(text: Str) -> Ruling {
  stranded = Stranded { services: [text] }
  Ruling {
    id: text,
    decision: Decision { may_move: set(""), held: set(""), corrections: [], stranded },
    reviews: [Review { reason: text, is_permitted: false, upheld: set(""), unsupported: set("") }],
  }
}

test "no character from outside can break a line or steer the terminal, and none is lost" {
  var everything = ""
  for code in 0..=0x10ffff {
    if Char.of(u32(code)) is some(c) { everything.push_char(c) }
  }

  ruling_lines = describe(ruling_with(everything)).lines()
  amendment = Amendment { to_release: [everything], would_strand: [everything] }
  amendment_lines = describe_amendment(amendment, ask("+170")).lines()
  expect ruling_lines.size == 3 and amendment_lines.size == 4
  for line in ruling_lines + amendment_lines[2..] {
    expect line.char_list().count(c => c.is_unsafe_to_print()) == 0
    expect line.find('"') is some(start) and json.decode<Text>(line[start..]) == everything
  }
}

test "an amendment shows each list, and a changed date and main number" {
  amendment = Amendment {
    request: Request {
      ..ask("+100 +110..+119"),
      date: time.Date { year: 2027, month: 7, day: 1 },
      new_main_number: PhoneNumber { value: 101 },
    },
    added: set("+111..+119"),
    left_out: [
      LeftOut { ground: :not_on_account, numbers: set("+200") },
      LeftOut { ground: :strands_service, numbers: set("+160") },
    ],
    to_release: ["alarm", "broadband"],
    would_strand: ["fax"],
    still_needed: [:name_mismatch, :unpaid_balance],
  }

  expect describe_amendment(amendment, ask("+100 +110 +160 +200")).lines() == [
    "  Proposed amendment",
    "    Ask for: +100, +110..+119",
    "    Change the date to: 2027-07-01",
    "    Name as the new main number: +101",
    "    Added, as they must stay with requested numbers: +111..+119",
    "    Left out for not_on_account: +200",
    "    Left out for strands_service: +160",
    `    To release before its numbers can move: the service "alarm"`,
    `    To release before its numbers can move: the service "broadband"`,
    `    Would strand the service "fax"`,
    "    Still needed for name_mismatch: Give the account holder's name",
    "    Still needed for unpaid_balance: Pay the overdue balance",
  ]
}

test "an amendment says so if no number remains" {
  amendment = Amendment { left_out: [LeftOut { ground: :not_on_account, numbers: set("+200") }] }
  expect describe_amendment(amendment, ask("+200")).lines() == [
    "  Proposed amendment",
    "    No number remains, so there's no amended request",
    "    Left out for not_on_account: +200",
  ]
}

test "it takes one line only if the request is unchanged and nothing is listed" {
  request = Request { ..ask("+100"), new_main_number: PhoneNumber { value: 101 } }
  expect describe_amendment(Amendment { request }, request)
    == "  No amendment is needed: the request can go through as it's written\n"

  start = "  Proposed amendment\n    Ask for: +100\n"
  expect describe_amendment(Amendment { request, would_strand: ["fax"] }, request)
    == start + "    Would strand the service \"fax\"\n"
  expect describe_amendment(Amendment { request, still_needed: [:account_locked] }, request)
    == start + "    Still needed for account_locked: Have the holder lift the transfer lock\n"
  expect describe_amendment(Amendment { request }, ask("+100"))
    == start + "    Name as the new main number: +101\n"
}
