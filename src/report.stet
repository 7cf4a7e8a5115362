// Writes a ruling or an amendment for people to read. Text from outside is quoted, so that a
// carrier's reason can't pass for a line of the ruling.
import json
import ./amendments { Amendment }
import ./number_set { NumberSet }
import ./requests { Request }
import ./rulings { Ruling }

pub fn describe(ruling: Ruling) -> Text {
  decision = ruling.decision
  var text = "Case {quote(ruling.id)}\n"
  text += line("  May move", decision.may_move)
  text += line("  Held", decision.held)

  for service in decision.stranded.services {
    text += "  Would strand the service {quote(service)}\n"
  }

  text += line("  Would leave without a main number", decision.stranded.numbers)

  for correction in decision.corrections {
    text += "  Correction: {correction.ground.name} holds {correction.holds}\n"
    text += line("    {correction.ground.advice}", correction.numbers)
  }

  for review in ruling.reviews {
    why = if review.is_permitted { " by the records" } else { ", as it isn't a permitted ground" }
    text += "  Objection {quote(review.reason)}\n"
    text += line("    Upheld", review.upheld)
    text += line("    Unsupported{why}", review.unsupported)
  }

  text
}

// The lines that follow a ruling. `written` is the request that was amended.
pub fn describe_amendment(amendment: Amendment, written: Request) -> Text {
  // Taking out the excepted numbers doesn't count as a change.
  if amendment == Amendment { request: Request { ..written, numbers: written.requested() } } {
    return "  No amendment is needed: the request can go through as it's written\n"
  }

  var text = "  Proposed amendment\n"
  text += if amendment.request is some(amended) {
    describe_request(amended, written)
  } else {
    "    No number remains, so there's no amended request\n"
  }

  text += line("    Added, as they must stay with requested numbers", amendment.added)

  for entry in amendment.left_out {
    text += line("    Left out for {entry.ground.name}", entry.numbers)
  }

  for service in amendment.to_release {
    text += "    To release before its numbers can move: the service {quote(service)}\n"
  }

  for service in amendment.would_strand {
    text += "    Would strand the service {quote(service)}\n"
  }

  for ground in amendment.still_needed {
    text += "    Still needed for {ground.name}: {ground.advice}\n"
  }

  text
}

fn describe_request(amended: Request, written: Request) -> Text {
  var text = line("    Ask for", amended.numbers)
  if amended.date != written.date { text += "    Change the date to: {amended.date}\n" }
  if amended.new_main_number is some(main) and written.new_main_number != main {
    text += "    Name as the new main number: {main}\n"
  }

  text
}

// A JSON string, with escapes too for the line breaks and controls that JSON lets through.
fn quote(text: Str) -> Text {
  var quoted = ""
  for c in json.quote(text).chars {
    if c.is_unsafe_to_print() {
      for unit in "{c}".to_utf16() { quoted += "\\u{Int(unit).hex(4)}" }
    } else {
      quoted.push_char(c)
    }
  }

  quoted
}

// There's no line if there are no numbers.
fn line(label: Str, numbers: NumberSet) -> Text {
  if numbers.is_empty() { "" } else { "{label}: {numbers}\n" }
}
