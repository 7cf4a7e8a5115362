// Writes a ruling for people to read. Text from outside is quoted, so that a carrier's reason can't
// pass for a line of the ruling.
import json
import ./number_set { NumberSet }
import ./rulings { Ruling }

pub fn describe(ruling: Ruling) -> Text {
  decision = ruling.decision
  var text = "Case {quote(ruling.id)}\n"
  text += line("  May move", decision.may_move)
  text += line("  Held", decision.held)

  for service in decision.stranded.services {
    text += "  Would strand the service {quote(service)}\n"
  }

  text += line("  Would leave without a main number", decision.stranded.numbers)

  for correction in decision.corrections {
    text += "  Correction: {correction.ground.name} holds {correction.holds}\n"
    text += line("    {correction.ground.advice}", correction.numbers)
  }

  for review in ruling.reviews {
    why = if review.is_permitted { " by the records" } else { ", as it isn't a permitted ground" }
    text += "  Objection {quote(review.reason)}\n"
    text += line("    Upheld", review.upheld)
    text += line("    Unsupported{why}", review.unsupported)
  }

  text
}

// A JSON string, with escapes too for the line breaks and controls that JSON lets through.
fn quote(text: Str) -> Text {
  var quoted = ""
  for c in json.quote(text).chars {
    if c.is_unsafe_to_print() {
      for unit in "{c}".to_utf16() { quoted += "\\u{Int(unit).hex(4)}" }
    } else {
      quoted.push_char(c)
    }
  }

  quoted
}

// There's no line if there are no numbers.
fn line(label: Str, numbers: NumberSet) -> Text {
  if numbers.is_empty() { "" } else { "{label}: {numbers}\n" }
}
