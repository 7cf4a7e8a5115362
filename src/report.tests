import json
import ./decisions { Decision }
import ./objections { Review }
import ./samples { set }
import ./stranding { Stranded }

// A ruling that has `text` in each place where it shows text from outside.
fn ruling_with(text: Str) -> Ruling {
  stranded = Stranded { services: [text] }
  Ruling {
    id: text,
    decision: Decision { may_move: set(""), held: set(""), corrections: [], stranded },
    reviews: [Review { reason: text, is_permitted: false, upheld: set(""), unsupported: set("") }],
  }
}

test "no character from outside can break a line or steer the terminal, and none is lost" {
  var everything = ""
  for code in 0..=0x10ffff {
    if Char.of(u32(code)) is some(c) { everything.push_char(c) }
  }

  lines = describe(ruling_with(everything)).lines()
  expect lines.size == 3
  for line in lines {
    expect line.char_list().count(c => c.is_unsafe_to_print()) == 0
    expect line.find('"') is some(start) and json.decode<Text>(line[start..]) == everything
  }
}
