// Helpers that the other tests share. Write a new test on the dental practice of the example
// registry, with `example`, `ask_dental` and `dental`, since README.md and the tickets use it too.
import json
import time
import ./corrections { Correction }
import ./grounds { Ground }
import ./names { Tolerance }
import ./number_set { NumberSet }
import ./numbers { PhoneNumber, Range }
import ./registry { Records }
import ./requests { Request }

// Reads ranges with spaces between them, such as "+10..+19 +25".
pub fn set(text: Text) -> NumberSet {
  NumberSet.of(text.words().map(word => Range.read(word) else panic("a test's range is wrong")))
}

// The example registry's.
pub const example_tolerance = Tolerance {
  max_typos: 1,
  ignored_words: ["Ltd", "Limited", "Mr", "Ms"],
  ignores_accents: true,
  ignores_word_order: true,
}

pub const transfer_day = time.Date { year: 2027, month: 2, day: 1 }

pub const example_registry: [u8] = embed "../examples/registry.json"

pub fn example() -> Records { json.decode_strict<Records>(example_registry) }

// The example, with the pending number moved into the block 010..019.
pub fn with_pending_block() -> Records {
  var records = example()
  records.accounts[0].pending = dental("015")
  records
}

// The same records, with a policy that doesn't permit the ground.
pub fn forbidding(ground: Ground, take records: Records) -> Records {
  records.policy.permitted_grounds.retain(other => other != ground)
  records
}

// Reads the example's numbers in short, such as "010..019 050", where "010" is +442079460010.
pub fn dental(short: Text) -> NumberSet {
  set(short.words().map(word => "+442079460" + word.replace("..", "..+442079460")).join(" "))
}

// A request that has all of the dental practice's details right.
pub fn ask_dental(short: Text) -> Request {
  Request {
    carrier: "Oldtel",
    account: "B-1001",
    name: "Harbour Dental Ltd",
    postcode: "N1 9GU",
    date: transfer_day,
    numbers: dental(short),
  }
}

pub fn naming_main(short: Text, request: Request) -> Request {
  Request { ..request, new_main_number: PhoneNumber.read("+442079460{short}") }
}

pub fn releasing_alarm(request: Request) -> Request {
  Request { ..request, released_services: ["lift alarm"] }
}

pub fn excepting(short: Text, request: Request) -> Request {
  Request { ..request, except: dental(short) }
}

// A correction that holds just the numbers that it names.
pub fn holding(ground: Ground, short: Text) -> Correction {
  Correction { ground, numbers: dental(short), holds: dental(short) }
}

// Generated ranges stay among the numbers 10 to 39, so that they often overlap.
pub const small_numbers: List<Int> = List.filled_by(30, i => 10 + i)

pub type SmallStart = Int where 10 <= it <= 34
pub type SmallLength = Int where 1 <= it <= 6
pub data SmallRange { first: SmallStart, length: SmallLength }

pub fn small_set(ranges: [SmallRange]) -> NumberSet {
  NumberSet.of(ranges.map(range => Range {
    first: range.first,
    last: range.first + range.length - 1,
  }))
}

// Says whether a generated range has a number, without the help of the code that's being tested.
pub fn lists(ranges: [SmallRange], number: Int) -> Bool {
  ranges.any(range => range.first <= number < range.first + range.length)
}
