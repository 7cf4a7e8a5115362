// Helpers that the other tests share.
import json
import time
import ./accounts { Account, Service }
import ./grounds { Ground, Policy }
import ./names { Tolerance }
import ./number_set { NumberSet }
import ./numbers { PhoneNumber, Range }
import ./registry { Records, Registry }
import ./requests { Request }

// Reads ranges with spaces between them, such as "+10..+19 +25".
pub fn set(text: Text) -> NumberSet {
  NumberSet.of(text.words().map(word => Range.read(word) else panic("a test's range is wrong")))
}

// A business with a hundred numbers. Its hunt group ties +150 to the second block.
pub fn acme() -> Account {
  Account {
    carrier: "Oldtel",
    id: "A1",
    holder: "Acme Ltd",
    postcode: "N1 9GU",
    numbers: set("+100..+199"),
    main_number: PhoneNumber { value: 100 },
    blocks: [Range { first: 110, last: 119 }, Range { first: 120, last: 129 }],
    services: [
      Service { id: "hunt", link: :moves_together, numbers: set("+125 +150") },
      Service { id: "alarm", link: :stays_behind, numbers: set("+160 +161") },
    ],
  }
}

// A registry that permits every ground.
pub fn strict(account: Account) -> Registry {
  Registry(Records { policy: Policy { permitted_grounds: Ground.all }, accounts: [account] })
}

// A registry that permits as few grounds as it can.
pub fn lenient(account: Account) -> Registry {
  policy = Policy { permitted_grounds: [:not_on_account, :splits_group] }
  Registry(Records { policy, accounts: [account] })
}

// The example registry's.
pub const example_tolerance = Tolerance {
  max_typos: 1,
  ignored_words: ["Ltd", "Limited", "Mr", "Ms"],
  ignores_accents: true,
  ignores_word_order: true,
}

pub const strict_tolerance = Tolerance { ignored_words: ["Mr", "Ltd", "P.L.C."] }

pub const transfer_day = time.Date { year: 2027, month: 2, day: 1 }

// A request that has all of Acme's details right.
pub fn ask(numbers: Text) -> Request {
  Request {
    carrier: "Oldtel",
    account: "A1",
    name: "Acme Ltd",
    postcode: "N1 9GU",
    date: transfer_day,
    numbers: set(numbers),
  }
}

const example_registry: [u8] = embed "../examples/registry.json"

pub fn example() -> Records { json.decode_strict<Records>(example_registry) }

// The example, with the pending number moved into the block 010..019.
pub fn with_pending_block() -> Records {
  var records = example()
  records.accounts[0].pending = dental("015")
  records
}

// Reads the example's numbers in short, such as "010..019 050", where "010" is +442079460010.
pub fn dental(short: Text) -> NumberSet {
  set(short.words().map(word => "+442079460" + word.replace("..", "..+442079460")).join(" "))
}

pub fn ask_dental(short: Text) -> Request {
  Request {
    carrier: "Oldtel",
    account: "B-1001",
    name: "Harbour Dental Ltd",
    postcode: "N1 9GU",
    date: transfer_day,
    numbers: dental(short),
  }
}

pub fn naming_main(short: Text, request: Request) -> Request {
  Request { ..request, new_main_number: PhoneNumber.read("+442079460{short}") }
}

pub fn releasing_alarm(request: Request) -> Request {
  Request { ..request, released_services: ["lift alarm"] }
}

pub fn excepting(short: Text, request: Request) -> Request {
  Request { ..request, except: dental(short) }
}

// Generated ranges stay among the numbers 10 to 39, so that they often overlap.
pub const small_numbers: List<Int> = List.filled_by(30, i => 10 + i)

pub type SmallStart = Int where 10 <= it <= 34
pub type SmallLength = Int where 1 <= it <= 6
pub data SmallRange { first: SmallStart, length: SmallLength }

pub fn small_set(ranges: [SmallRange]) -> NumberSet {
  NumberSet.of(ranges.map(range => Range {
    first: range.first,
    last: range.first + range.length - 1,
  }))
}

// Says whether a generated range has a number, without the help of the code that's being tested.
pub fn lists(ranges: [SmallRange], number: Int) -> Bool {
  ranges.any(range => range.first <= number < range.first + range.length)
}
