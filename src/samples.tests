// Helpers that the other tests share.
import ./number_set { NumberSet }
import ./numbers { Range }

// Reads ranges with spaces between them, such as "+10..+19 +25".
pub fn set(text: Text) -> NumberSet {
  NumberSet.of(text.words().map(word => Range.read(word) else panic("a test's range is wrong")))
}

// Generated ranges stay among the numbers 10 to 39, so that they often overlap.
pub const small_numbers: List<Int> = List.filled_by(30, i => 10 + i)

pub type SmallStart = Int where 10 <= it <= 34
pub type SmallLength = Int where 1 <= it <= 6
pub data SmallRange { first: SmallStart, length: SmallLength }

pub fn small_set(ranges: [SmallRange]) -> NumberSet {
  NumberSet.of(ranges.map(range => Range {
    first: range.first,
    last: range.first + range.length - 1,
  }))
}

// Says whether a generated range has a number, without the help of the code that's being tested.
pub fn lists(ranges: [SmallRange], number: Int) -> Bool {
  ranges.any(range => range.first <= number < range.first + range.length)
}
