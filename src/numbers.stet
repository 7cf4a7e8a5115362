// Phone numbers and ranges of them, and how they're written.

// A number in international form (E.164) has at most 15 digits, and never starts with 0. So its
// digits make an integer that no other number shares.
pub type Number = Int where 1 <= it <= 999_999_999_999_999

// A number that's read and printed by itself, with its plus sign.
pub data PhoneNumber { value: Number }

// The numbers from `first` to `last`, including both.
pub data Range { first: Number, last: Number } where first <= last

pub fn Range.has(self, number: Int) -> Bool {
  claim result == (number >= @first and number < @last + 1)

  @first <= number <= @last
}

// Cuts the range where its numbers gain a digit, since a written range has numbers of one length.
pub fn Range.split_by_length(self) -> List<Range> {
  var parts = List<Range>(), first = @first, next_length_starts = 10
  while next_length_starts <= @last {
    if first < next_length_starts {
      parts.push(Range { first, last: next_length_starts - 1 })
      first = next_length_starts
    }

    next_length_starts *= 10
  }

  parts.push(Range { first, last: @last })
  parts
}

// Reads a number such as "+442079460000".
fn parse_number(text: Str) -> Number? {
  digits = try text.strip_prefix("+")
  if digits.starts_with("0") { return none }
  Number.of(try digits.parse_digits(10))
}

pub PhoneNumber is Shown, FromText {
  misfit = "must be a number, as in +4412345"

  fn text(self) -> Text { "+{@value}" }
  fn read(text: Str) -> PhoneNumber? { PhoneNumber { value: try parse_number(text) } }
}

pub Range is Shown {
  fn text(self) -> Text {
    if @first == @last { "+{@first}" } else { "+{@first}..+{@last}" }
  }
}

pub Range is FromText {
  misfit = "must be a number, as in +4412345, or a range of one length, as in +4412300..+4412399"

  fn read(text: Str) -> Range? {
    (start, rest) = text.cut_text("..")
    end = rest else start

    // One digit too few or too many would otherwise make a range of billions of numbers.
    if start.size != end.size { return none }
    first = try parse_number(start)
    last = try parse_number(end)
    if first <= last { Range { first, last } } else { none }
  }
}
