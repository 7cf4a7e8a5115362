import json
import ./samples { SmallRange, lists, set, small_numbers, small_set }

test "ranges that overlap, repeat or touch are merged" {
  expect "{set("+30 +15..+22 +10..+19 +12 +23 +30")}" == "+10..+23, +30"
}

test "taking numbers out of a range leaves the pieces around them" {
  expect set("+10..+29").without(set("+10 +15..+17 +29..+40")) == set("+11..+14 +18..+28")
}

test "the smallest and the largest numbers work like any others" {
  everything = set("+1..+9 +100000000000000..+999999999999999")
  ends = set("+1 +999999999999999")
  expect everything.without(ends) == set("+2..+9 +100000000000000..+999999999999998")
  expect everything.intersection(ends) == ends
}

test "a set is a list of ranges in JSON" {
  expect json.decode<NumberSet>(`["+12..+15", "+10..+13"]`) == set("+10..+15")
  expect json.encode(set("+20 +10..+15")) == `["+10..+15","+20"]`
}

test "neighbors of different lengths aren't written as one range" {
  expect "{set("+990..+999 +1000")}" == "+990..+999, +1000"
  expect json.encode(set("+990..+999 +1000")) == `["+990..+999","+1000"]`
}

test "a set is read back as it's written, across any lengths" (ranges: List<Range>) {
  numbers = NumberSet.of(ranges)
  expect json.decode<NumberSet>(json.encode(numbers)) == numbers
  expect set("{numbers}".replace(",", "")) == numbers
}

test "each operation lists the right numbers, once" (a: List<SmallRange>, b: List<SmallRange>) {
  either = NumberSet.union_of([small_set(a), small_set(b)])
  both = small_set(a).intersection(small_set(b))
  only_a = small_set(a).without(small_set(b))
  expect small_set(a).overlaps(small_set(b)) == small_numbers.any(n => lists(a, n) and lists(b, n))
  for n in small_numbers {
    expect times_listed(either, n) == if lists(a, n) or lists(b, n) { 1 } else { 0 }
    expect times_listed(both, n) == if lists(a, n) and lists(b, n) { 1 } else { 0 }
    expect times_listed(only_a, n) == if lists(a, n) and not lists(b, n) { 1 } else { 0 }
  }
}

fn times_listed(numbers: NumberSet, n: Int) -> Int {
  numbers.ranges.count(range => range.first <= n <= range.last)
}
