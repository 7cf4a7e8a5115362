// Sets of phone numbers. They're kept as ranges, so a range of a billion numbers costs no more than
// a single number.
import ./numbers { Number, PhoneNumber, Range }

pub type NumberSet { pub readonly ranges: List<Range> }
  // The ranges rise, with a gap between each two. So no number is listed twice.
  claim are_apart(@ranges)

pub type SomeNumbers = NumberSet where not it.is_empty(), "must list a number"

pub spec fn are_apart(ranges: [Range]) -> Bool {
  every j in 0..ranges.size {
    every i in 0..j { ranges[i].last + 1 < ranges[j].first }
  }
}

pub spec fn is_listed(ranges: [Range], number: Int) -> Bool {
  any range in ranges { range.first <= number <= range.last }
}

pub spec fn covers(outer: NumberSet, inner: NumberSet) -> Bool {
  every n: Int { not inner.has(n) or outer.has(n) }
}

pub spec fn overlap(a: NumberSet, b: NumberSet) -> Bool {
  any n: Int { a.has(n) and b.has(n) }
}

pub fn NumberSet.empty() -> NumberSet { NumberSet { ranges: [] } }

// The ranges may overlap or repeat, and come in any order.
pub fn NumberSet.of(ranges: [Range]) -> NumberSet {
  claim every n: Int { result.has(n) == is_listed(ranges, n) }

  rising = ranges.sorted_by(range => range.first)
  var merged = List<Range>()
  for at, range in rising {
    invariant every kept in merged {
      every later in rising[at..] { kept.first <= later.first }
    }

    invariant every n: Int { is_listed(merged, n) == is_listed(rising[..at], n) }

    if merged.last() is some(top) and range.first <= top.last + 1 {
      merged[merged.size - 1] = Range { first: top.first, last: max(top.last, range.last) }
    } else {
      merged.push(range)
    }
  }

  NumberSet { ranges: merged }
}

pub fn NumberSet.single(number: Number) -> NumberSet {
  claim every n: Int { result.has(n) == (n == number) }

  NumberSet { ranges: [Range { first: number, last: number }] }
}

pub fn NumberSet.union_of(sets: [NumberSet]) -> NumberSet {
  claim every n: Int {
    result.has(n) == any set in sets { set.has(n) }
  }

  var ranges = List<Range>()
  for at, set in sets {
    invariant every n: Int {
      is_listed(ranges, n) == any i in 0..at { sets[i].has(n) }
    }

    ranges.extend(set.ranges)
  }

  NumberSet.of(ranges)
}

pub fn NumberSet.has(self, number: Int) -> Bool {
  claim result == is_listed(@ranges, number)

  @ranges.any(range => range.has(number))
}

pub fn NumberSet.is_empty(self) -> Bool {
  claim result == every n: Int { not @has(n) }

  prove every range in @ranges { @has(range.first) }
  @ranges.is_empty()
}

pub fn NumberSet.lowest(self) -> PhoneNumber? {
  claim (result is none) == @is_empty()
  claim if result is some(lowest) {
    @has(lowest.value) and every n: Int { not @has(n) or lowest.value <= n }
  }

  @ranges.first().map(range => PhoneNumber { value: range.first })
}

pub fn NumberSet.union(self, other: NumberSet) -> NumberSet {
  claim every n: Int { result.has(n) == (@has(n) or other.has(n)) }

  NumberSet.of(@ranges + other.ranges)
}

// This and the two functions below it search `other` once for each range of `self`. So where
// there's a choice, make `self` the smaller set.
pub fn NumberSet.without(self, other: NumberSet) -> NumberSet {
  claim every n: Int { result.has(n) == (@has(n) and not other.has(n)) }

  var kept = List<Range>()
  for at, range in @ranges {
    invariant every n: Int {
      is_listed(kept, n) == (is_listed(@ranges[..at], n) and not other.has(n))
    }

    kept.append(other.gaps_in(range))
  }

  NumberSet.of(kept)
}

pub fn NumberSet.intersection(self, other: NumberSet) -> NumberSet {
  claim every n: Int { result.has(n) == (@has(n) and other.has(n)) }

  @without(@without(other))
}

pub fn NumberSet.overlaps(self, other: NumberSet) -> Bool {
  claim result == overlap(self, other)

  @ranges.any(range => other.reaches_into(range))
}

fn NumberSet.reaches_into(self, span: Range) -> Bool {
  claim result == any n: Int { span.has(n) and @has(n) }

  at = @ranges.partition_point(range => range.last < span.first)
  range = @ranges.get(at) else return false
  prove if range.first <= span.last {
    span.has(max(range.first, span.first)) and @has(max(range.first, span.first))
  }

  range.first <= span.last
}

// The parts of `span` that aren't in this set.
fn NumberSet.gaps_in(self, span: Range) -> List<Range> {
  claim every n: Int { is_listed(result, n) == (span.has(n) and not @has(n)) }

  var gaps = List<Range>(), next = span.first
  start = @ranges.partition_point(range => range.last < span.first)
  for at in start..@ranges.size {
    invariant span.first <= next <= span.last
    invariant every i in 0..@ranges.size { (@ranges[i].last < next) == (i < at) }
    invariant every n: Int {
      is_listed(gaps, n) == (span.first <= n < next and not @has(n))
    }

    range = @ranges[at]
    if range.first > span.last { break }
    if next < range.first { gaps.push(Range { first: next, last: range.first - 1 }) }
    if range.last >= span.last { return gaps }
    next = range.last + 1
  }

  gaps.push(Range { first: next, last: span.last })
  gaps
}

// A number that's in a set is in exactly one of its ranges.
pub proof fn lists_each_number_once(set: NumberSet, number: Int) {
  claim set.ranges.count(range => range.has(number)) == if set.has(number) { 1 } else { 0 }
}

// Two sets that have the same numbers have the same ranges.
pub proof fn has_one_form(a: NumberSet, b: NumberSet) {
  require every n: Int { a.has(n) == b.has(n) }

  claim a == b

  start_alike(a, b, min(a.ranges.size, b.ranges.size))
  prove every range in a.ranges { b.has(range.first) }
  prove every range in b.ranges { a.has(range.first) }
}

proof fn start_alike(a: NumberSet, b: NumberSet, count: Int) {
  require every n: Int { a.has(n) == b.has(n) }
  require 0 <= count <= min(a.ranges.size, b.ranges.size)

  claim every i in 0..count { a.ranges[i] == b.ranges[i] }

  if count > 0 {
    at = count - 1
    start_alike(a, b, at)
    prove b.has(a.ranges[at].first) and a.has(b.ranges[at].first)
    prove not b.has(a.ranges[at].last + 1) and not a.has(b.ranges[at].last + 1)
  }
}

fn NumberSet.as_written(self) -> List<Range> { @ranges.flat_map(range => range.split_by_length()) }

pub NumberSet is Shown {
  fn text(self) -> Text { @as_written().map(range => "{range}").join(", ") }
}

pub NumberSet is StandIn {
  fn stand_in(self) -> List<Range> { @as_written() }
  fn from_stand_in(take ranges: List<Range>) -> NumberSet? { NumberSet.of(ranges) }
}
