// The textbook definition.
fn distance(a: [Char], b: [Char]) -> Int {
  if a.is_empty() or b.is_empty() { return a.size + b.size }
  if a[0] == b[0] { return distance(a[1..], b[1..]) }
  1 + min(distance(a[1..], b[1..]), min(distance(a[1..], b), distance(a, b[1..])))
}

test "the count of typos is right for every two words of up to five zeros and ones" {
  words = List.filled_by(63, n => (n + 1).to_radix(2, 1)[1..].char_list())
  for a in words {
    for b in words {
      expected = distance(a, b)
      for limit in 0..=6 { expect is_within_edits(a, b, limit) == (expected <= limit) }
    }
  }
}
