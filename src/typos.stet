// Counts typos. One typo is one item of a list, a character or a letter, added, dropped or
// replaced.

// The fewest typos that turn one list into the other, which is their Levenshtein distance.
pub spec fn typos_between<T: Exact + Equal>(first: [T], second: [T]) -> Int {
  prefix_distance(first, second, first.size, second.size)
}

// The textbook recursion, for `first[..i]` and `second[..j]`.
spec fn prefix_distance<T: Exact + Equal>(first: [T], second: [T], i: Int, j: Int) -> Int {
  require 0 <= i <= first.size, 0 <= j <= second.size
  claim result >= i - j, result >= j - i
  decreases i + j

  if i == 0 or j == 0 { return i + j }
  replaced = prefix_distance(first, second, i - 1, j - 1)
    + if first[i - 1] == second[j - 1] { 0 } else { 1 }
  dropped = prefix_distance(first, second, i - 1, j) + 1
  added = prefix_distance(first, second, i, j - 1) + 1
  min(replaced, min(dropped, added))
}

// The cell holds the distance, or else both are above the limit.
spec fn stands_for(cell: Int, distance: Int, limit: Int) -> Bool {
  cell == distance or (cell > limit and distance > limit)
}

// Whether the Levenshtein distance is at most `limit`. Only the cells within `limit` of the table's
// diagonal can matter, so the time is linear in the names' length.
pub fn is_within_edits<T: Equal>(first: [T], second: [T], limit: Size) -> Bool {
  claim result == (typos_between(first, second) <= limit)

  if (first.size - second.size).abs() > limit { return false }

  // `row[j]` is the distance from the part of `first` that's been read to `second[..j]`, or else
  // both are above the limit.
  var row = List.filled_by(second.size + 1, j => Int(j))
  for i, c in first {
    invariant every k in max(0, i - limit)..row.size {
      stands_for(row[k], prefix_distance(first, second, i, k), limit)
    }

    start = max(0, i - limit)
    var diagonal = row[start]
    row[start] = i + 1
    for j in start..min(second.size, i + limit + 1) {
      invariant stands_for(diagonal, prefix_distance(first, second, i, j), limit)

      // The cells up to `j` are already the next row's.
      invariant every k in start..row.size {
        stands_for(row[k], prefix_distance(first, second, if k <= j { i + 1 } else { i }, k), limit)
      }

      replaced = if c == second[j] { diagonal } else { diagonal + 1 }
      diagonal = row[j + 1]
      row[j + 1] = min(replaced, min(row[j], diagonal) + 1)
    }
  }

  row[second.size] <= limit
}

// With no typos allowed, nothing may differ.
pub proof fn no_typos_means_equal<T: Exact + Equal>(first: [T], second: [T]) {
  claim (typos_between(first, second) <= 0) == (first == second)

  prefixes_are_equal(first, second, first.size, second.size)
}

proof fn prefixes_are_equal<T: Exact + Equal>(first: [T], second: [T], i: Int, j: Int) {
  require 0 <= i <= first.size, 0 <= j <= second.size

  claim (prefix_distance(first, second, i, j) <= 0)
    == (i == j and every k in 0..i { first[k] == second[k] })

  if i > 0 and j > 0 { prefixes_are_equal(first, second, i - 1, j - 1) }
}

// Each character of one list that the other doesn't have at all costs a typo.
pub proof fn strange_characters_are_typos<T: Exact + Equal>(first: [T], second: [T]) {
  claim first.count(c => not second.has(c)) <= typos_between(first, second)

  counts_strange_characters(first, second, first.size, second.size)
}

proof fn counts_strange_characters<T: Exact + Equal>(first: [T], second: [T], i: Int, j: Int) {
  require 0 <= i <= first.size, 0 <= j <= second.size

  claim first[..i].count(c => not second.has(c)) <= prefix_distance(first, second, i, j)
  decreases i + j

  if i > 0 and j > 0 {
    counts_strange_characters(first, second, i - 1, j - 1)
    counts_strange_characters(first, second, i - 1, j)
    counts_strange_characters(first, second, i, j - 1)
  }
}
