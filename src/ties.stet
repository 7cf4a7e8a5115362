// Numbers that must stay together. A tie is a set of them, such as a block or a hunt group. Ties
// that share a number, directly or through other ties, make one group.
import graph { UnionFind }
import ./number_set { NumberSet, covers, overlap }
import ./numbers { Range }

// `groups[i]` identifies the group that `ties[i]` is in.
pub type Ties { pub readonly ties: List<NumberSet>, groups: List<Size> }
  claim are_grouped(@ties, @groups), are_chained(@ties, @groups)

// Ties that share a number are in the same group.
spec fn are_grouped(ties: [NumberSet], groups: [Size]) -> Bool {
  groups.size == ties.size and every i in 0..ties.size {
    every j in 0..ties.size {
      every n: Int {
        if ties[i].has(n) and ties[j].has(n) { groups[i] == groups[j] }
      }
    }
  }
}

// Ties in the same group can't be parted without splitting a tie.
spec fn are_chained(ties: [NumberSet], groups: [Size]) -> Bool {
  groups.size == ties.size and every i in 0..ties.size {
    every j in 0..ties.size {
      if groups[i] == groups[j] { are_inseparable(ties, ties[i], ties[j]) }
    }
  }
}

spec fn are_inseparable(ties: [NumberSet], a: NumberSet, b: NumberSet) -> Bool {
  every numbers: NumberSet {
    if keeps_all_whole(numbers, ties) { overlap(numbers, a) == overlap(numbers, b) }
  }
}

pub spec fn keeps_all_whole(numbers: NumberSet, ties: [NumberSet]) -> Bool {
  every tie in ties { keeps_whole(numbers, tie) }
}

// Whether `numbers` has all of the tie or none of it.
spec fn keeps_whole(numbers: NumberSet, tie: NumberSet) -> Bool {
  every a: Int {
    every b: Int {
      if tie.has(a) and tie.has(b) { numbers.has(a) == numbers.has(b) }
    }
  }
}

pub fn Ties.new(take ties: List<NumberSet>) -> Ties {
  claim result.ties == old ties

  groups = find_groups(ties)
  Ties { ties, groups }
}

// Returns `numbers` together with every number that must stay with one of them.
pub fn Ties.widen(self, numbers: NumberSet) -> NumberSet {
  claim covers(result, numbers), keeps_all_whole(result, @ties)

  // No smaller set would do.
  claim every other: NumberSet {
    if covers(other, numbers) and keeps_all_whole(other, @ties) { covers(other, result) }
  }

  // It reaches no group that `numbers` has no part of.
  claim every other: NumberSet {
    if keeps_all_whole(other, @ties) and overlap(other, result) { overlap(other, numbers) }
  }

  if numbers.is_empty() { return numbers }  // This saves a look at every tie.

  touched = @groups_touched_by(numbers)
  widened = numbers.union(@numbers_in(touched))

  // Whether a tie's number is in the result depends only on the tie's group.
  prove every i in 0..@ties.size {
    every n: Int {
      if @ties[i].has(n) { widened.has(n) == touched.has(@groups[i]) }
    }
  }

  widened
}

fn Ties.groups_touched_by(self, numbers: NumberSet) -> Set<Size> {
  claim every group: Size {
    result.has(group)
      == any i in 0..@ties.size { @groups[i] == group and overlap(numbers, @ties[i]) }
  }

  var touched = Set<Size>()
  for at, tie in @ties {
    if tie.overlaps(numbers) { touched.add(@groups[at]) }
  }

  touched
}

fn Ties.numbers_in(self, groups: Set<Size>) -> NumberSet {
  claim every n: Int {
    result.has(n) == any i in 0..@ties.size { groups.has(@groups[i]) and @ties[i].has(n) }
  }

  var parts = List<NumberSet>()
  for at, tie in @ties {
    invariant every n: Int {
      (any part in parts { part.has(n) })
        == any i in 0..at { groups.has(@groups[i]) and @ties[i].has(n) }
    }

    if groups.has(@groups[at]) { parts.push(tie) }
  }

  NumberSet.union_of(parts)
}

// One range of the tie whose index is `tie`.
data Piece { range: Range, tie: Size }

fn pieces_of(ties: [NumberSet]) -> List<Piece> {
  claim every i in 0..ties.size {
    every range in ties[i].ranges {
      any piece in result { piece.range == range and piece.tie == i }
    }
  }

  claim every piece in result {
    piece.tie < ties.size and ties[piece.tie].ranges.has(piece.range)
  }

  var pieces = List<Piece>()
  for tie, numbers in ties {
    pieces.append(numbers.ranges.map(range => Piece { range, tie }))
  }

  pieces
}

// Sweeps through the pieces in rising order. If a piece overlaps any earlier one, then both overlap
// the earlier piece that reaches furthest, so that's the only one that it has to be joined to.
fn find_groups(ties: [NumberSet]) -> List<Size> {
  claim are_grouped(ties, result), are_chained(ties, result)

  pieces = pieces_of(ties).sorted_by(piece => piece.range.first)
  var joined = UnionFind(), furthest = 0
  for at, piece in pieces {
    invariant furthest == 0 or 0 < furthest < at
    invariant every i in 0..at { pieces[i].range.last <= pieces[furthest].range.last }
    invariant every i in 0..at {
      every j in 0..at {
        if pieces[i].range.first <= pieces[j].range.last
            and pieces[j].range.first <= pieces[i].range.last {
          joined.smallest_in_set(pieces[i].tie) == joined.smallest_in_set(pieces[j].tie)
        }
      }
    }

    invariant every i in 0..ties.size {
      every j in 0..ties.size {
        if joined.smallest_in_set(i) == joined.smallest_in_set(j) {
          are_inseparable(ties, ties[i], ties[j])
        }
      }
    }

    reach = pieces[furthest]
    if piece.range.first <= reach.range.last {
      prove ties[piece.tie].has(piece.range.first) and ties[reach.tie].has(piece.range.first)
      prove are_inseparable(ties, ties[piece.tie], ties[reach.tie])
      _ = joined.union(piece.tie, reach.tie)
    }

    if piece.range.last > reach.range.last { furthest = at }
  }

  joined.labels(ties.size)
}
