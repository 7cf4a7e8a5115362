import ./samples { SmallRange, lists, set, small_numbers, small_set }

test "one number brings its whole tie, and leaves the tie next to it" {
  ties = Ties([set("+10..+19"), set("+20..+29")])
  expect ties.widen(set("+19 +50")) == set("+10..+19 +50")
}

test "ties that share a number stay together, however long the chain" {
  ties = Ties([set("+50..+59"), set("+10..+19"), set("+35 +55"), set("+30..+39"), set("+12 +31")])
  expect ties.widen(set("+10")) == set("+10..+19 +30..+39 +50..+59")
}

test "ties whose ranges only alternate are apart" {
  ties = Ties([set("+10 +12"), set("+11 +13")])
  expect ties.widen(set("+10")) == set("+10 +12")
}

type SmallTie = List<SmallRange> where it.size <= 2
type SmallTies = List<SmallTie> where it.size <= 6

test "widening agrees with adding ties until nothing changes" (ties: SmallTies, seed: SmallTie) {
  var expected = small_numbers.filter(n => lists(seed, n))
  for _ in ties {
    for tie in ties {
      if expected.any(n => lists(tie, n)) {
        expected = small_numbers.filter(n => expected.has(n) or lists(tie, n))
      }
    }
  }

  widened = Ties(ties.map(tie => small_set(tie))).widen(small_set(seed))
  expect small_numbers.filter(n => widened.has(n)) == expected
}
