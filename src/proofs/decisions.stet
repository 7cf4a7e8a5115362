part of decisions

// A group that's only partly requested is held by the correction for `splits_group`. Any other
// group is held whole or not at all, since each correction's numbers are widened.
proof fn splits_no_group(
  may_move: NumberSet,
  corrections: [Correction],
  account: Account,
  requested: NumberSet,
) {
  require every correction in corrections { correction.fits(account, requested) }
  require every a: Int {
    every b: Int {
      if account.binds(a, b) and requested.has(a) and not requested.has(b) {
        any correction in corrections { correction.numbers.has(b) }
      }
    }
  }

  require every n: Int {
    may_move.has(n)
      == (requested.has(n) and not any correction in corrections { correction.holds.has(n) })
  }

  claim account.is_kept_together_by(may_move)

  prove every a: Int {
    every b: Int { account.binds(a, b) == account.binds(b, a) }
  }

  prove every a: Int {
    every b: Int {
      if account.binds(a, b) and may_move.has(a) { may_move.has(b) }
    }
  }
}
