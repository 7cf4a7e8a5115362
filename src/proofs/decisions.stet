part of decisions

// A group that's only partly requested is held by the correction for `splits_group`. Any other
// group is held whole or not at all, since each correction's numbers are widened.
proof fn splits_no_group(
  may_move: NumberSet,
  corrections: [Correction],
  account: Account,
  requested: NumberSet,
) {
  require every correction in corrections { correction.fits(account, requested) }
  require names_all_left_out(corrections, account, requested)
  require every n: Int {
    may_move.has(n)
      == (requested.has(n) and not any correction in corrections { correction.holds.has(n) })
  }

  claim account.is_kept_together_by(may_move)
}

// If the main number moves, then all that was cleared moves. If it doesn't, no number is stranded.
proof fn strands_no_more(
  stranded: Stranded,
  may_move: NumberSet,
  cleared: NumberSet,
  account: Account,
  request: Request,
) {
  require stranded.is_complete_for(account, request, cleared), covers(cleared, may_move)
  require if account.main_number is some(main) and may_move.has(main.value) {
    covers(may_move, cleared)
  }

  claim stranded.is_complete_for(account, request, may_move)
}
