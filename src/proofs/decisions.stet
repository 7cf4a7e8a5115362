part of decisions

// A group that's only partly requested is held by the correction for `splits_group`. Any other
// group is held whole or not at all, since each correction's numbers are widened.
proof fn splits_no_group(
  may_move: NumberSet,
  corrections: [Correction],
  account: Account,
  requested: NumberSet,
) {
  require every correction in corrections { correction.fits(account, requested) }
  require names_all_left_out(corrections, account, requested)
  require every n: Int {
    may_move.has(n)
      == (requested.has(n) and not any correction in corrections { correction.holds.has(n) })
  }

  claim account.is_kept_together_by(may_move)
}

// If the main number moves, then all that was cleared moves. If it doesn't, no number is stranded.
proof fn strands_no_more(
  stranded: Stranded,
  may_move: NumberSet,
  cleared: NumberSet,
  account: Account,
  request: Request,
) {
  require stranded.is_complete_for(account, request, cleared), covers(cleared, may_move)
  require if account.main_number is some(main) and may_move.has(main.value) {
    covers(may_move, cleared)
  }

  claim stranded.is_complete_for(account, request, may_move)
}

proof fn holds_main_number_as_written(
  corrections: [Correction],
  account: Account,
  request: Request,
  policy: Policy,
) {
  require is_dealt_with(:strands_numbers, corrections, account, request, policy)
  require every correction in corrections {
    policy.permits(correction.ground) and correction.is_true(account, request, policy)
  }

  claim (any correction in corrections { correction.ground == :strands_numbers })
    == (policy.permits(:strands_numbers) and strands_any_number(account, request, request.numbers))
}

// Either the main number is held, or nothing is reported, and the report is complete.
proof fn orphans_no_number(
  may_move: NumberSet,
  corrections: [Correction],
  stranded: Stranded,
  account: Account,
  request: Request,
) {
  require stranded.is_complete_for(account, request, may_move)
  require every correction in corrections {
    correction.fits(account, request.numbers)
      and (correction.ground != :strands_numbers or correction.keeps_main_number(account))
  }

  require every n: Int {
    may_move.has(n)
      == (request.numbers.has(n) and not any correction in corrections { correction.holds.has(n) })
  }

  claim if stranded.numbers.is_empty()
      or any correction in corrections { correction.ground == :strands_numbers } {
    not strands_any_number(account, request, may_move)
  }
}

// Each requested number of a service that would be cut off is at fault, and so it's held.
proof fn cuts_off_no_service(
  may_move: NumberSet,
  corrections: [Correction],
  account: Account,
  request: Request,
  policy: Policy,
) {
  require is_dealt_with(:strands_service, corrections, account, request, policy)
  require every correction in corrections { correction.fits(account, request.numbers) }
  require every n: Int {
    may_move.has(n)
      == (request.numbers.has(n) and not any correction in corrections { correction.holds.has(n) })
  }

  claim if policy.permits(:strands_service) {
    every service in account.services { not is_cut_off(service, request, may_move) }
  }
}
