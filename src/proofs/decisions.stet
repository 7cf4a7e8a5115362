part of decisions

// A group that's only partly requested is held by the correction for `splits_group`. Any other
// group is held whole or not at all, since each correction's numbers are widened.
proof fn splits_no_group(
  may_move: NumberSet,
  corrections: [Correction],
  account: Account,
  request: CutRequest,
  policy: Policy,
) {
  require policy.permits(:splits_group)
  require is_dealt_with(:splits_group, corrections, account, request, policy)
  require every correction in corrections { correction.fits(account, request.requested) }
  require every n: Int {
    may_move.has(n)
      == (request.requested.has(n)
        and not any correction in corrections { correction.holds.has(n) })
  }

  claim account.is_kept_together_by(may_move)
}

// If the main number moves, then all that was cleared moves. If it doesn't, no number is stranded.
proof fn strands_no_more(
  stranded: Stranded,
  may_move: NumberSet,
  cleared: NumberSet,
  account: Account,
  request: CutRequest,
) {
  require stranded.is_complete_for(account, request, cleared), covers(cleared, may_move)
  require if account.main_number is some(main) and may_move.has(main.value) {
    covers(may_move, cleared)
  }

  claim stranded.is_complete_for(account, request, may_move)
}

proof fn whole_request_grounds_hold_all(
  corrections: [Correction],
  account: Account,
  request: CutRequest,
  policy: Policy,
) {
  require every correction in corrections {
    correction.is_true(account, request, policy) and correction.fits(account, request.requested)
  }

  claim every correction in corrections {
    correction.ground.kind() != :whole_request or covers(correction.holds, request.requested)
  }
}

proof fn holds_main_number_as_written(
  corrections: [Correction],
  account: Account,
  request: CutRequest,
  policy: Policy,
) {
  require is_dealt_with(:strands_numbers, corrections, account, request, policy)
  require every correction in corrections {
    policy.permits(correction.ground) and correction.is_true(account, request, policy)
  }

  claim (any correction in corrections { correction.ground == :strands_numbers })
    == (policy.permits(:strands_numbers)
      and strands_any_number(account, request, request.requested))
}

// Either the main number is held, or nothing is reported, and the report is complete.
proof fn orphans_no_number(
  may_move: NumberSet,
  corrections: [Correction],
  stranded: Stranded,
  account: Account,
  request: CutRequest,
) {
  require stranded.is_complete_for(account, request, may_move)
  require every correction in corrections {
    correction.fits(account, request.requested)
      and (correction.ground != :strands_numbers or correction.keeps_main_number(account))
  }

  require every n: Int {
    may_move.has(n)
      == (request.requested.has(n)
        and not any correction in corrections { correction.holds.has(n) })
  }

  claim if stranded.numbers.is_empty()
      or any correction in corrections { correction.ground == :strands_numbers } {
    not strands_any_number(account, request, may_move)
  }
}

// Each requested number of a service that would be cut off is at fault, and so it's held.
proof fn cuts_off_no_service(
  may_move: NumberSet,
  corrections: [Correction],
  account: Account,
  request: CutRequest,
  policy: Policy,
) {
  require is_dealt_with(:strands_service, corrections, account, request, policy)
  require every correction in corrections { correction.fits(account, request.requested) }
  require every n: Int {
    may_move.has(n)
      == (request.requested.has(n)
        and not any correction in corrections { correction.holds.has(n) })
  }

  claim if policy.permits(:strands_service) {
    every service in account.services { not is_cut_off(service, request, may_move) }
  }
}

// Its corrections are those that the policy calls for, and perhaps one for the main number.
spec fn Decision.corrects(self, account: Account, request: CutRequest, policy: Policy) -> Bool {
  (every ground: Ground {
    is_dealt_with(ground, @corrections, account, request, policy)
  })
    and every correction in @corrections {
      policy.permits(correction.ground)
        and correction.fits(account, request.requested)
        and (correction.is_true(account, request, policy) or correction.keeps_main_number(account))
    }
}

spec fn Decision.has_own_faults_of(self, other: Decision) -> Bool {
  every correction in other.corrections {
    correction.ground.kind() != :own_fault or @has_like(correction)
  }
}

proof fn has_same_own_faults(
  first: Decision,
  second: Decision,
  account: Account,
  request: CutRequest,
  policy: Policy,
  other: Policy,
) {
  require first.corrects(account, request, policy), second.corrects(account, request, other)
  require every ground: Ground {
    ground.kind() == :whole_request or policy.permits(ground) == other.permits(ground)
  }

  claim second.has_own_faults_of(first)

  prove every correction in first.corrections {
    correction.ground.kind() != :own_fault or second.has_like(correction)
  } by {
    finds_twin(correction, second, account, request, policy, other)
  }
}

proof fn finds_twin(
  correction: Correction,
  decision: Decision,
  account: Account,
  request: CutRequest,
  policy: Policy,
  other: Policy,
) {
  require correction.ground.kind() == :own_fault, other.permits(correction.ground)
  require correction.is_true(account, request, policy), correction.fits(account, request.requested)
  require decision.corrects(account, request, other)

  claim decision.has_like(correction)

  prove correction.is_true(account, request, other)
  prove any twin in decision.corrections { twin.ground == correction.ground }
  prove every twin in decision.corrections {
    twin.ground != correction.ground or twin.holds == correction.holds
  } by {
    has_one_form(twin.numbers, correction.numbers)
    has_one_form(twin.holds, correction.holds)
  }
}

// What it says of stranding follows from the numbers that it clears.
spec fn Decision.reports(self, account: Account, request: CutRequest, policy: Policy) -> Bool {
  @stranded.is_complete_for(account, request, request.requested)
    and @stranded.invents_no_service(account, request)
    and (every n: Int {
      @stranded.numbers.has(n) == @would_orphan(n, account, request)
    })
    and (any correction in @corrections { correction.ground == :strands_numbers })
      == (policy.permits(:strands_numbers) and not @stranded.numbers.is_empty())
}

proof fn follows_from_own_faults(
  first: Decision,
  second: Decision,
  account: Account,
  request: CutRequest,
  policy: Policy,
  other: Policy,
) {
  require first.corrects(account, request, policy), second.corrects(account, request, other)
  require first.reports(account, request, policy), second.reports(account, request, other)
  require first.has_own_faults_of(second), second.has_own_faults_of(first)
  require policy.permits(:strands_numbers) == other.permits(:strands_numbers)

  claim first.is_matched_by(second)

  prove every n: Int {
    first.clears(n, request.requested) == second.clears(n, request.requested)
  }

  prove every correction in first.corrections + second.corrections {
    correction.ground != :strands_numbers or correction.keeps_main_number(account)
  }

  prove every correction in first.corrections {
    every twin in second.corrections {
      if correction.ground == :strands_numbers and twin.ground == :strands_numbers {
        twin.numbers == correction.numbers
      }
    }
  } by {
    has_one_form(twin.numbers, correction.numbers)
  }
}
