part of amendments

// A request for whole groups splits none, so its numbers' own faults are just those that bar them.
proof fn bars_are_faults(account: Account, request: CutRequest, policy: Policy) {
  require account.is_kept_together_by(request.requested)

  claim every ground: Ground {
    every n: Int {
      (request.requested.has(n) and bars(ground, n, account, request, policy))
        == (ground.kind() == :own_fault
          and policy.permits(ground)
          and is_at_fault(n, ground, account, request, policy.name_tolerance))
    }
  }
}

// Whether `exclusions` are just `excepted` and the corrections whose groups are left out.
spec fn are_exclusions(
  exclusions: [Correction],
  corrections: [Correction],
  excepted: Correction,
) -> Bool {
  exclusions.has(excepted)
    and (every correction in corrections {
      if correction.ground.kind() == :own_fault { exclusions.has(correction) }
    })
    and every exclusion in exclusions {
      exclusion == excepted
        or (corrections.has(exclusion) and exclusion.ground.kind() == :own_fault)
    }
}

proof fn leaves_out_just_barred_groups(
  remaining: NumberSet,
  corrections: [Correction],
  exclusions: [Correction],
  excepted: Correction,
  account: Account,
  request: CutRequest,
  policy: Policy,
) {
  require account.is_kept_together_by(request.requested)
  require every ground: Ground { is_dealt_with(ground, corrections, account, request, policy) }
  require every correction in corrections {
    policy.permits(correction.ground)
      and correction.is_true(account, request, policy)
      and correction.fits(account, request.requested)
      and correction.spares_other_groups(account)
  }

  require excepted.fits(account, request.requested), excepted.spares_other_groups(account)
  require are_exclusions(exclusions, corrections, excepted)
  require every n: Int {
    remaining.has(n)
      == (request.requested.has(n) and not any exclusion in exclusions { exclusion.holds.has(n) })
  }

  claim are_free(remaining, account, request, policy), not overlap(remaining, excepted.numbers)
  claim every free: NumberSet {
    if are_free(free, account, request, policy) and not overlap(free, excepted.numbers) {
      every n: Int {
        if free.has(n) and request.requested.has(n) { remaining.has(n) }
      }
    }
  }

  prove every exclusion in exclusions {
    exclusion.fits(account, request.requested) and exclusion.spares_other_groups(account)
  }

  bars_are_held(corrections, account, request, policy)
}

// The numbers that a correction leaves a group out for are just those that are barred.
proof fn bars_are_held(
  corrections: [Correction],
  account: Account,
  request: CutRequest,
  policy: Policy,
) {
  require account.is_kept_together_by(request.requested)
  require every ground: Ground { is_dealt_with(ground, corrections, account, request, policy) }
  require every correction in corrections {
    policy.permits(correction.ground) and correction.is_true(account, request, policy)
  }

  claim every ground: Ground {
    every n: Int {
      (request.requested.has(n) and bars(ground, n, account, request, policy))
        == (ground.kind() == :own_fault and any correction in corrections {
          correction.ground == ground and correction.numbers.has(n)
        })
    }
  }

  bars_are_faults(account, request, policy)
}

// A ground that's about the whole account doesn't depend on which numbers are requested.
proof fn cures_all_it_can(
  amended: CutRequest,
  completed: CutRequest,
  account: Account,
  policy: Policy,
) {
  require amended == CutRequest {
    ..completed,
    requested: amended.requested,
    new_main_number: amended.new_main_number,
  }

  require not amended.requested.is_empty(), not completed.requested.is_empty()
  require are_free(amended.requested, account, amended, policy)
  require not strands_any_number(account, amended, amended.requested)

  claim every ground: Ground {
    stands(ground, account, amended, policy)
      == (ground.kind() == :whole_request and stands(ground, account, completed, policy))
  }

  bars_are_faults(account, amended, policy)
}

proof fn corrects_what_stands(
  corrections: [Correction],
  account: Account,
  request: CutRequest,
  policy: Policy,
) {
  require every ground: Ground { is_dealt_with(ground, corrections, account, request, policy) }
  require every correction in corrections {
    policy.permits(correction.ground) and correction.is_true(account, request, policy)
  }

  claim every ground: Ground {
    stands(ground, account, request, policy)
      == any correction in corrections { correction.ground == ground }
  }
}

// What's needed here of the claims on a decision for a known account.
spec fn is_decision_on(
  decision: Decision,
  account: Account,
  request: CutRequest,
  policy: Policy,
) -> Bool {
  decision.divides(request.requested)
    and decision.rests_on(policy)
    and account.is_kept_together_by(decision.may_move)
    and (every ground: Ground {
      is_dealt_with(ground, decision.corrections, account, request, policy)
    })
    and (every correction in decision.corrections {
      correction.fits(account, request.requested)
        and (correction.is_true(account, request, policy) or correction.keeps_main_number(account))
    })
    and if (any correction in decision.corrections { correction.ground == :strands_numbers }) {
      any n: Int { decision.would_orphan(n, account, request) }
    }
}

proof fn decides_on_cut_request(registry: Registry, request: Request) {
  claim if registry.find(request.carrier, request.account) is some(found)
      and decide(registry, request) returns decision {
    is_decision_on(decision, found.account, request.cut(), registry.policy)
  }
}

// A ground that's still needed holds a whole request, so it leaves none behind the main number.
proof fn corrects_only_what_stands(
  decision: Decision,
  account: Account,
  request: CutRequest,
  policy: Policy,
) {
  require is_decision_on(decision, account, request, policy)
  require not strands_any_number(account, request, request.requested)
  require every ground: Ground {
    if stands(ground, account, request, policy) { ground.kind() == :whole_request }
  }

  claim every ground: Ground {
    stands(ground, account, request, policy)
      == any correction in decision.corrections { correction.ground == ground }
  }

  prove every correction in decision.corrections {
    correction.ground == :strands_numbers or stands(correction.ground, account, request, policy)
  }
}

proof fn moves_all_unless_corrected(
  decision: Decision,
  requested: NumberSet,
  grounds: [Ground],
  policy: Policy,
) {
  require decision.divides(requested), decision.rests_on(policy)
  require every correction in decision.corrections { grounds.has(correction.ground) }

  claim if grounds.is_empty() { covers(decision.may_move, requested) }
}

proof fn moves_only_free_groups(
  decision: Decision,
  account: Account,
  request: CutRequest,
  policy: Policy,
) {
  require is_decision_on(decision, account, request, policy)

  claim are_free(decision.may_move, account, request, policy)
  claim every n: Int {
    not decision.may_move.has(n) or account.drags_along(request.requested, n)
  }
}

// Sent against the same records, the amended request has corrections on just the grounds that are
// still needed. If there are none, all of it may move.
pub proof fn goes_through(registry: Registry, request: Request) {
  claim if amend(registry, request) returns amendment
      and amendment.request is some(amended)
      and decide(registry, amended) returns decision {
    (every ground: Ground {
      amendment.still_needed.has(ground)
        == any correction in decision.corrections { correction.ground == ground }
    }) and if amendment.still_needed.is_empty() { covers(decision.may_move, amended.numbers) }
  }

  if registry.find(request.carrier, request.account) is some(found)
      and amend(registry, request) returns amendment
      and amendment.request is some(amended)
      and decide(registry, amended) returns decision {
    decides_on_cut_request(registry, amended)
    corrects_only_what_stands(decision, found.account, amended.cut(), registry.policy)
    moves_all_unless_corrected(decision, amended.numbers, amendment.still_needed, registry.policy)
  }
}

pub proof fn keeps_all_that_could_move(registry: Registry, request: Request) {
  claim if amend(registry, request) returns amendment
      and decide(registry, request) returns decision {
    every n: Int { not decision.may_move.has(n) or amendment.keeps(n) }
  }

  if registry.find(request.carrier, request.account) is some(found)
      and decide(registry, request) returns decision {
    moves_only_free_groups(decision, found.account, request.cut(), registry.policy)
  }
}
