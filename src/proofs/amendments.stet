part of amendments

// A request for whole groups splits none, so its numbers' own faults are just those that bar them.
proof fn bars_are_faults(account: Account, request: CutRequest, policy: Policy) {
  require account.is_kept_together_by(request.requested)

  claim every ground: Ground {
    every n: Int {
      (request.requested.has(n) and bars(ground, n, account, request, policy))
        == (ground.kind() == :own_fault
          and policy.permits(ground)
          and is_at_fault(n, ground, account, request, policy.name_tolerance))
    }
  }
}

// Whether both ask for whole groups, and differ only in that `part` may lack some.
spec fn asks_for_some_groups_of(part: CutRequest, whole: CutRequest, account: Account) -> Bool {
  part == CutRequest { ..whole, requested: part.requested }
    and covers(whole.requested, part.requested)
    and account.is_kept_together_by(part.requested)
    and account.is_kept_together_by(whole.requested)
}

// Whether `groups` are just those of the request's groups in which the ground bars some number.
spec fn are_barred_groups(
  groups: NumberSet,
  ground: Ground,
  account: Account,
  request: CutRequest,
  policy: Policy,
) -> Bool {
  covers(request.requested, groups)
    and account.is_kept_together_by(groups)
    and (every n: Int {
      if request.requested.has(n) and bars(ground, n, account, request, policy) { groups.has(n) }
    })
    and every free: NumberSet {
      not (are_free(free, account, request, policy) and overlap(free, groups))
    }
}

// Whether it has just the groups that README.md's second step gives for its ground.
spec fn Exclusion.is_exact(
  self,
  account: Account,
  completed: CutRequest,
  wanted: CutRequest,
  policy: Policy,
) -> Bool {
  match @ground {
    :splits_group => every n: Int {
      @groups.has(n) == (completed.requested.has(n) and not wanted.requested.has(n))
    }
    :strands_service => are_barred_groups(@groups, @ground, account, wanted, policy)
    else => are_barred_groups(@groups, @ground, account, completed, policy)
  }
}

proof fn leaves_out_just_barred_groups(
  remaining: NumberSet,
  exclusions: [Exclusion],
  account: Account,
  completed: CutRequest,
  wanted: CutRequest,
  policy: Policy,
) {
  require asks_for_some_groups_of(wanted, completed, account)
  require every exclusion in exclusions { exclusion.is_exact(account, completed, wanted, policy) }
  require every ground: Ground {
    ground.kind() != :own_fault or any exclusion in exclusions { exclusion.ground == ground }
  }

  require every n: Int {
    remaining.has(n)
      == (completed.requested.has(n)
        and not any exclusion in exclusions { exclusion.groups.has(n) })
  }

  claim are_free(remaining, account, completed, policy), covers(wanted.requested, remaining)
  claim every free: NumberSet {
    if are_free(free, account, completed, policy) {
      every n: Int {
        if free.has(n) and wanted.requested.has(n) { remaining.has(n) }
      }
    }
  }
}

// A ground that holds a whole request doesn't depend on which numbers are requested.
proof fn cures_all_it_can(
  amended: CutRequest,
  original: CutRequest,
  account: Account,
  policy: Policy,
) {
  require amended == CutRequest {
    ..original,
    requested: amended.requested,
    new_main_number: amended.new_main_number,
  }

  require not amended.requested.is_empty(), not original.requested.is_empty()
  require are_free(amended.requested, account, amended, policy)
  require not strands_any_number(account, amended, amended.requested)

  claim every ground: Ground {
    stands(ground, account, amended, policy)
      == (ground.kind() == :whole_request and stands(ground, account, original, policy))
  }

  bars_are_faults(account, amended, policy)
}

// What's needed here of the claims on a decision for a known account.
spec fn is_decision_on(
  decision: Decision,
  account: Account,
  request: CutRequest,
  policy: Policy,
) -> Bool {
  decision.divides(request.requested)
    and decision.rests_on(policy)
    and account.is_kept_together_by(decision.may_move)
    and (every ground: Ground {
      is_dealt_with(ground, decision.corrections, account, request, policy)
    })
    and (every correction in decision.corrections {
      correction.fits(account, request.requested)
        and (correction.is_true(account, request, policy) or correction.keeps_main_number(account))
    })
    and if (any correction in decision.corrections { correction.ground == :strands_numbers }) {
      any n: Int { decision.would_orphan(n, account, request) }
    }
}

proof fn decides_on_cut_request(registry: Registry, request: Request) {
  claim if registry.find(request.carrier, request.account) is some(found)
      and decide(registry, request) returns decision {
    is_decision_on(decision, found.account, request.cut(), registry.policy)
  }
}

// A ground that's still needed holds a whole request, so it leaves none behind the main number.
proof fn corrects_only_what_stands(
  decision: Decision,
  account: Account,
  request: CutRequest,
  policy: Policy,
) {
  require is_decision_on(decision, account, request, policy)
  require not strands_any_number(account, request, request.requested)
  require every ground: Ground {
    if stands(ground, account, request, policy) { ground.kind() == :whole_request }
  }

  claim every ground: Ground {
    stands(ground, account, request, policy)
      == any correction in decision.corrections { correction.ground == ground }
  }

  prove every correction in decision.corrections {
    correction.ground == :strands_numbers or stands(correction.ground, account, request, policy)
  }
}

proof fn moves_all_unless_corrected(
  decision: Decision,
  requested: NumberSet,
  grounds: [Ground],
  policy: Policy,
) {
  require decision.divides(requested), decision.rests_on(policy)
  require every correction in decision.corrections { grounds.has(correction.ground) }

  claim if grounds.is_empty() { covers(decision.may_move, requested) }
}

proof fn moves_only_free_groups(
  decision: Decision,
  account: Account,
  request: CutRequest,
  policy: Policy,
) {
  require is_decision_on(decision, account, request, policy)

  claim are_free(decision.may_move, account, request, policy)
  claim every n: Int {
    not decision.may_move.has(n) or account.drags_along(request.requested, n)
  }
}

// Sent against the same records, the amended request has corrections on just the grounds that are
// still needed. If there are none, all of it may move.
pub proof fn goes_through(registry: Registry, request: Request) {
  claim if amend(registry, request) returns amendment
      and amendment.request is some(amended)
      and decide(registry, amended) returns decision {
    (every ground: Ground {
      amendment.still_needed.has(ground)
        == any correction in decision.corrections { correction.ground == ground }
    }) and if amendment.still_needed.is_empty() { covers(decision.may_move, amended.numbers) }
  }

  if registry.find(request.carrier, request.account) is some(found)
      and amend(registry, request) returns amendment
      and amendment.request is some(amended)
      and decide(registry, amended) returns decision {
    decides_on_cut_request(registry, amended)
    corrects_only_what_stands(decision, found.account, amended.cut(), registry.policy)
    moves_all_unless_corrected(decision, amended.numbers, amendment.still_needed, registry.policy)
  }
}

pub proof fn keeps_all_that_could_move(registry: Registry, request: Request) {
  claim if amend(registry, request) returns amendment
      and decide(registry, request) returns decision {
    every n: Int { not decision.may_move.has(n) or amendment.keeps(n) }
  }

  if registry.find(request.carrier, request.account) is some(found)
      and decide(registry, request) returns decision {
    moves_only_free_groups(decision, found.account, request.cut(), registry.policy)
  }
}
