// Decides which numbers may move. The carrier's objections aren't an input, so they can't sway it.
import ./accounts { Account, GroupedAccount }
import ./faults { numbers_at_fault }
import ./grounds { Ground, Policy }
import ./number_set { NumberSet, covers, overlap }
import ./registry { Registry }
import ./requests { Request }
import ./stranding { Stranded, find_stranded, needed_main_number }

part proofs/decisions

// Something that has to be put right. `numbers` are the ones that the ground's advice is about, and
// `holds` are the requested numbers that can't move until it's followed.
pub data Correction { ground: Ground, numbers: NumberSet, holds: NumberSet }

pub data Decision {
  may_move: NumberSet,
  held: NumberSet,
  corrections: List<Correction>,
  stranded: Stranded = Stranded {},
}

// Each requested number either may move or is held, and no other number has an outcome.
pub spec fn Decision.divides(self, requested: NumberSet) -> Bool {
  not overlap(@may_move, @held)
    and every n: Int { requested.has(n) == (@may_move.has(n) or @held.has(n)) }
}

// The held numbers are those that a correction holds, and each correction's ground is permitted.
pub spec fn Decision.rests_on(self, policy: Policy) -> Bool {
  (every correction in @corrections { policy.permitted_grounds.has(correction.ground) })
    and every n: Int {
      @held.has(n) == any correction in @corrections { correction.holds.has(n) }
    }
}

pub fn decide(registry: Registry, request: Request) -> Decision {
  claim result.divides(request.numbers), result.rests_on(registry.policy)
  claim if registry.find(request.carrier, request.account) is some(found) {
    covers(found.account.numbers, result.may_move)
      and found.account.is_kept_together_by(result.may_move)
      and result.stranded.is_complete_for(found.account, request, result.may_move)
  } else {
    result.may_move.is_empty()
  }

  grouped =
    registry.find(request.carrier, request.account) else return for_unknown_account(request.numbers)
  for_account(grouped, request, registry.policy)
}

fn for_unknown_account(requested: NumberSet) -> Decision {
  correction = Correction { ground: :not_on_account, numbers: requested, holds: requested }
  Decision { may_move: NumberSet.empty(), held: requested, corrections: [correction] }
}

fn for_account(grouped: GroupedAccount, request: Request, policy: Policy) -> Decision {
  proved require policy.has_essential_grounds()

  claim result.divides(request.numbers), result.rests_on(policy)
  claim covers(grouped.account.numbers, result.may_move)
  claim grouped.account.is_kept_together_by(result.may_move)
  claim result.stranded.is_complete_for(grouped.account, request, result.may_move)
  claim every ground: Ground {
    is_dealt_with(ground, result.corrections, grouped, request, policy)
  }

  var corrections = find_corrections(grouped, request, policy)

  // Holding some numbers can turn a move of the whole account into one that leaves them behind.
  others = corrections.filter(correction => correction.ground != :strands_numbers)
  cleared = request.numbers.without(held_by(others))
  is_main_held = corrections.any(correction => correction.ground == :strands_numbers)
  main = needed_main_number(grouped.account, request, cleared)
  if policy.permits(:strands_numbers) and not main.is_empty() and not is_main_held {
    corrections.push(Correction(:strands_numbers, main, grouped, request))
  }

  held = held_by(corrections)
  may_move = request.numbers.without(held)
  prove is_dealt_with(:splits_group, corrections, grouped, request, policy)
  proof splits_no_group(may_move, corrections, grouped.account, request.numbers)
  Decision {
    may_move,
    held,
    corrections,
    stranded: find_stranded(grouped.account, request, cleared),
  }
}

// If the ground is permitted and true, there's a correction for it.
spec fn is_dealt_with(
  ground: Ground,
  corrections: [Correction],
  grouped: GroupedAccount,
  request: Request,
  policy: Policy,
) -> Bool {
  at_fault = numbers_at_fault(ground, grouped, request, policy.name_tolerance)
  not policy.permits(ground) or at_fault.is_empty() or any correction in corrections {
    correction.ground == ground and correction.numbers == at_fault
  }
}

fn find_corrections(grouped: GroupedAccount, request: Request, policy: Policy) -> List<Correction> {
  claim every correction in result {
    policy.permits(correction.ground) and correction.fits(grouped.account, request.numbers)
  }

  claim every ground: Ground { is_dealt_with(ground, result, grouped, request, policy) }

  var corrections = List<Correction>()
  for at, ground in Ground.all {
    invariant every correction in corrections {
      policy.permits(correction.ground) and correction.fits(grouped.account, request.numbers)
    }

    invariant every done in Ground.all[..at] {
      is_dealt_with(done, corrections, grouped, request, policy)
    }

    if not policy.permits(ground) { continue }
    at_fault = numbers_at_fault(ground, grouped, request, policy.name_tolerance)
    if not at_fault.is_empty() {
      corrections.push(Correction(ground, at_fault, grouped, request))
    }
  }

  corrections
}

// It holds the requested numbers that are at fault, and those that are bound to one that's at fault
// or held. It holds none that could be parted from all those at fault.
spec fn Correction.fits(self, account: Account, requested: NumberSet) -> Bool {
  covers(requested, @holds)
    and (every n: Int {
      if @numbers.has(n) and requested.has(n) { @holds.has(n) }
    })
    and (every a: Int {
      every b: Int {
        if account.binds(a, b) and requested.has(a) and (@numbers.has(b) or @holds.has(b)) {
          @holds.has(a)
        }
      }
    })
    and every other: NumberSet {
      if covers(other, @numbers) and account.is_kept_together_by(other) { covers(other, @holds) }
    }
}

fn Correction.new(
  ground: Ground,
  numbers: NumberSet,
  grouped: GroupedAccount,
  request: Request,
) -> Correction {
  claim result.ground == ground,
    result.numbers == numbers,
    result.fits(grouped.account, request.numbers)

  Correction { ground, numbers, holds: request.numbers.intersection(grouped.widen(numbers)) }
}

pub fn held_by(corrections: [Correction]) -> NumberSet {
  claim every n: Int {
    result.has(n) == any correction in corrections { correction.holds.has(n) }
  }

  NumberSet.union_of(corrections.map(correction => correction.holds))
}
