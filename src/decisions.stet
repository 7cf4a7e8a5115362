// Decides which numbers may move. The carrier's objections aren't an input, so they can't sway it.
import ./accounts { Account, GroupedAccount }
import ./corrections { Correction, find_corrections, held_by, is_dealt_with }
import ./grounds { Ground, Policy }
import ./number_set { NumberSet, covers, has_one_form, overlap }
import ./registry { Registry, leaves_others_alone }
import ./requests { CutRequest, Request }
import ./stranding {
  Stranded, find_stranded, has_a_successor, is_cut_off, is_orphaned, needed_main_number,
  strands_any_number,
}

part proofs/decisions

pub data Decision {
  may_move: NumberSet,
  held: NumberSet,
  corrections: List<Correction>,
  stranded: Stranded = Stranded {},
}

// Each requested number either may move or is held, and no other number has an outcome.
pub spec fn Decision.divides(self, requested: NumberSet) -> Bool {
  not overlap(@may_move, @held)
    and every n: Int { requested.has(n) == (@may_move.has(n) or @held.has(n)) }
}

// The held numbers are those that a correction holds, and each correction's ground is permitted.
pub spec fn Decision.rests_on(self, policy: Policy) -> Bool {
  (every correction in @corrections { policy.permitted_grounds.has(correction.ground) })
    and every n: Int {
      @held.has(n) == any correction in @corrections { correction.holds.has(n) }
    }
}

// Whether the number is requested, and isn't held for a fault in itself or its group. It lists
// those grounds itself, so that a slip in `Ground.kind` can't change the rule too.
pub spec fn Decision.clears(self, number: Int, requested: NumberSet) -> Bool {
  requested.has(number) and every correction in @corrections {
    correction.ground is not :not_on_account | :transfer_pending | :splits_group | :strands_service
      or not correction.holds.has(number)
  }
}

// Whether the main number would leave `number` behind, either as the request is written or once the
// numbers at fault have been held.
pub spec fn Decision.would_orphan(
  self,
  number: Int,
  account: Account,
  request: CutRequest,
) -> Bool {
  is_orphaned(number, account, request, request.requested)
    or (account.main_number is some(main)
      and @clears(main.value, request.requested)
      and not has_a_successor(number, account, request)
      and account.numbers.has(number)
      and not @clears(number, request.requested))
}

// Whether the account still has `number` once this transfer and the pending ones are done.
spec fn Decision.leaves(self, number: Int, account: Account) -> Bool {
  account.numbers.has(number) and not @may_move.has(number) and not account.is_losing(number)
}

pub fn decide(registry: Registry, request: Request) -> Decision {
  claim result.divides(request.requested()), result.rests_on(registry.policy)
  claim not overlap(result.may_move, request.except), not overlap(result.held, request.except)
  claim if registry.find(request.carrier, request.account) is some(found) {
    covers(found.account.numbers, result.may_move)
      and found.account.is_kept_together_by(result.may_move)
      and result.stranded.is_complete_for(found.account, request.cut(), result.may_move)
  } else {
    result.may_move.is_empty()
      and result.stranded.services.is_empty()
      and result.stranded.numbers.is_empty()
      and result.corrections == [
        Correction {
          ground: :not_on_account,
          numbers: request.requested(),
          holds: request.requested(),
        },
      ]
  }

  // No group is parted anywhere in the registry, and only the named account loses a number.
  claim every carrier: Text {
    every id: Text {
      if registry.find(carrier, id) is some(found) {
        found.account.is_kept_together_by(result.may_move)
          and ((carrier == request.carrier and id == request.account)
            or not overlap(found.account.numbers, result.may_move))
      }
    }
  }

  // So the further claims on `for_account` hold here too.
  claim if registry.find(request.carrier, request.account) is some(found) {
    result == for_account(found, request.cut(), registry.policy)
  }

  cut = request.cut()
  grouped =
    registry.find(request.carrier, request.account) else return for_unknown_account(cut.requested)
  decision = for_account(grouped, cut, registry.policy)
  proof leaves_others_alone(registry, request.carrier, request.account, decision.may_move)
  decision
}

fn for_unknown_account(requested: NumberSet) -> Decision {
  correction = Correction { ground: :not_on_account, numbers: requested, holds: requested }
  Decision { may_move: NumberSet.empty(), held: requested, corrections: [correction] }
}

fn for_account(grouped: GroupedAccount, request: CutRequest, policy: Policy) -> Decision {
  proved require policy.has_essential_grounds()

  claim result.divides(request.requested), result.rests_on(policy)
  claim covers(grouped.account.numbers, result.may_move)
  claim grouped.account.is_kept_together_by(result.may_move)
  claim result.stranded.is_complete_for(grouped.account, request, result.may_move)
  claim every ground: Ground {
    is_dealt_with(ground, result.corrections, grouped.account, request, policy)
  }

  // No correction is invented, and none holds more than it has to.
  claim every correction in result.corrections {
    correction.fits(grouped.account, request.requested)
      and (correction.is_true(grouped.account, request, policy)
        or correction.keeps_main_number(grouped.account))
  }

  // Everything moves unless some permitted ground is true of the request as it was written.
  claim result.held.is_empty()
    or any correction in result.corrections { correction.is_true(grouped.account, request, policy) }

  // All that the request would strand is reported, even if it's held, and nothing without cause.
  claim result.stranded.is_complete_for(grouped.account, request, request.requested)
  claim result.stranded.invents_no_service(grouped.account, request)
  claim every n: Int {
    result.stranded.numbers.has(n) == result.would_orphan(n, grouped.account, request)
  }

  // If the main number moves, each number that's left in the end has a new one, or is reported.
  claim if grouped.account.main_number is some(main) and result.may_move.has(main.value) {
    every n: Int {
      if result.leaves(n, grouped.account) and not result.stranded.numbers.has(n) {
        request.new_main_number is some(next) and result.leaves(next.value, grouped.account)
      }
    }
  }

  // The main number is held for the sake of others whenever it must be, and only then.
  claim (any correction in result.corrections { correction.ground == :strands_numbers })
    == (policy.permits(:strands_numbers) and not result.stranded.numbers.is_empty())

  // Where stranding is a permitted ground, what does move strands nothing.
  claim if policy.permits(:strands_numbers) {
    not strands_any_number(grouped.account, request, result.may_move)
  }

  claim if policy.permits(:strands_service) {
    every service in grouped.account.services { not is_cut_off(service, request, result.may_move) }
  }

  var corrections = find_corrections(grouped, request, policy)
  cleared = cleared_numbers(request.requested, corrections)
  proof whole_request_grounds_hold_all(corrections, grouped.account, request, policy)
  proof holds_main_number_as_written(corrections, grouped.account, request, policy)

  if main_number_correction(corrections, cleared, grouped, request, policy) is some(correction) {
    corrections.push(correction)
  }

  held = held_by(corrections)
  may_move = request.requested.without(held)
  stranded = find_stranded(grouped, request, cleared)
  proof splits_no_group(may_move, corrections, grouped.account, request, policy)
  proof strands_no_more(stranded, may_move, cleared, grouped.account, request)
  proof cuts_off_no_service(may_move, corrections, grouped.account, request, policy)
  proof orphans_no_number(may_move, corrections, stranded, grouped.account, request)
  Decision { may_move, held, corrections, stranded }
}

// Whether or not the grounds that hold a whole request count, the other corrections are the same,
// and so is what's stranded.
pub proof fn whole_request_grounds_hide_nothing(
  grouped: GroupedAccount,
  request: CutRequest,
  policy: Policy,
  other: Policy,
) {
  require policy.has_essential_grounds(), other.has_essential_grounds()
  require every ground: Ground {
    ground.kind() == :whole_request or policy.permits(ground) == other.permits(ground)
  }

  claim if for_account(grouped, request, policy) returns first
      and for_account(grouped, request, other) returns second {
    first.is_matched_by(second) and second.is_matched_by(first)
  }

  if for_account(grouped, request, policy) returns first
      and for_account(grouped, request, other) returns second {
    has_same_own_faults(first, second, grouped.account, request, policy, other)
    has_same_own_faults(second, first, grouped.account, request, other, policy)
    follows_from_own_faults(first, second, grouped.account, request, policy, other)
    follows_from_own_faults(second, first, grouped.account, request, other, policy)
  }
}

// Whether `other` reports all that's stranded here, and has each correction that isn't on a ground
// that holds a whole request.
spec fn Decision.is_matched_by(self, other: Decision) -> Bool {
  covers(other.stranded.numbers, @stranded.numbers)
    and (every id in @stranded.services { other.stranded.services.has(id) })
    and every correction in @corrections {
      correction.ground.kind() == :whole_request or other.has_like(correction)
    }
}

spec fn Decision.has_like(self, correction: Correction) -> Bool {
  any twin in @corrections {
    twin.ground == correction.ground and every n: Int {
      twin.numbers.has(n) == correction.numbers.has(n)
        and twin.holds.has(n) == correction.holds.has(n)
    }
  }
}

// The numbers that would move once the grounds that hold a whole request were put right, if the
// main number weren't held for the sake of those that stay.
fn cleared_numbers(requested: NumberSet, corrections: [Correction]) -> NumberSet {
  claim every n: Int {
    result.has(n)
      == (requested.has(n) and not any other in corrections {
        other.ground.kind() == :own_fault and other.holds.has(n)
      })
  }

  requested.without(held_by(corrections.filter(other => other.ground.kind() == :own_fault)))
}

// Holding some numbers can turn a move of the whole account into one that leaves them behind, and
// then the main number has to stay with them.
fn main_number_correction(
  earlier: [Correction],
  cleared: NumberSet,
  grouped: GroupedAccount,
  request: CutRequest,
  policy: Policy,
) -> Correction? {
  claim if result is some(correction) {
    not earlier.is_empty()
      and policy.permits(correction.ground)
      and correction.keeps_main_number(grouped.account)
      and correction.fits(grouped.account, request.requested)
  }

  claim (result is not none)
    == (policy.permits(:strands_numbers)
      and not earlier.is_empty()
      and (every correction in earlier { correction.ground != :strands_numbers })
      and strands_any_number(grouped.account, request, cleared))

  is_main_held = earlier.any(correction => correction.ground == :strands_numbers)
  if earlier.is_empty() or is_main_held or not policy.permits(:strands_numbers) { return none }
  main = needed_main_number(grouped, request, cleared)
  if main.is_empty() { none } else { Correction(:strands_numbers, main, grouped, request) }
}
