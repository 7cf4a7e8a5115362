// Compares the old carrier's objections with the facts.
import json { Json }
import ./decisions { Decision }
import ./grounds { GroundNames, Policy }
import ./number_set { NumberSet, SomeNumbers }

// `reason` is the name of a ground, in any case, spacing or punctuation, or whatever else the
// carrier said. Without `numbers`, it's an objection to the whole request.
pub data Objection { reason: Text, numbers: SomeNumbers? = none }

pub Objection is Json

// Each number that was objected to is in `upheld` or in `unsupported`.
pub data Review { reason: Text, is_permitted: Bool, upheld: NumberSet, unsupported: NumberSet }

// Whether a permitted ground that the reason names holds the number.
pub spec fn is_supported(reason: Str, number: Int, decision: Decision, policy: Policy) -> Bool {
  any correction in decision.corrections {
    correction.ground.is_named_by(reason)
      and policy.permitted_grounds.has(correction.ground)
      and correction.holds.has(number)
  }
}

// Whether it says rightly if the reason is permitted, upholds just the supported part of the
// objection, and calls all the rest unsupported.
pub spec fn Review.is_fair_to(
  self,
  objection: Objection,
  requested: NumberSet,
  decision: Decision,
  policy: Policy,
) -> Bool {
  refused = objection.numbers else requested
  @reason == objection.reason
    and @is_permitted
      == (any ground in policy.permitted_grounds { ground.is_named_by(objection.reason) })
    and every n: Int {
      @upheld.has(n) == (refused.has(n) and is_supported(@reason, n, decision, policy))
        and @unsupported.has(n) == (refused.has(n) and not @upheld.has(n))
    }
}

pub fn review(
  objection: Objection,
  requested: NumberSet,
  decision: Decision,
  policy: Policy,
  ground_names: GroundNames,
) -> Review {
  claim if decision.rests_on(policy) { result.is_fair_to(objection, requested, decision, policy) }

  refused = objection.numbers else requested
  named = ground_names.named_by(objection.reason)

  // The work is kept to the objection's own numbers, since there may be one for each held number.
  var unsupported = refused
  for at, correction in decision.corrections {
    invariant every n: Int {
      unsupported.has(n)
        == (refused.has(n) and not any done in decision.corrections[..at] {
          named.has(done.ground) and done.holds.has(n)
        })
    }

    if named.has(correction.ground) { unsupported = unsupported.without(correction.holds) }
  }

  Review {
    reason: objection.reason,
    is_permitted: policy.permitted_grounds.any(ground => named.has(ground)),
    upheld: refused.without(unsupported),
    unsupported,
  }
}
