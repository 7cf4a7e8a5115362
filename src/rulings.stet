// The library's entry point: rules on one disagreement between a customer and their old carrier.
import json { Json }
import ./decisions { Decision, decide }
import ./number_set { NumberSet, has_one_form }
import ./objections { Objection, Review, review }
import ./registry { Registry }
import ./requests { Request }

pub data Case { id: Text, request: Request, objections: List<Objection> = [] }

// `reviews` has one item for each objection, in the same order.
pub data Ruling { id: Text, decision: Decision, reviews: List<Review> }

pub Case is Json
pub Ruling is Json

pub fn judge(registry: Registry, case: Case) -> Ruling {
  // The outcome is the same whatever the carrier says.
  claim result.decision == decide(registry, case.request)
  claim result.id == case.id, result.reviews.size == case.objections.size
  claim every i, objection in case.objections {
    result.reviews[i].is_fair_to(
      objection,
      case.request.requested(),
      result.decision,
      registry.policy,
    )
  }

  // No objection is both upheld and said not to be permitted.
  claim every review in result.reviews { review.is_permitted or review.upheld.is_empty() }

  decision = decide(registry, case.request)
  requested = case.request.requested()
  reviews = case.objections.map(
    objection => review(objection, requested, decision, registry.policy, registry.ground_names)
  )
  Ruling { id: case.id, decision, reviews }
}

// Excepting numbers gets the same ruling as listing the others, however that list is written.
pub proof fn is_as_if_cut_by_hand(registry: Registry, case: Case, by_hand: Request) {
  require by_hand == Request { ..case.request, numbers: by_hand.numbers, except: NumberSet.empty() }
  require every n: Int {
    by_hand.numbers.has(n) == (case.request.numbers.has(n) and not case.request.except.has(n))
  }

  claim judge(registry, case) == judge(registry, Case { ..case, request: by_hand })

  has_one_form(case.request.requested(), by_hand.numbers)
}
