// The library's entry point: rules on one disagreement between a customer and their old carrier.
import json { Json }
import ./decisions { Decision, decide }
import ./objections { Objection, Review, review }
import ./registry { Registry }
import ./requests { Request }

pub data Case { id: Text, request: Request, objections: List<Objection> = [] }

// `reviews` has one item for each objection, in the same order.
pub data Ruling { id: Text, decision: Decision, reviews: List<Review> }

pub Case is Json
pub Ruling is Json

pub fn judge(registry: Registry, case: Case) -> Ruling {
  // The outcome is the same whatever the carrier says.
  claim result.decision == decide(registry, case.request)
  claim result.id == case.id, result.reviews.size == case.objections.size
  claim every i, objection in case.objections {
    result.reviews[i].is_fair_to(objection, case.request.numbers, result.decision, registry.policy)
  }

  // No objection is both upheld and said not to be permitted.
  claim every review in result.reviews { review.is_permitted or review.upheld.is_empty() }

  decision = decide(registry, case.request)
  requested = case.request.requested()
  reviews = case.objections.map(
    objection => review(objection, requested, decision, registry.policy, registry.ground_names)
  )
  Ruling { id: case.id, decision, reviews }
}
