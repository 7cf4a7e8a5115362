// Proposes a rewritten request that will go through. The carrier's objections aren't an input.
import ./accounts { Account, GroupedAccount }
import ./corrections { find_corrections, held_by }
import ./grounds { Ground, Policy }
import ./number_set { NumberSet }
import ./registry { Registry }
import ./requests { Request }
import ./stranding { stranded_services }

pub data Amendment {
  request: Request? = none,              // none if no number remains
  added: NumberSet = NumberSet.empty(),  // the amended request's numbers that weren't asked for
  left_out: List<LeftOut> = [],
  to_release: List<Text> = [],    // the services that numbers were left out for
  would_strand: List<Text> = [],  // the services that the amended request would cut off
}

// The requested numbers that a ground left out.
pub data LeftOut { ground: Ground, numbers: NumberSet }

// What an amendment does about a ground that's permitted and true.
type Remedy = leave_out | rewrite | ask_customer

table remedy(ground: Ground) -> Remedy {
  :not_on_account or :transfer_pending or :strands_service => :leave_out
  :splits_group or :strands_numbers                     => :rewrite
  :name_mismatch or :postcode_mismatch                  => :ask_customer
  :account_closed or :account_locked or :unpaid_balance => :ask_customer
  :under_contract                                       => :ask_customer
}

pub fn amend(registry: Registry, request: Request) -> Amendment {
  grouped = registry.find(request.carrier, request.account) else return Amendment {
    left_out: [LeftOut { ground: :not_on_account, numbers: request.numbers }],
  }

  amend_for_account(grouped, request, registry.policy)
}

fn amend_for_account(grouped: GroupedAccount, request: Request, policy: Policy) -> Amendment {
  account = grouped.account

  // Faults are looked for once the groups are complete, since an added number may have its own.
  completed = Request { ..request, numbers: grouped.widen(request.numbers) }
  corrections = find_corrections(grouped, completed, policy)
  exclusions = corrections.filter(correction => remedy(correction.ground) == :leave_out)
  remaining = completed.numbers.without(held_by(exclusions))

  listed = Amendment {
    left_out: exclusions.map(exclusion => LeftOut {
      ground: exclusion.ground,
      numbers: request.numbers.intersection(exclusion.holds),
    }),
    to_release: if policy.permits(:strands_service) {
      stranded_ids(account, completed)
    } else {
      []
    },
  }

  if remaining.is_empty() { return listed }

  amended = Request { ..completed, numbers: remaining }
  Amendment {
    ..listed,
    request: amended,
    added: remaining.without(request.numbers),
    would_strand: stranded_ids(account, amended),
  }
}

fn stranded_ids(account: Account, request: Request) -> List<Text> {
  stranded_services(account, request).map(service => service.id)
}
