part of amendments

proof fn bars_are_faults(account: Account, request: Request, policy: Policy) {
  claim every ground: Ground {
    every n: Int {
      (request.numbers.has(n) and bars(ground, n, account, request, policy))
        == (remedy(ground) == :leave_out
          and policy.permits(ground)
          and is_at_fault(n, ground, account, request, policy.name_tolerance))
    }
  }
}

proof fn leaves_out_just_barred_groups(
  remaining: NumberSet,
  corrections: [Correction],
  account: Account,
  request: Request,
  policy: Policy,
) {
  require account.is_kept_together_by(request.numbers)
  require every ground: Ground { is_dealt_with(ground, corrections, account, request, policy) }
  require every correction in corrections {
    policy.permits(correction.ground)
      and correction.is_true(account, request, policy)
      and correction.fits(account, request.numbers)
      and correction.spares_other_groups(account)
  }

  require every n: Int {
    remaining.has(n)
      == (request.numbers.has(n) and not any correction in corrections {
        remedy(correction.ground) == :leave_out and correction.holds.has(n)
      })
  }

  claim are_free(remaining, account, request, policy)
  claim every free: NumberSet {
    if are_free(free, account, request, policy) {
      every n: Int {
        if free.has(n) and request.numbers.has(n) { remaining.has(n) }
      }
    }
  }

  bars_are_faults(account, request, policy)
}

// A ground that's about the whole account doesn't depend on which numbers are requested.
proof fn cures_all_it_can(amended: Request, completed: Request, account: Account, policy: Policy) {
  require amended
    == Request { ..completed, numbers: amended.numbers, new_main_number: amended.new_main_number }

  require are_free(amended.numbers, account, amended, policy)
  require not strands_any_number(account, amended, amended.numbers)

  claim every ground: Ground {
    stands(ground, account, amended, policy)
      == (remedy(ground) == :ask_customer and stands(ground, account, completed, policy))
  }

  bars_are_faults(account, amended, policy)
}

proof fn corrects_what_stands(
  corrections: [Correction],
  account: Account,
  request: Request,
  policy: Policy,
) {
  require every ground: Ground { is_dealt_with(ground, corrections, account, request, policy) }
  require every correction in corrections {
    policy.permits(correction.ground) and correction.is_true(account, request, policy)
  }

  claim every ground: Ground {
    stands(ground, account, request, policy)
      == any correction in corrections { correction.ground == ground }
  }
}
