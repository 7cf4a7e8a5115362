// Tests a request against the facts, one ground at a time. Whether a ground is permitted plays no
// part here.
import ./accounts { Account, GroupedAccount }
import ./characters { is_spacing_or_punctuation }
import ./grounds { Ground }
import ./name_rules { is_right_postcode, is_same_name }
import ./names { Tolerance }
import ./normalized { is_same_postcode }
import ./number_set { NumberSet }
import ./requests { CutRequest }
import ./stranding { is_cut_off, needed_main_number, stranded_services, strands_any_number }

// Whether `ground` is true of `number`. This is README.md's table of grounds, one number at a time.
pub spec fn is_at_fault(
  number: Int,
  ground: Ground,
  account: Account,
  request: CutRequest,
  tolerance: Tolerance,
) -> Bool {
  opaque

  is_requested = request.requested.has(number)
  match ground {
    :not_on_account => is_requested and not account.numbers.has(number)
    :splits_group => not is_requested and account.drags_along(request.requested, number)
    :name_mismatch => is_requested and not is_same_name(request.name, account.holder, tolerance)
    :postcode_mismatch => is_requested
      and account.has_postcode()
      and account.postcode is some(recorded)
      and not is_right_postcode(request.postcode, recorded)
    :account_closed => is_requested and account.is_closed
    :account_locked => is_requested and account.is_locked
    :unpaid_balance => is_requested and account.is_in_arrears
    :under_contract => is_requested
      and account.contract_ends is some(last_day)
      and not request.date.is_after(last_day)
    :transfer_pending => is_requested and account.pending.has(number)
    :strands_service => is_requested and any service in account.services {
      service.numbers.has(number) and is_cut_off(service, request, request.requested)
    }
    :strands_numbers => account.main_number is some(main)
      and main.value == number
      and strands_any_number(account, request, request.requested)
  }
}

// Returns the numbers that `ground` is true of. They're requested numbers, except for
// `splits_group`, where they're the ones that the request lacks.
pub fn numbers_at_fault(
  ground: Ground,
  grouped: GroupedAccount,
  request: CutRequest,
  tolerance: Tolerance,
) -> NumberSet {
  claim every n: Int {
    result.has(n) == is_at_fault(n, ground, grouped.account, request, tolerance)
  }

  account = grouped.account
  match ground {
    :not_on_account => request.requested.without(account.numbers)
    :name_mismatch => all_if(not tolerance.matches(request.name, account.holder), request)
    :postcode_mismatch => all_if(has_other_postcode(account, request), request)
    :account_closed => all_if(account.is_closed, request)
    :account_locked => all_if(account.is_locked, request)
    :unpaid_balance => all_if(account.is_in_arrears, request)
    :under_contract => all_if(is_under_contract(account, request), request)
    :transfer_pending => request.requested.intersection(account.pending)
    :splits_group => grouped.widen(request.requested).without(request.requested)
    :strands_service =>
      request.requested.intersection(numbers_of_stranded_services(account, request))
    :strands_numbers => needed_main_number(grouped, request, request.requested)
  }
}

// Nobody is held for a postcode that the record doesn't have.
pub proof fn no_postcode_is_no_fault(
  grouped: GroupedAccount,
  request: CutRequest,
  tolerance: Tolerance,
) {
  claim if not grouped.account.has_postcode() {
    numbers_at_fault(:postcode_mismatch, grouped, request, tolerance).is_empty()
  }
}

// A ground that's about the whole account is true of every requested number, or of none.
fn all_if(is_true: Bool, request: CutRequest) -> NumberSet {
  if is_true { request.requested } else { NumberSet.empty() }
}

fn has_other_postcode(account: Account, request: CutRequest) -> Bool {
  account.postcode is some(recorded)
    and not recorded.char_list().all(is_spacing_or_punctuation)
    and not is_same_postcode(request.postcode, recorded)
}

fn is_under_contract(account: Account, request: CutRequest) -> Bool {
  account.contract_ends is some(last_day) and request.date <= last_day
}

fn numbers_of_stranded_services(account: Account, request: CutRequest) -> NumberSet {
  services = stranded_services(account, request, request.requested)
  NumberSet.union_of(services.map(service => service.numbers))
}
