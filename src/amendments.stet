// Proposes a rewritten request that will go through. The carrier's objections aren't an input.
import json { Json }
import time
import ./accounts { Account, GroupedAccount }
import ./corrections { is_dealt_with }
import ./decisions { Decision, decide }
import ./faults { is_at_fault, numbers_at_fault }
import ./grounds { Ground, Policy }
import ./number_set { NumberSet, covers, overlap }
import ./numbers { PhoneNumber }
import ./registry { Registry }
import ./requests { CutRequest, Request }
import ./stranding { is_cut_off, needed_main_number, stranded_services, strands_any_number }

part proofs/amendments

pub data Amendment {
  request: Request? = none,              // none if no number remains
  added: NumberSet = NumberSet.empty(),  // the amended request's numbers that weren't asked for
  left_out: List<LeftOut> = [],
  to_release: List<Text> = [],      // the services that numbers were left out for
  would_strand: List<Text> = [],    // the services that the amended request would cut off
  still_needed: List<Ground> = [],  // the permitted, true grounds that no rewriting can cure
}

// The requested numbers that a ground left out.
pub data LeftOut { ground: Ground, numbers: NumberSet }

pub Amendment is Json { writes_null = true }

pub spec fn Amendment.keeps(self, number: Int) -> Bool {
  @request is some(amended) and amended.numbers.has(number)
}

pub spec fn Amendment.leaves_out(self, number: Int) -> Bool {
  any entry in @left_out { entry.numbers.has(number) }
}

// Whether the ground is permitted, and would be true of `number` in any request that had it.
spec fn bars(
  ground: Ground,
  number: Int,
  account: Account,
  request: CutRequest,
  policy: Policy,
) -> Bool {
  policy.permits(ground) and match ground {
    :not_on_account => not account.numbers.has(number)
    :transfer_pending => account.pending.has(number)
    :strands_service => any service in account.services {
      service.link == :stays_behind
        and service.numbers.has(number)
        and not request.released_services.has(service.id)
    }
    else => false
  }
}

// Whether `numbers` are whole groups, with no number that's barred.
spec fn are_free(
  numbers: NumberSet,
  account: Account,
  request: CutRequest,
  policy: Policy,
) -> Bool {
  account.is_kept_together_by(numbers) and every n: Int {
    every ground: Ground {
      not (numbers.has(n) and bars(ground, n, account, request, policy))
    }
  }
}

// Whether `number` is in a group that the request has part of, and excepts none of.
spec fn is_wanted(number: Int, account: Account, request: Request) -> Bool {
  account.drags_along(request.requested(), number)
    and not account.drags_along(request.except, number)
}

// Whether the ground is permitted, and true of some number.
spec fn stands(ground: Ground, account: Account, request: CutRequest, policy: Policy) -> Bool {
  opaque

  policy.permits(ground) and any n: Int {
    is_at_fault(n, ground, account, request, policy.name_tolerance)
  }
}

pub fn amend(registry: Registry, request: Request) -> Amendment {
  // Each requested number is kept or left out, never both, and no other is listed as left out.
  claim every n: Int {
    result.leaves_out(n) == (request.requested().has(n) and not result.keeps(n))
      and result.added.has(n) == (result.keeps(n) and not request.requested().has(n))
  }

  // No excepted number is asked for, not even to complete a group.
  claim every n: Int { not (request.except.has(n) and result.keeps(n)) }

  // Nothing else changes. So no service is released, and no name or postcode is filled in.
  claim if result.request is some(amended) {
    amended.except == request.except
      and amended.requested() == amended.numbers
      and amended == Request {
        ..request,
        numbers: amended.numbers,
        except: amended.except,
        date: amended.date,
        new_main_number: amended.new_main_number,
      }
  }

  claim if registry.find(request.carrier, request.account) is some(found) {
    result == amend_for_account(found, request, registry.policy)
  } else {
    result.request is none
      and result.left_out == [LeftOut { ground: :not_on_account, numbers: request.requested() }]
      and result.to_release.is_empty()
      and result.would_strand.is_empty()
      and result.still_needed.is_empty()
  }

  grouped = registry.find(request.carrier, request.account) else return Amendment {
    left_out: [LeftOut { ground: :not_on_account, numbers: request.requested() }],
  }

  amend_for_account(grouped, request, registry.policy)
}

// Its steps are numbered as in README.md.
fn amend_for_account(grouped: GroupedAccount, request: Request, policy: Policy) -> Amendment {
  claim every n: Int {
    result.leaves_out(n) == (request.requested().has(n) and not result.keeps(n))
      and result.added.has(n) == (result.keeps(n) and not request.requested().has(n))
  }

  claim if result.request is some(amended) {
    amended.except == request.except
      and amended.requested() == amended.numbers
      and amended == Request {
        ..request,
        numbers: amended.numbers,
        except: amended.except,
        date: amended.date,
        new_main_number: amended.new_main_number,
      }
  }

  // The amended request has just those of the requested groups in which no number is barred or
  // excepted.
  claim every n: Int {
    not result.keeps(n) or grouped.account.drags_along(request.requested(), n)
  }

  claim if result.request is some(amended) {
    are_free(amended.numbers, grouped.account, request.cut(), policy)
      and not overlap(amended.numbers, request.except)
  }

  claim every free: NumberSet {
    if are_free(free, grouped.account, request.cut(), policy)
        and not overlap(free, request.except) {
      every n: Int {
        if free.has(n) and grouped.account.drags_along(request.requested(), n) { result.keeps(n) }
      }
    }
  }

  // The date and the new main number are as the last two steps say.
  claim if result.request is some(amended) {
    is_amended_date(amended.date, grouped.account, request.cut(), policy)
      and is_amended_main_number(amended.new_main_number, grouped.account, CutRequest {
        ..request.cut(),
        requested: amended.numbers,
      })
      and not strands_any_number(grouped.account, amended.cut(), amended.numbers)
  }

  claim every id: Text {
    result.would_strand.has(id)
      == (result.request is some(amended) and any service in grouped.account.services {
        service.id == id and is_cut_off(service, amended.cut(), amended.numbers)
      })
  }

  // Nobody is told to release a service for a group that they excepted part of.
  claim every id: Text {
    result.to_release.has(id)
      == (policy.permits(:strands_service) and any service in grouped.account.services {
        service.id == id
          and service.link == :stays_behind
          and not request.released_services.has(id)
          and any n: Int {
            service.numbers.has(n) and is_wanted(n, grouped.account, request)
          }
      })
  }

  claim every entry in result.left_out {
    entry.ground != :strands_service or every n: Int {
      not entry.numbers.has(n) or is_wanted(n, grouped.account, request)
    }
  }

  // What's still needed is just what's permitted and true of the amended request.
  claim if result.request is some(amended) {
    every ground: Ground {
      result.still_needed.has(ground) == stands(ground, grouped.account, amended.cut(), policy)
    }
  }

  claim every ground in result.still_needed { ground.kind() == :whole_request }

  account = grouped.account
  cut = request.cut()

  // 1. Complete each group. Faults are looked for afterwards, as an added number may have its own.
  completed = CutRequest { ..cut, requested: grouped.widen(cut.requested) }

  // 2. Leave out each group that has an excepted number, or a fault.
  excepted = grouped.widen(request.except)
  wanted = CutRequest { ..cut, requested: completed.requested.without(excepted) }
  exclusions = find_exclusions(grouped, completed, wanted, policy)
  remaining = completed.requested.without(excluded_by(exclusions))
  proof leaves_out_just_barred_groups(remaining, exclusions, account, completed, wanted, policy)

  // 3. Name a new main number, if what remains needs one.
  new_main_number = amended_main_number(grouped, CutRequest { ..cut, requested: remaining })

  // 4. Move the date past the contract. `under_contract` is still needed only if it can't move.
  date = amended_date(account, cut, policy)

  listed = Amendment {
    left_out: list_left_out(exclusions, cut.requested),
    to_release: if policy.permits(:strands_service) {
      stranded_ids(account, cut, wanted.requested)
    } else {
      []
    },
    still_needed: grounds_for_customer(grouped, CutRequest { ..cut, date }, policy),
  }

  if remaining.is_empty() { return listed }

  amended = Request { ..request, numbers: remaining, date, new_main_number }
  proof cures_all_it_can(amended.cut(), CutRequest { ..cut, date }, account, policy)
  would_strand = stranded_ids(account, cut, remaining)
  Amendment { ..listed, request: amended, added: remaining.without(cut.requested), would_strand }
}

// The whole groups that a ground leaves out, with any numbers that were added to complete them.
data Exclusion { ground: Ground, groups: NumberSet }

// `wanted` is `completed` without the groups that have an excepted number.
fn find_exclusions(
  grouped: GroupedAccount,
  completed: CutRequest,
  wanted: CutRequest,
  policy: Policy,
) -> List<Exclusion> {
  proved require asks_for_some_groups_of(wanted, completed, grouped.account)

  claim every exclusion in result {
    exclusion.is_exact(grouped.account, completed, wanted, policy)
  }

  claim every ground: Ground {
    ground.kind() != :own_fault or any exclusion in result { exclusion.ground == ground }
  }

  Ground.all.filter(ground => ground.kind() == :own_fault).map(ground => {
    groups = match ground {
      // A group that has an excepted number can be neither completed nor split.
      :splits_group => completed.requested.without(wanted.requested)
      // No release would free such a group, so it's never left out for a service.
      :strands_service => barred_groups(ground, grouped, wanted, policy)
      else => barred_groups(ground, grouped, completed, policy)
    }

    Exclusion { ground, groups }
  })
}

// The groups in which the ground is true of some number, if it's permitted.
fn barred_groups(
  ground: Ground,
  grouped: GroupedAccount,
  request: CutRequest,
  policy: Policy,
) -> NumberSet {
  proved require ground.kind() == :own_fault, grouped.account.is_kept_together_by(request.requested)

  claim are_barred_groups(result, ground, grouped.account, request, policy)

  proof bars_are_faults(grouped.account, request, policy)
  if not policy.permits(ground) { return NumberSet.empty() }
  grouped.widen(numbers_at_fault(ground, grouped, request, policy.name_tolerance))
}

fn excluded_by(exclusions: [Exclusion]) -> NumberSet {
  claim every n: Int {
    result.has(n) == any exclusion in exclusions { exclusion.groups.has(n) }
  }

  NumberSet.union_of(exclusions.map(exclusion => exclusion.groups))
}

// The customer is told only of the numbers that they requested.
fn list_left_out(exclusions: [Exclusion], requested: NumberSet) -> List<LeftOut> {
  claim every n: Int {
    (any entry in result { entry.numbers.has(n) })
      == (requested.has(n) and any exclusion in exclusions { exclusion.groups.has(n) })
  }

  claim every entry in result {
    any exclusion in exclusions {
      exclusion.ground == entry.ground and covers(exclusion.groups, entry.numbers)
    }
  }

  entries = exclusions.map(exclusion => LeftOut {
    ground: exclusion.ground,
    numbers: exclusion.groups.intersection(requested),
  })

  entries.filter(entry => not entry.numbers.is_empty())
}

// The permitted, true grounds that hold a whole request.
fn grounds_for_customer(
  grouped: GroupedAccount,
  request: CutRequest,
  policy: Policy,
) -> List<Ground> {
  claim every ground: Ground {
    result.has(ground)
      == (ground.kind() == :whole_request and stands(ground, grouped.account, request, policy))
  }

  Ground.all.filter(ground => {
    ground.kind() == :whole_request
      and policy.permits(ground)
      and not numbers_at_fault(ground, grouped, request, policy.name_tolerance).is_empty()
  })
}

// The date moves just if a permitted contract covers it and has a day after it, and then to that
// day.
spec fn is_amended_date(
  date: time.Date,
  account: Account,
  request: CutRequest,
  policy: Policy,
) -> Bool {
  if policy.permits(:under_contract)
      and account.contract_ends is some(last_day)
      and not request.date.is_after(last_day)
      and last_day != (time.Date { year: 9999, month: 12, day: 31 }) {
    date.is_after(last_day) and last_day.plus_days(1) == date
  } else {
    date == request.date
  }
}

fn amended_date(account: Account, request: CutRequest, policy: Policy) -> time.Date {
  claim is_amended_date(result, account, request, policy)

  last_day = account.contract_ends else return request.date
  if not policy.permits(:under_contract) or request.date > last_day { return request.date }

  // There's no day after 9999-12-31.
  last_day.plus_days(1) else request.date
}

// The request's own choice if that strands no number. Otherwise the lowest number that stays, with
// those that a pending transfer takes coming last.
spec fn is_amended_main_number(
  chosen: PhoneNumber?,
  account: Account,
  request: CutRequest,
) -> Bool {
  if not strands_any_number(account, request, request.requested) {
    return chosen == request.new_main_number
  }

  chosen is some(main)
    and account.numbers.has(main.value)
    and not request.requested.has(main.value)
    and every n: Int {
      if account.numbers.has(n) and not request.requested.has(n) {
        if account.is_losing(n) == account.is_losing(main.value) {
          main.value <= n
        } else {
          account.is_losing(n)
        }
      }
    }
}

// Keeps the request's own choice, unless that would leave numbers without a main number.
fn amended_main_number(grouped: GroupedAccount, request: CutRequest) -> PhoneNumber? {
  claim is_amended_main_number(result, grouped.account, request)
  claim not strands_any_number(
    grouped.account,
    CutRequest { ..request, new_main_number: result },
    request.requested,
  )

  if needed_main_number(grouped, request, request.requested).is_empty() {
    return request.new_main_number
  }

  staying = grouped.account.numbers.without(request.requested)
  staying.without(grouped.outgoing).lowest() else staying.lowest()
}

fn stranded_ids(account: Account, request: CutRequest, leaving: NumberSet) -> List<Text> {
  claim every id: Text {
    result.has(id) == any service in account.services {
      service.id == id and is_cut_off(service, request, leaving)
    }
  }

  stranded_services(account, request, leaving).map(service => service.id)
}
