// Proposes a rewritten request that will go through. The carrier's objections aren't an input.
import json { Json }
import time
import ./accounts { Account, GroupedAccount }
import ./corrections { Correction, find_corrections, held_by, is_dealt_with }
import ./decisions { Decision, decide }
import ./faults { is_at_fault }
import ./grounds { Ground, Policy }
import ./number_set { NumberSet, covers, overlap }
import ./numbers { PhoneNumber }
import ./registry { Registry }
import ./requests { CutRequest, Request }
import ./stranding { is_cut_off, needed_main_number, stranded_services, strands_any_number }

part proofs/amendments

pub data Amendment {
  request: Request? = none,              // none if no number remains
  added: NumberSet = NumberSet.empty(),  // the amended request's numbers that weren't asked for
  left_out: List<LeftOut> = [],
  to_release: List<Text> = [],      // the services that numbers were left out for
  would_strand: List<Text> = [],    // the services that the amended request would cut off
  still_needed: List<Ground> = [],  // the permitted, true grounds that no rewriting can cure
}

// The requested numbers that a ground left out.
pub data LeftOut { ground: Ground, numbers: NumberSet }

pub Amendment is Json { writes_null = true }

pub spec fn Amendment.keeps(self, number: Int) -> Bool {
  @request is some(amended) and amended.numbers.has(number)
}

pub spec fn Amendment.leaves_out(self, number: Int) -> Bool {
  any entry in @left_out { entry.numbers.has(number) }
}

// Whether the ground is permitted, and would be true of `number` in any request that had it.
spec fn bars(
  ground: Ground,
  number: Int,
  account: Account,
  request: CutRequest,
  policy: Policy,
) -> Bool {
  policy.permits(ground) and match ground {
    :not_on_account => not account.numbers.has(number)
    :transfer_pending => account.pending.has(number)
    :strands_service => any service in account.services {
      service.link == :stays_behind
        and service.numbers.has(number)
        and not request.released_services.has(service.id)
    }
    else => false
  }
}

// Whether `numbers` are whole groups, with no number that's barred.
spec fn are_free(
  numbers: NumberSet,
  account: Account,
  request: CutRequest,
  policy: Policy,
) -> Bool {
  account.is_kept_together_by(numbers) and every n: Int {
    every ground: Ground {
      not (numbers.has(n) and bars(ground, n, account, request, policy))
    }
  }
}

// Whether `number` is in a group that the request has part of, and excepts none of.
spec fn is_wanted(number: Int, account: Account, request: Request) -> Bool {
  account.drags_along(request.requested(), number)
    and not account.drags_along(request.except, number)
}

// Whether the ground is permitted, and true of some number.
spec fn stands(ground: Ground, account: Account, request: CutRequest, policy: Policy) -> Bool {
  opaque

  policy.permits(ground) and any n: Int {
    is_at_fault(n, ground, account, request, policy.name_tolerance)
  }
}

pub fn amend(registry: Registry, request: Request) -> Amendment {
  // Each requested number is kept or left out, never both, and no other is listed as left out.
  claim every n: Int {
    result.leaves_out(n) == (request.requested().has(n) and not result.keeps(n))
      and result.added.has(n) == (result.keeps(n) and not request.requested().has(n))
  }

  // No excepted number is asked for, not even to complete a group.
  claim every n: Int { not (request.except.has(n) and result.keeps(n)) }

  // Nothing else changes. So no service is released, and no name or postcode is filled in.
  claim if result.request is some(amended) {
    amended.except == request.except
      and amended.requested() == amended.numbers
      and amended == Request {
        ..request,
        numbers: amended.numbers,
        except: amended.except,
        date: amended.date,
        new_main_number: amended.new_main_number,
      }
  }

  claim if registry.find(request.carrier, request.account) is some(found) {
    result == amend_for_account(found, request, registry.policy)
  } else {
    result.request is none
      and result.left_out == [LeftOut { ground: :not_on_account, numbers: request.requested() }]
      and result.to_release.is_empty()
      and result.would_strand.is_empty()
      and result.still_needed.is_empty()
  }

  grouped = registry.find(request.carrier, request.account) else return Amendment {
    left_out: [LeftOut { ground: :not_on_account, numbers: request.requested() }],
  }

  amend_for_account(grouped, request, registry.policy)
}

fn amend_for_account(grouped: GroupedAccount, request: Request, policy: Policy) -> Amendment {
  claim every n: Int {
    result.leaves_out(n) == (request.requested().has(n) and not result.keeps(n))
      and result.added.has(n) == (result.keeps(n) and not request.requested().has(n))
  }

  claim if result.request is some(amended) {
    amended.except == request.except
      and amended.requested() == amended.numbers
      and amended == Request {
        ..request,
        numbers: amended.numbers,
        except: amended.except,
        date: amended.date,
        new_main_number: amended.new_main_number,
      }
  }

  // The amended request has just those of the requested groups in which no number is barred or
  // excepted.
  claim every n: Int {
    not result.keeps(n) or grouped.account.drags_along(request.requested(), n)
  }

  claim if result.request is some(amended) {
    are_free(amended.numbers, grouped.account, request.cut(), policy)
      and not overlap(amended.numbers, request.except)
  }

  claim every free: NumberSet {
    if are_free(free, grouped.account, request.cut(), policy)
        and not overlap(free, request.except) {
      every n: Int {
        if free.has(n) and grouped.account.drags_along(request.requested(), n) { result.keeps(n) }
      }
    }
  }

  claim if result.request is some(amended) {
    is_amended_date(amended.date, grouped.account, request.cut(), policy)
      and is_amended_main_number(amended.new_main_number, grouped.account, CutRequest {
        ..request.cut(),
        requested: amended.numbers,
      })
      and not strands_any_number(grouped.account, amended.cut(), amended.numbers)
  }

  claim every id: Text {
    result.would_strand.has(id)
      == (result.request is some(amended) and any service in grouped.account.services {
        service.id == id and is_cut_off(service, amended.cut(), amended.numbers)
      })
  }

  // Nobody is told to release a service for a group that they excepted part of.
  claim every id: Text {
    result.to_release.has(id)
      == (policy.permits(:strands_service) and any service in grouped.account.services {
        service.id == id
          and service.link == :stays_behind
          and not request.released_services.has(id)
          and any n: Int {
            service.numbers.has(n) and is_wanted(n, grouped.account, request)
          }
      })
  }

  claim every entry in result.left_out {
    entry.ground != :strands_service or every n: Int {
      not entry.numbers.has(n) or is_wanted(n, grouped.account, request)
    }
  }

  // What's still needed is just what's permitted and true of the amended request.
  claim if result.request is some(amended) {
    every ground: Ground {
      result.still_needed.has(ground) == stands(ground, grouped.account, amended.cut(), policy)
    }
  }

  claim every ground in result.still_needed { ground.kind() == :whole_request }

  account = grouped.account
  cut = request.cut()
  requested = cut.requested

  // Faults are looked for once the groups are complete, since an added number may have its own.
  // The date has moved by then too, so `under_contract` is found only if it had to stay.
  date = amended_date(account, cut, policy)
  completed = CutRequest { ..cut, requested: grouped.widen(requested), date }
  corrections = find_corrections(grouped, completed, policy)

  // A group that has an excepted number can be neither completed nor split, whatever is released.
  excepted = Correction(:splits_group, request.except, grouped, completed)
  wanted = completed.requested.without(excepted.holds)
  exclusions = find_exclusions(corrections, excepted)
  remaining = completed.requested.without(held_by(exclusions))
  proof corrects_what_stands(corrections, account, completed, policy)
  proof leaves_out_just_barred_groups(
    remaining, corrections, exclusions, excepted, account, completed, policy,
  )

  listed = Amendment {
    left_out: list_left_out(exclusions, requested, wanted),
    to_release: if policy.permits(:strands_service) {
      stranded_ids(account, cut, wanted)
    } else {
      []
    },
    still_needed: grounds_for_customer(corrections),
  }

  if remaining.is_empty() { return listed }

  new_main_number = amended_main_number(grouped, CutRequest { ..cut, requested: remaining })
  amended = Request { ..request, numbers: remaining, date, new_main_number }
  proof cures_all_it_can(amended.cut(), completed, account, policy)
  would_strand = stranded_ids(account, cut, remaining)
  Amendment { ..listed, request: amended, added: remaining.without(requested), would_strand }
}

// The corrections whose groups are left out, `excepted` among them, in the order of the grounds.
fn find_exclusions(corrections: [Correction], excepted: Correction) -> List<Correction> {
  claim are_exclusions(result, corrections, excepted)

  var exclusions = corrections.filter(correction => correction.ground.kind() == :own_fault)
  exclusions.push(excepted)
  exclusions.sorted_by(exclusion => Int(exclusion.ground))
}

// Only `wanted` numbers are listed under `strands_service`, since no release would free the others.
fn list_left_out(
  exclusions: [Correction],
  requested: NumberSet,
  wanted: NumberSet,
) -> List<LeftOut> {
  claim every n: Int {
    (any entry in result { entry.numbers.has(n) })
      == (requested.has(n) and any exclusion in exclusions {
        exclusion.holds.has(n) and (exclusion.ground != :strands_service or wanted.has(n))
      })
  }

  claim every entry in result {
    entry.ground != :strands_service or covers(wanted, entry.numbers)
  }

  entries = exclusions.map(exclusion => {
    held = exclusion.holds.intersection(requested)
    LeftOut {
      ground: exclusion.ground,
      numbers: if exclusion.ground == :strands_service { held.intersection(wanted) } else { held },
    }
  })

  entries.filter(entry => not entry.numbers.is_empty())
}

fn grounds_for_customer(corrections: [Correction]) -> List<Ground> {
  claim every ground: Ground {
    result.has(ground)
      == (ground.kind() == :whole_request
        and any correction in corrections { correction.ground == ground })
  }

  corrections.map(correction => correction.ground).filter(ground => ground.kind() == :whole_request)
}

// The date moves just if a permitted contract covers it and has a day after it, and then to that
// day.
spec fn is_amended_date(
  date: time.Date,
  account: Account,
  request: CutRequest,
  policy: Policy,
) -> Bool {
  if policy.permits(:under_contract)
      and account.contract_ends is some(last_day)
      and not request.date.is_after(last_day)
      and last_day != (time.Date { year: 9999, month: 12, day: 31 }) {
    date.is_after(last_day) and last_day.plus_days(1) == date
  } else {
    date == request.date
  }
}

fn amended_date(account: Account, request: CutRequest, policy: Policy) -> time.Date {
  claim is_amended_date(result, account, request, policy)

  last_day = account.contract_ends else return request.date
  if not policy.permits(:under_contract) or request.date > last_day { return request.date }

  // There's no day after 9999-12-31.
  last_day.plus_days(1) else request.date
}

// The request's own choice if that strands no number. Otherwise the lowest number that stays, with
// those that a pending transfer takes coming last.
spec fn is_amended_main_number(
  chosen: PhoneNumber?,
  account: Account,
  request: CutRequest,
) -> Bool {
  if not strands_any_number(account, request, request.requested) {
    return chosen == request.new_main_number
  }

  chosen is some(main)
    and account.numbers.has(main.value)
    and not request.requested.has(main.value)
    and every n: Int {
      if account.numbers.has(n) and not request.requested.has(n) {
        if account.is_losing(n) == account.is_losing(main.value) {
          main.value <= n
        } else {
          account.is_losing(n)
        }
      }
    }
}

// Keeps the request's own choice, unless that would leave numbers without a main number.
fn amended_main_number(grouped: GroupedAccount, request: CutRequest) -> PhoneNumber? {
  claim is_amended_main_number(result, grouped.account, request)
  claim not strands_any_number(
    grouped.account,
    CutRequest { ..request, new_main_number: result },
    request.requested,
  )

  if needed_main_number(grouped, request, request.requested).is_empty() {
    return request.new_main_number
  }

  staying = grouped.account.numbers.without(request.requested)
  staying.without(grouped.outgoing).lowest() else staying.lowest()
}

fn stranded_ids(account: Account, request: CutRequest, leaving: NumberSet) -> List<Text> {
  claim every id: Text {
    result.has(id) == any service in account.services {
      service.id == id and is_cut_off(service, request, leaving)
    }
  }

  stranded_services(account, request, leaving).map(service => service.id)
}
