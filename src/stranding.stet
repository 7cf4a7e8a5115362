// Finds what moving part of an account would leave behind in a broken state.
import ./accounts { Account, GroupedAccount, Service }
import ./number_set { NumberSet, covers, overlap }
import ./numbers { PhoneNumber }
import ./requests { CutRequest }

pub data Stranded {
  services: List<Text> = [],  // those that would stop working, and that the request doesn't release
  numbers: NumberSet = NumberSet.empty(),  // those that would be left without a main number
}

// Whether the service would stop if `leaving` left, and the request doesn't release it.
pub spec fn is_cut_off(service: Service, request: CutRequest, leaving: NumberSet) -> Bool {
  service.link == :stays_behind
    and overlap(service.numbers, leaving)
    and not request.released_services.has(service.id)
}

// Whether `number` would stay on an account with no main number, if `leaving` left.
pub spec fn is_orphaned(
  number: Int,
  account: Account,
  request: CutRequest,
  leaving: NumberSet,
) -> Bool {
  account.main_number is some(main)
    and leaving.has(main.value)
    and not has_a_successor(number, account, request)
    and account.numbers.has(number)
    and not leaving.has(number)
}

// Whether the request names a new main number that stays on the account for as long as `number`.
pub spec fn has_a_successor(number: Int, account: Account, request: CutRequest) -> Bool {
  request.new_main_number is some(successor)
    and account.numbers.has(successor.value)
    and not request.requested.has(successor.value)
    and (account.is_losing(number) or not account.is_losing(successor.value))
}

pub spec fn strands_any_number(account: Account, request: CutRequest, leaving: NumberSet) -> Bool {
  any n: Int { is_orphaned(n, account, request, leaving) }
}

// Whether it lists all that's stranded when `leaving` leaves.
pub spec fn Stranded.is_complete_for(
  self,
  account: Account,
  request: CutRequest,
  leaving: NumberSet,
) -> Bool {
  (every service in account.services {
    if is_cut_off(service, request, leaving) { @services.has(service.id) }
  })
    and every n: Int {
      if is_orphaned(n, account, request, leaving) { @numbers.has(n) }
    }
}

// Whether each service that it lists is one of the account's that the request would cut off.
pub spec fn Stranded.invents_no_service(self, account: Account, request: CutRequest) -> Bool {
  every id in @services {
    any service in account.services {
      service.id == id and is_cut_off(service, request, request.requested)
    }
  }
}

// What would be stranded by the whole request, or by just the part of it that's `cleared` to move.
pub fn find_stranded(grouped: GroupedAccount, request: CutRequest, cleared: NumberSet) -> Stranded {
  spec account = grouped.account
  claim result.is_complete_for(account, request, request.requested)
  claim if covers(request.requested, cleared) { result.is_complete_for(account, request, cleared) }
  claim result.invents_no_service(account, request)
  claim every n: Int {
    result.numbers.has(n)
      == (is_orphaned(n, account, request, request.requested)
        or is_orphaned(n, account, request, cleared))
  }

  by_request = stranded_numbers(grouped, request, request.requested)
  services = stranded_services(grouped.account, request, request.requested)
  Stranded {
    services: services.map(service => service.id),
    numbers: by_request.union(stranded_numbers(grouped, request, cleared)),
  }
}

// The services that would stop if `leaving` left, and that the request doesn't release.
pub fn stranded_services(
  account: Account,
  request: CutRequest,
  leaving: NumberSet,
) -> List<Service> {
  claim every service in account.services {
    result.has(service) == is_cut_off(service, request, leaving)
  }

  claim every service in result { account.services.has(service) }

  released = Set.of(request.released_services)
  account.services.filter(service => {
    service.link == :stays_behind
      and not released.has(service.id)
      and service.numbers.overlaps(leaving)
  })
}

// The numbers that would stay on an account with no main number, if `leaving` left.
fn stranded_numbers(grouped: GroupedAccount, request: CutRequest, leaving: NumberSet) -> NumberSet {
  claim every n: Int {
    result.has(n) == is_orphaned(n, grouped.account, request, leaving)
  }

  account = grouped.account
  main = account.main_number else return NumberSet.empty()
  if not leaving.has(main.value) { return NumberSet.empty() }
  successor = new_main_number(account, request) else return account.numbers.without(leaving)

  // One that another transfer is taking away will only do for numbers that are going too.
  if grouped.outgoing.has(successor.value) {
    account.numbers.without(leaving).without(grouped.outgoing)
  } else {
    NumberSet.empty()
  }
}

// The main number, if others would be stranded when it left with `leaving`. Otherwise no numbers.
pub fn needed_main_number(
  grouped: GroupedAccount,
  request: CutRequest,
  leaving: NumberSet,
) -> NumberSet {
  claim every n: Int {
    result.has(n)
      == (grouped.account.main_number is some(main)
        and main.value == n
        and strands_any_number(grouped.account, request, leaving))
  }

  if grouped.account.main_number is some(main)
      and not stranded_numbers(grouped, request, leaving).is_empty() {
    return NumberSet.single(main.value)
  }

  NumberSet.empty()
}

// A new main number has to be one that stays, however much of the request goes ahead.
fn new_main_number(account: Account, request: CutRequest) -> PhoneNumber? {
  named = try request.new_main_number
  if account.numbers.has(named.value) and not request.requested.has(named.value) {
    named
  } else {
    none
  }
}
