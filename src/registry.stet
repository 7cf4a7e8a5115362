// The registry's policy and records. Records that contradict each other are refused here, since a
// ruling that rested on them could be wrong.
import json { Json }
import unicode
import ./accounts { Account, GroupedAccount }
import ./grounds { GroundNames, Policy }
import ./number_set { NumberSet, covers, lists_each_number_once, overlap }
import ./numbers { PhoneNumber, Range }

part proofs/registry

// What the registry supplies.
pub data Records { policy: Policy, accounts: List<Account> }

pub Records is Json

pub data AccountKey { carrier: Text, id: Text }

pub type Registry {
  pub readonly policy: Policy,
  pub readonly ground_names: GroundNames,
  accounts: Map<AccountKey, GroupedAccount>,
}
  claim @policy.has_essential_grounds()
  claim are_filed_rightly(@accounts), are_separate(@accounts)

spec fn are_filed_rightly(accounts: Map<AccountKey, GroupedAccount>) -> Bool {
  every key, grouped in accounts {
    grouped.account.carrier == key.carrier and grouped.account.id == key.id
  }
}

// No number is on two accounts, and no account's record mentions a number that it doesn't have.
spec fn are_separate(accounts: Map<AccountKey, GroupedAccount>) -> Bool {
  opaque

  every key, grouped in accounts {
    is_well_formed(grouped.account) and every other_key, other in accounts {
      key == other_key or not overlap(grouped.account.numbers, other.account.numbers)
    }
  }
}

// Whether the records are ones that the registry has to accept.
pub spec fn Records.are_consistent(self) -> Bool {
  @policy.permitted_grounds.has(:not_on_account)
    and @policy.permitted_grounds.has(:splits_group)
    and share_no_number(@accounts)
    and are_listed_once(@accounts)
    and every account in @accounts { is_well_formed(account) }
}

pub spec fn share_no_number(accounts: [Account]) -> Bool {
  opaque

  every n: Int { accounts.count(account => account.numbers.has(n)) <= 1 }
}

pub spec fn are_listed_once(accounts: [Account]) -> Bool {
  every j in 0..accounts.size {
    every i in 0..j {
      accounts[i].carrier != accounts[j].carrier or accounts[i].id != accounts[j].id
    }
  }
}

pub spec fn is_well_formed(account: Account) -> Bool {
  opaque

  not unicode.trim(account.holder).is_empty()
    and (every j in 0..account.services.size {
      every i in 0..j { account.services[i].id != account.services[j].id }
    })
    and every n: Int { not account.mentions(n) or account.numbers.has(n) }
}

pub type RegistryError =
  | essential_ground_missing
  | number_on_two_accounts(PhoneNumber)
  | repeated_account(AccountKey)
  | blank_holder(AccountKey)
  | repeated_service(AccountKey, service: Text)
  | stray_numbers(AccountKey, NumberSet)

pub fn Registry.new(take records: Records) -> Registry {
  claim succeeds == (old records).are_consistent()
  claim if succeeds { result.policy == (old records).policy }

  // Each account that was given is found, just as it was given, and no other is.
  claim if succeeds {
    every account in (old records).accounts {
      result.find(account.carrier, account.id) is some(found) and found.account == account
    }
  }

  claim if succeeds {
    every carrier: Text {
      every id: Text {
        if result.find(carrier, id) is some(found) { (old records).accounts.has(found.account) }
      }
    }
  }

  Records { policy, accounts } = take records
  if not policy.has_essential_grounds() { fail RegistryError.essential_ground_missing }
  if first_shared_number(accounts) is some(number) {
    fail RegistryError.number_on_two_accounts(number)
  }

  var filed = Map<AccountKey, GroupedAccount>()
  spec given = accounts
  for at, account in take accounts {
    invariant every done in given[..at] {
      filed.get(AccountKey { carrier: done.carrier, id: done.id }) is some(found)
        and found.account == done
    }

    invariant every _, grouped in filed { given[..at].has(grouped.account) }

    key = AccountKey { carrier: account.carrier, id: account.id }
    if filed.has(key) { fail RegistryError.repeated_account(key) }
    validate(account, key)
    filed[key] = GroupedAccount(account)
  }

  proof files_separately(filed, given)
  Registry { policy, ground_names: GroundNames(), accounts: filed }
}

pub fn Registry.find(self, carrier: Str, id: Str) -> read GroupedAccount? {
  claim if result is some(found) { found.account.carrier == carrier and found.account.id == id }

  @accounts.get(AccountKey { carrier, id })
}

// Moving numbers of one account takes nothing from another, and parts none of the other's groups.
pub proof fn leaves_others_alone(registry: Registry, carrier: Str, id: Str, moving: NumberSet) {
  require registry.find(carrier, id) is some(found) and covers(found.account.numbers, moving)

  claim every other_carrier: Text {
    every other_id: Text {
      if registry.find(other_carrier, other_id) is some(other)
          and (other_carrier != carrier or other_id != id) {
        not overlap(other.account.numbers, moving) and other.account.is_kept_together_by(moving)
      }
    }
  }
}

fn validate(account: Account, key: AccountKey) {
  claim succeeds == is_well_formed(account)

  if unicode.trim(account.holder).is_empty() { fail RegistryError.blank_holder(key) }

  var service_ids = Set<Text>()
  for service in account.services {
    if not service_ids.add(service.id) { fail RegistryError.repeated_service(key, service.id) }
  }

  strays = account.stray_numbers()
  if not strays.is_empty() { fail RegistryError.stray_numbers(key, strays) }
}

// One account's own ranges never overlap, so any two that do belong to different accounts.
fn first_shared_number(accounts: [Account]) -> PhoneNumber? {
  claim (result is none) == share_no_number(accounts)
  claim if result is some(shared) {
    accounts.count(account => account.numbers.has(shared.value)) >= 2
  }

  var ranges = accounts.flat_map(account => account.numbers.ranges)
  prove every n: Int {
    ranges.count(range => range.has(n)) == accounts.count(account => account.numbers.has(n))
  } by {
    counts_accounts_by_ranges(accounts, n)
  }

  ranges.sort_by(range => range.first)

  for at in 1..ranges.size {
    // It's enough to compare neighbors, since the ranges so far rise without overlapping.
    invariant every j in 0..min(at, ranges.size) {
      every i in 0..j { ranges[i].last < ranges[j].first }
    }

    if ranges[at].first <= ranges[at - 1].last {
      proof counts_both(ranges, at - 1, at, ranges[at].first)
      return PhoneNumber { value: ranges[at].first }
    }
  }

  prove every n: Int { ranges.count(range => range.has(n)) <= 1 } by {
    counts_at_most_one(ranges, n)
  }

  none
}

pub AccountKey is Shown {
  fn text(self) -> Text { "account {@id} at {@carrier}" }
}

pub RegistryError is Shown {
  fn text(self) -> Text {
    match self {
      :essential_ground_missing =>
        "the permitted grounds must include not_on_account and splits_group"
      :number_on_two_accounts(number) => "{number} is on two accounts"
      :repeated_account(key) => "{key} is listed twice"
      :blank_holder(key) => "{key} has no holder"
      :repeated_service(key, service) => "{key} lists the service {service} twice"
      :stray_numbers(key, strays) => "{key} refers to numbers that it doesn't have: {strays}"
    }
  }
}
