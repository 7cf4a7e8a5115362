// What the registry has on record about one customer's account.
import json { Json }
import time
import ./name_rules { is_sign }
import ./number_set { NumberSet, covers, overlap }
import ./numbers { PhoneNumber, Range }
import ./ties { Ties, keeps_all_whole }

pub data Account {
  carrier: Text,
  id: Text,  // unique among the carrier's accounts
  holder: Text,
  postcode: Text? = none,
  numbers: NumberSet,
  main_number: PhoneNumber? = none,  // the number that the others are billed and routed under
  blocks: List<Range> = [],          // each moves whole or not at all
  services: List<Service> = [],
  pending: NumberSet = NumberSet.empty(),  // the numbers that another transfer is already moving
  is_closed: Bool = false,
  is_locked: Bool = false,  // the holder has asked for a lock against transfers
  is_in_arrears: Bool = false,
  contract_ends: time.Date? = none,  // the contract's last day
}

pub data Service { id: Text, link: Link, numbers: NumberSet }

pub type Link =
  | moves_together  // It goes with its numbers, which can't be parted, as a hunt group does.
  | stays_behind    // It stops working if any of its numbers leaves, as broadband or an alarm does.

pub Account is Json

// The numbers that a part of the record mentions, but that aren't on the account.
pub fn Account.stray_numbers(self) -> NumberSet {
  claim every n: Int { result.has(n) == (@mentions(n) and not @numbers.has(n)) }

  var mentioned: List<NumberSet> = [NumberSet.of(@blocks), @pending]
  for service in @services { mentioned.push(service.numbers) }
  if @main_number is some(main) { mentioned.push(NumberSet.single(main.value)) }
  NumberSet.union_of(mentioned).without(@numbers)
}

pub spec fn Account.mentions(self, number: Int) -> Bool {
  (any block in @blocks { block.has(number) })
    or (any service in @services { service.numbers.has(number) })
    or @pending.has(number)
    or (@main_number is some(main) and main.value == number)
}

pub spec fn Account.has_postcode(self) -> Bool {
  @postcode is some(recorded) and any c in recorded.char_list() { not is_sign(c) }
}

// Whether two numbers are in one block, or in one service that moves together.
pub spec fn Account.binds(self, a: Int, b: Int) -> Bool {
  opaque

  (any block in @blocks { block.has(a) and block.has(b) }) or any service in @services {
    service.link == :moves_together and service.numbers.has(a) and service.numbers.has(b)
  }
}

// Whether moving just `numbers` would part no two that must stay together.
pub spec fn Account.is_kept_together_by(self, numbers: NumberSet) -> Bool {
  every a: Int {
    every b: Int {
      if @binds(a, b) { numbers.has(a) == numbers.has(b) }
    }
  }
}

// Whether `numbers` can't move without `number`, unless two that must stay together are parted.
pub spec fn Account.drags_along(self, numbers: NumberSet, number: Int) -> Bool {
  opaque

  every moving: NumberSet {
    if covers(moving, numbers) and @is_kept_together_by(moving) { moving.has(number) }
  }
}

// Whether a pending transfer takes `number` away, as it does all of a pending number's group.
pub spec fn Account.is_losing(self, number: Int) -> Bool { @drags_along(@pending, number) }

// An account whose groups have been worked out, once for all of its requests.
pub type GroupedAccount {
  pub readonly account: Account,
  pub readonly outgoing: NumberSet,  // the pending numbers, with the rest of their groups
  ties: Ties,
}
  claim are_ties_of(@account, @ties.ties)
  claim every n: Int { @outgoing.has(n) == @account.is_losing(n) }

spec fn are_ties_of(account: Account, ties: [NumberSet]) -> Bool {
  every numbers: NumberSet {
    keeps_all_whole(numbers, ties) == account.is_kept_together_by(numbers)
  }
}

pub fn GroupedAccount.new(take account: Account) -> GroupedAccount {
  claim result.account == old account

  ties = ties_of(account)
  outgoing = ties.widen(account.pending)
  GroupedAccount { account, outgoing, ties }
}

fn ties_of(account: Account) -> Ties {
  claim are_ties_of(account, result.ties)

  blocks = account.blocks.map(block => NumberSet.of([block]))
  services = account.services.filter(service => service.link == :moves_together)
  Ties(blocks + services.map(service => service.numbers))
}

// Returns `numbers` together with every number that must stay with one of them.
pub fn GroupedAccount.widen(self, numbers: NumberSet) -> NumberSet {
  claim covers(result, numbers), @account.is_kept_together_by(result)
  claim every other: NumberSet {
    if covers(other, numbers) and @account.is_kept_together_by(other) { covers(other, result) }
  }

  claim every other: NumberSet {
    if @account.is_kept_together_by(other) and overlap(other, result) { overlap(other, numbers) }
  }

  claim every n: Int { result.has(n) == @account.drags_along(numbers, n) }

  @ties.widen(numbers)
}
