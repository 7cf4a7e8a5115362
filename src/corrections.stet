// Turns each ground that's both permitted and true into a correction.
import ./accounts { Account, GroupedAccount }
import ./faults { is_at_fault, numbers_at_fault }
import ./grounds { Ground, Policy }
import ./number_set { NumberSet, covers, overlap }
import ./requests { CutRequest }

// Something that has to be put right. `numbers` are the ones that the ground's advice is about, and
// `holds` are the requested numbers that can't move until it's followed.
pub data Correction { ground: Ground, numbers: NumberSet, holds: NumberSet }

// If the ground is permitted, a correction on it names each number that it's true of.
pub spec fn is_dealt_with(
  ground: Ground,
  corrections: [Correction],
  account: Account,
  request: CutRequest,
  policy: Policy,
) -> Bool {
  every n: Int {
    if policy.permits(ground) and is_at_fault(n, ground, account, request, policy.name_tolerance) {
      any correction in corrections { correction.ground == ground and correction.numbers.has(n) }
    }
  }
}

// The corrections that the request needs as it's written, in the order of the grounds.
pub fn find_corrections(
  grouped: GroupedAccount,
  request: CutRequest,
  policy: Policy,
) -> List<Correction> {
  claim every correction in result { correction.is_sound(grouped, request, policy) }
  claim every ground: Ground {
    is_dealt_with(ground, result, grouped.account, request, policy)
  }

  var found = List<Correction>()
  for at, ground in Ground.all {
    invariant every correction in found { correction.is_sound(grouped, request, policy) }
    invariant every done in Ground.all[..at] {
      is_dealt_with(done, found, grouped.account, request, policy)
    }

    if not policy.permits(ground) { continue }
    at_fault = numbers_at_fault(ground, grouped, request, policy.name_tolerance)
    if not at_fault.is_empty() { found.push(Correction(ground, at_fault, grouped, request)) }
  }

  found
}

spec fn Correction.is_sound(
  self,
  grouped: GroupedAccount,
  request: CutRequest,
  policy: Policy,
) -> Bool {
  policy.permits(@ground)
    and @is_true(grouped.account, request, policy)
    and @fits(grouped.account, request.requested)
    and @spares_other_groups(grouped.account)
    and (@ground != :strands_numbers or @keeps_main_number(grouped.account))
}

// Its ground is true of some numbers, and it names just those.
pub spec fn Correction.is_true(
  self,
  account: Account,
  request: CutRequest,
  policy: Policy,
) -> Bool {
  opaque

  not @numbers.is_empty() and every n: Int {
    @numbers.has(n) == is_at_fault(n, @ground, account, request, policy.name_tolerance)
  }
}

pub spec fn Correction.keeps_main_number(self, account: Account) -> Bool {
  @ground == :strands_numbers
    and account.main_number is some(main)
    and every n: Int { @numbers.has(n) == (n == main.value) }
}

// It holds just the requested numbers that can't be parted from those at fault. So it holds any
// that's at fault itself, or bound to one that's at fault or held.
pub spec fn Correction.fits(self, account: Account, requested: NumberSet) -> Bool {
  covers(requested, @holds)
    and (every n: Int {
      @holds.has(n) == (requested.has(n) and account.drags_along(@numbers, n))
    })
    and (every n: Int {
      if @numbers.has(n) and requested.has(n) { @holds.has(n) }
    })
    and (every a: Int {
      every b: Int {
        if account.binds(a, b) and requested.has(a) and (@numbers.has(b) or @holds.has(b)) {
          @holds.has(a)
        }
      }
    })
    and every other: NumberSet {
      if covers(other, @numbers) and account.is_kept_together_by(other) { covers(other, @holds) }
    }
}

// It holds nothing of a group that has none of the numbers at fault.
pub spec fn Correction.spares_other_groups(self, account: Account) -> Bool {
  opaque

  every other: NumberSet {
    if account.is_kept_together_by(other) and overlap(other, @holds) { overlap(other, @numbers) }
  }
}

pub fn Correction.new(
  ground: Ground,
  numbers: NumberSet,
  grouped: GroupedAccount,
  request: CutRequest,
) -> Correction {
  claim result.ground == ground,
    result.numbers == numbers,
    result.fits(grouped.account, request.requested),
    result.spares_other_groups(grouped.account)

  Correction { ground, numbers, holds: request.requested.intersection(grouped.widen(numbers)) }
}

pub fn held_by(corrections: [Correction]) -> NumberSet {
  claim every n: Int {
    result.has(n) == any correction in corrections { correction.holds.has(n) }
  }

  NumberSet.union_of(corrections.map(correction => correction.holds))
}
