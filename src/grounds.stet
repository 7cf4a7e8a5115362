// The grounds for refusal that can be tested against the records, and which of them count.
import ./name_rules { is_right_postcode }
import ./names { Tolerance }
import ./normalized { Normalized }

// Corrections come in this order. `advice` tells the customer what to do about their numbers.
pub table Ground    | advice: Str {
  not_on_account    | "Name the account that has these numbers, or leave them out"
  name_mismatch     | "Give the account holder's name"
  postcode_mismatch | "Give the account's postcode"
  account_closed    | "Have the carrier reopen the account"
  account_locked    | "Have the holder lift the transfer lock"
  unpaid_balance    | "Pay the overdue balance"
  under_contract    | "End the contract, or ask again after its last day"
  transfer_pending  | "Cancel the other transfer of these numbers, or leave them out"
  splits_group      | "Ask for these numbers too, or leave out those that must stay with them"
  strands_service   | "Release the stranded services, or leave these numbers out"
  strands_numbers   | "Name a new main number that stays, or move all of the account at once"
}

// What a ground is about, which decides what it holds and what an amendment does about it.
pub type Kind =
  // The account or its holder. It holds every requested number, until the customer puts it right.
  | whole_request
  // A fault in a number or its group. It holds that group, and an amendment leaves the group out.
  | own_fault
  // The numbers that would stay. It holds the main number, and an amendment names a new one.
  | main_number

// This is the only place where the code sorts the grounds. It has no `else`, so that a new ground
// has to be given a kind.
pub table Ground.kind(self) -> Kind {
  :name_mismatch or :postcode_mismatch or :under_contract => :whole_request
  :account_closed or :account_locked or :unpaid_balance   => :whole_request
  :not_on_account or :transfer_pending                    => :own_fault
  :splits_group or :strands_service                       => :own_fault
  :strands_numbers                                        => :main_number
}

// A reason may differ from a ground's name as a postcode may. An exact name names no other ground.
pub spec fn Ground.is_named_by(self, reason: Str) -> Bool {
  if Ground.from_name(reason) is some(exact) {
    exact == self
  } else {
    is_right_postcode(reason, @name)
  }
}

// The grounds' names, normalized once for all the reasons that they'll be compared with. It isn't a
// constant, since the prover can't tell how a constant was worked out.
pub type GroundNames { names: List<Normalized> }
  claim @names.size == Ground.all.size
  claim every ground: Ground { @names[Int(ground)].text == ground.name }

pub fn GroundNames.new() -> GroundNames {
  GroundNames { names: Ground.all.map(ground => Normalized(ground.name)) }
}

pub fn GroundNames.named_by(self, reason: Str) -> List<Ground> {
  claim every ground: Ground { result.has(ground) == ground.is_named_by(reason) }

  if Ground.from_name(reason) is some(exact) { return [exact] }

  given = Normalized(reason)
  Ground.all.filter(ground => given.matches(@names[Int(ground)]))
}

pub data Policy { permitted_grounds: List<Ground>, name_tolerance: Tolerance = Tolerance {} }

pub fn Policy.permits(self, ground: Ground) -> Bool {
  claim result == any listed in @permitted_grounds { listed == ground }

  @permitted_grounds.has(ground)
}

// Without these two grounds, nothing could stop a stranger's number or half a block from moving.
pub fn Policy.has_essential_grounds(self) -> Bool {
  claim result
    == (@permitted_grounds.has(:not_on_account) and @permitted_grounds.has(:splits_group))

  @permits(:not_on_account) and @permits(:splits_group)
}
