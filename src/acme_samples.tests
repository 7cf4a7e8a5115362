// A second business, for a test that needs what the dental practice in samples.tests lacks: short
// numbers, a hunt group that's tied to a block, or a service on two numbers.
import ./accounts { Account, Service }
import ./grounds { Ground, Policy }
import ./numbers { PhoneNumber, Range }
import ./registry { Records, Registry }
import ./requests { Request }
import ./samples { set, transfer_day }

// A business with a hundred numbers. Its hunt group ties +150 to the second block.
pub fn acme() -> Account {
  Account {
    carrier: "Oldtel",
    id: "A1",
    holder: "Acme Ltd",
    postcode: "N1 9GU",
    numbers: set("+100..+199"),
    main_number: PhoneNumber { value: 100 },
    blocks: [Range { first: 110, last: 119 }, Range { first: 120, last: 129 }],
    services: [
      Service { id: "hunt", link: :moves_together, numbers: set("+125 +150") },
      Service { id: "alarm", link: :stays_behind, numbers: set("+160 +161") },
    ],
  }
}

// A registry that permits every ground.
pub fn strict(account: Account) -> Registry {
  Registry(Records { policy: Policy { permitted_grounds: Ground.all }, accounts: [account] })
}

// A registry that permits as few grounds as it can.
pub fn lenient(account: Account) -> Registry {
  policy = Policy { permitted_grounds: [:not_on_account, :splits_group] }
  Registry(Records { policy, accounts: [account] })
}

// A request that has all of Acme's details right.
pub fn ask(numbers: Text) -> Request {
  Request {
    carrier: "Oldtel",
    account: "A1",
    name: "Acme Ltd",
    postcode: "N1 9GU",
    date: transfer_day,
    numbers: set(numbers),
  }
}
