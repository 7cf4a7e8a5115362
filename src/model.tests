// Compares whole rulings with a slow model, which looks at one number at a time and uses none of
// the library's logic.
import ./accounts { Account, Link, Service }
import ./grounds { Ground, Policy }
import ./number_set { NumberSet }
import ./numbers { PhoneNumber }
import ./registry { Records, Registry }
import ./requests { Request }
import ./objections { Objection, Review }
import ./rulings { Case, Ruling, judge }
import ./samples { SmallRange, SmallStart, ask, lists, small_numbers, small_set, transfer_day }

type Ranges = List<SmallRange> where it.size <= 3
type SomeRanges = List<SmallRange> where 1 <= it.size <= 4
data SmallService { link: Link, numbers: Ranges, is_released: Bool }
type SmallServices = List<SmallService> where it.size <= 3
type Grounds = List<Ground> where it.size <= 3

table Postcode | recorded: Str? {
  real         | "N1"
  absent       | none
  empty        | ""
  signs        | " -."
}

// How the carrier writes a ground's name.
type Capitals = lower | upper | first_only
data Style { capitals: Capitals, before: Sign, between: Sign, after: Sign }

table Sign   | typed: Str {
  nothing    | ""
  underscore | "_"
  space      | " "
  stop       | "."
  dash       | " – "
  line_break | "\n"
  invisible  | "\u{200b}"
}

fn Style.reason(self, ground: Ground) -> Text {
  name = ground.name.replace("_", @between.typed)
  cased = match @capitals {
    :lower => name
    :upper => name.upper_ascii()
    :first_only => name[..1].upper_ascii() + name[1..]
  }

  "{@before.typed}{cased}{@after.typed}"
}

// One account, one request for it and the policy. The account has every number that it mentions.
data World {
  loose: Ranges,
  blocks: Ranges,
  services: SmallServices,
  pending: Ranges,
  main: SmallStart?,
  postcode: Postcode,
  asked: SomeRanges,
  asks_for_all: Bool,
  new_main: SmallStart?,
  troubles: Grounds,  // those that are true, of the grounds that are about the whole account
  forbidden: Grounds,
  style: Style,
}

fn World.owned(self) -> List<SmallRange> {
  var ranges = @loose + @blocks + @pending + @services.flat_map(service => service.numbers)
  if @main is some(first) { ranges.push(SmallRange { first, length: 1 }) }
  ranges
}

fn World.requested(self) -> List<SmallRange> {
  if @asks_for_all { @asked + @owned() } else { @asked }
}

fn World.permitted(self) -> List<Ground> {
  Ground.all.filter(
    ground => ground is :not_on_account | :splits_group or not @forbidden.has(ground)
  )
}

// The real ruling, with the carrier objecting on every ground by its exact name, and then again in
// its own style.
fn World.ruling(self) -> Ruling {
  var services = List<Service>(), released_services = List<Text>()
  for at, service in @services {
    services.push(Service { id: "{at}", link: service.link, numbers: small_set(service.numbers) })
    if service.is_released { released_services.push("{at}") }
  }

  account = Account {
    carrier: "Oldtel",
    id: "A",
    holder: "Ann",
    postcode: @postcode.recorded,
    numbers: small_set(@owned()),
    main_number: @main.map(value => PhoneNumber { value }),
    blocks: @blocks.map(block => small_set([block]).ranges[0]),
    services,
    pending: small_set(@pending),
    is_closed: @troubles.has(:account_closed),
    is_locked: @troubles.has(:account_locked),
    is_in_arrears: @troubles.has(:unpaid_balance),
    contract_ends: transfer_day.plus_days(if @troubles.has(:under_contract) { 0 } else { -1 }),
  }

  request = Request {
    carrier: "Oldtel",
    account: "A",
    name: if @troubles.has(:name_mismatch) { "Bob" } else { "Ann" },
    postcode: if @troubles.has(:postcode_mismatch) { "N2" } else { "N1" },
    date: transfer_day,
    numbers: small_set(@requested()),
    released_services,
    new_main_number: @new_main.map(value => PhoneNumber { value }),
  }

  records = Records { policy: Policy { permitted_grounds: @permitted() }, accounts: [account] }
  judge(Registry(records), Case {
    id: "1",
    request,
    objections: Ground.all.map(ground => Objection { reason: ground.name })
      + Ground.all.map(ground => Objection { reason: @style.reason(ground) }),
  })
}

fn spell_out(ranges: [SmallRange]) -> List<Int> { small_numbers.filter(n => lists(ranges, n)) }

// A number that's listed twice appears twice.
fn members(set: NumberSet) -> List<Int> {
  set.ranges.flat_map(range => List.filled_by(range.last - range.first + 1, i => range.first + i))
}

fn World.with_companions(self, numbers: [Int]) -> List<Int> {
  var ties = @blocks.map(block => spell_out([block]))
  for service in @services {
    if service.link == :moves_together { ties.push(spell_out(service.numbers)) }
  }

  var found = copy numbers
  for _ in ties {
    for tie in ties {
      if tie.any(n => found.has(n)) {
        found = small_numbers.filter(n => found.has(n) or tie.has(n))
      }
    }
  }

  found
}

fn World.strands(self, service: SmallService) -> Bool {
  service.link == :stays_behind
    and not service.is_released
    and spell_out(@requested()).any(n => lists(service.numbers, n))
}

fn World.orphans(self, leaving: [Int]) -> List<Int> {
  main = @main else return []
  spell_out(@owned()).filter(n => leaving.has(main) and not @has_new_main(n) and not leaving.has(n))
}

fn World.has_new_main(self, number: Int) -> Bool {
  next = @new_main else return false
  leaves_sooner = lists(@pending, next) and not lists(@pending, number)
  lists(@owned(), next) and not lists(@requested(), next) and not leaves_sooner
}

// The requested numbers that pass every test but the one for the main number.
fn World.cleared(self) -> List<Int> {
  held =
    Ground.all.filter(ground => ground != :strands_numbers).flat_map(ground => @held_for(ground))
  spell_out(@requested()).filter(n => not held.has(n))
}

fn World.at_fault(self, ground: Ground) -> List<Int> {
  asked = spell_out(@requested())
  match ground {
    :not_on_account => asked.filter(n => not lists(@owned(), n))
    :transfer_pending => asked.filter(n => lists(@pending, n))
    :splits_group => @with_companions(asked).filter(n => not asked.has(n))
    :strands_service => asked.filter(n => @services.any(s => lists(s.numbers, n) and @strands(s)))
    :strands_numbers => asked.filter(n => @main == n and not @all_orphans().is_empty())
    :postcode_mismatch => asked.filter(_ => @troubles.has(ground) and @postcode == :real)
    else => asked.filter(_ => @troubles.has(ground))
  }
}

fn World.all_orphans(self) -> List<Int> {
  orphans = @orphans(spell_out(@requested())) + @orphans(@cleared())
  small_numbers.filter(n => orphans.has(n))
}

fn World.held_for(self, ground: Ground) -> List<Int> {
  if not @permitted().has(ground) { return [] }
  @with_companions(@at_fault(ground)).filter(n => lists(@requested(), n))
}

test "a whole ruling agrees with the model" (world: World) {
  Ruling { decision, reviews, .. } = world.ruling()
  asked = spell_out(world.requested())
  held = Ground.all.flat_map(ground => world.held_for(ground))
  expect members(decision.held) == asked.filter(n => held.has(n))
  expect members(decision.may_move) == asked.filter(n => not held.has(n))

  expect decision.corrections.map(correction => correction.ground)
    == world.permitted().filter(ground => not world.at_fault(ground).is_empty())
  for correction in decision.corrections {
    expect members(correction.numbers) == world.at_fault(correction.ground)
    expect members(correction.holds) == world.held_for(correction.ground)
  }

  expect members(decision.stranded.numbers) == world.all_orphans()
  for at, service in world.services {
    expect decision.stranded.services.has("{at}") == world.strands(service)
  }

  for at, ground in Ground.all {
    upheld = world.held_for(ground)
    expect reviews[at].is_permitted == world.permitted().has(ground)
    expect members(reviews[at].upheld) == upheld
    expect members(reviews[at].unsupported) == asked.filter(n => not upheld.has(n))
    expect reviews[Ground.all.size + at]
      == Review { ..reviews[at], reason: world.style.reason(ground) }
  }
}

// With so few carriers and ids, two accounts often have one or both in common.
type Label = x | y
data Customer { carrier: Label, id: Label, numbers: Ranges }
type Customers = List<Customer> where it.size <= 3

fn Customer.has_key(self, carrier: Label, id: Label) -> Bool { @carrier == carrier and @id == id }

fn Customer.account(self) -> Account {
  Account { carrier: @carrier.name, id: @id.name, holder: "Ann", numbers: small_set(@numbers) }
}

test "among several accounts, each holder can move their own numbers and no others" (
  customers: Customers,
) {
  is_consistent = small_numbers.all(n => customers.count(c => lists(c.numbers, n)) <= 1)
    and customers.all(c => customers.count(other => other.has_key(c.carrier, c.id)) == 1)
  policy = Policy { permitted_grounds: Ground.all }
  registry = Registry(Records { policy, accounts: customers.map(c => c.account()) }) catch _ {
    expect not is_consistent
    return
  }

  expect is_consistent
  for carrier in Label.all {
    for id in Label.all {
      request = Request { ..ask("+10..+39"), carrier: carrier.name, account: id.name, name: "Ann" }
      owned = customers.filter(c => c.has_key(carrier, id)).flat_map(c => c.numbers)
      expect members(judge(registry, Case { id: "1", request }).decision.may_move)
        == spell_out(owned)
    }
  }
}
