// Compares whole rulings and amendments with a slow model, which looks at one number at a time and
// uses none of the library's logic.
import json
import time
import ./accounts { Account, Link, Service }
import ./acme_samples { ask }
import ./amendments { Amendment, LeftOut, amend }
import ./decisions { decide }
import ./grounds { Ground, Policy }
import ./number_set { NumberSet }
import ./numbers { PhoneNumber, Range }
import ./registry { Records, Registry }
import ./requests { Request }
import ./objections { Objection, Review }
import ./rulings { Case, Ruling, judge }
import ./samples { SmallRange, SmallStart, lists, small_numbers, small_set, transfer_day }

type Ranges = List<SmallRange> where it.size <= 3
type SomeRanges = List<SmallRange> where 1 <= it.size <= 4
data SmallService { link: Link, numbers: Ranges, is_released: Bool }
type SmallServices = List<SmallService> where it.size <= 3
type Grounds = List<Ground> where it.size <= 3

table Postcode | recorded: Str? {
  real         | "N1"
  absent       | none
  empty        | ""
  signs        | " -."
}

// How the carrier writes a ground's name.
type Capitals = lower | upper | first_only
data Style { capitals: Capitals, before: Sign, between: Sign, after: Sign }

table Sign   | typed: Str {
  nothing    | ""
  underscore | "_"
  space      | " "
  stop       | "."
  dash       | " – "
  line_break | "\n"
  invisible  | "\u{200b}"
}

fn Style.reason(self, ground: Ground) -> Text {
  name = ground.name.replace("_", @between.typed)
  cased = match @capitals {
    :lower => name
    :upper => name.upper_ascii()
    :first_only => name[..1].upper_ascii() + name[1..]
  }

  "{@before.typed}{cased}{@after.typed}"
}

// One account, one request for it and the policy. The account has every number that it mentions.
data World {
  loose: Ranges,
  blocks: Ranges,
  services: SmallServices,
  pending: Ranges,
  main: SmallStart?,
  postcode: Postcode,
  asked: SomeRanges,
  asks_for_all: Bool,
  except: Ranges,
  new_main: SmallStart?,
  troubles: Grounds,  // those that are true, of the grounds that are about the whole account
  contract_never_ends: Bool,  // if `under_contract` is among those
  forbidden: Grounds,
  style: Style,
}

fn World.owned(self) -> List<SmallRange> {
  var ranges = @loose + @blocks + @pending + @services.flat_map(service => service.numbers)
  if @main is some(first) { ranges.push(SmallRange { first, length: 1 }) }
  ranges
}

fn World.listed(self) -> List<SmallRange> {
  if @asks_for_all { @asked + @owned() } else { @asked }
}

fn World.requested(self) -> List<Int> { spell_out(@listed()).filter(n => not lists(@except, n)) }

// The world with no `except`, and as it is, unless its request would be refused.
fn World.variants(self) -> List<World> {
  plain = World { ..self, except: [] }
  if @except.is_empty() or @requested().is_empty() { [plain] } else { [plain, self] }
}

fn World.permitted(self) -> List<Ground> {
  Ground.all.filter(
    ground => ground is :not_on_account | :splits_group or not @forbidden.has(ground)
  )
}

fn World.contract_ends(self) -> time.Date? {
  if not @troubles.has(:under_contract) { return transfer_day.plus_days(-1) }
  if @contract_never_ends { time.Date.of(9999, 12, 31) } else { transfer_day }
}

fn World.service_ids(self, is_wanted: fn(SmallService) -> Bool) -> List<Text> {
  var ids = List<Text>()
  for at, service in @services {
    if is_wanted(service) { ids.push("{at}") }
  }

  ids
}

fn World.registry(self) -> Registry {
  var services = List<Service>()
  for at, service in @services {
    services.push(Service { id: "{at}", link: service.link, numbers: small_set(service.numbers) })
  }

  account = Account {
    carrier: "Oldtel",
    id: "A",
    holder: "Ann",
    postcode: @postcode.recorded,
    numbers: small_set(@owned()),
    main_number: @main.map(value => PhoneNumber { value }),
    blocks: @blocks.map(block => small_set([block]).ranges[0]),
    services,
    pending: small_set(@pending),
    is_closed: @troubles.has(:account_closed),
    is_locked: @troubles.has(:account_locked),
    is_in_arrears: @troubles.has(:unpaid_balance),
    contract_ends: @contract_ends(),
  }

  Registry(Records { policy: Policy { permitted_grounds: @permitted() }, accounts: [account] })
}

fn World.request(self) -> Request {
  Request {
    carrier: "Oldtel",
    account: "A",
    name: if @troubles.has(:name_mismatch) { "Bob" } else { "Ann" },
    postcode: if @troubles.has(:postcode_mismatch) { "N2" } else { "N1" },
    date: transfer_day,
    numbers: small_set(@listed()),
    except: small_set(@except),
    released_services: @service_ids(service => service.is_released),
    new_main_number: @new_main.map(value => PhoneNumber { value }),
  }
}

// The real ruling, with the carrier objecting on every ground by its exact name, and then again in
// its own style.
fn World.ruling(self) -> Ruling {
  judge(@registry(), Case {
    id: "1",
    request: @request(),
    objections: Ground.all.map(ground => Objection { reason: ground.name })
      + Ground.all.map(ground => Objection { reason: @style.reason(ground) }),
  })
}

fn spell_out(ranges: [SmallRange]) -> List<Int> { small_numbers.filter(n => lists(ranges, n)) }

// A number that's listed twice appears twice.
fn members(set: NumberSet) -> List<Int> {
  set.ranges.flat_map(range => List.filled_by(range.last - range.first + 1, i => range.first + i))
}

fn World.with_companions(self, numbers: [Int]) -> List<Int> {
  var ties = @blocks.map(block => spell_out([block]))
  for service in @services {
    if service.link == :moves_together { ties.push(spell_out(service.numbers)) }
  }

  var found = copy numbers
  for _ in ties {
    for tie in ties {
      if tie.any(n => found.has(n)) {
        found = small_numbers.filter(n => found.has(n) or tie.has(n))
      }
    }
  }

  found
}

fn World.strands(self, service: SmallService) -> Bool {
  service.link == :stays_behind
    and not service.is_released
    and @requested().any(n => lists(service.numbers, n))
}

fn World.orphans(self, leaving: [Int]) -> List<Int> {
  main = @main else return []
  spell_out(@owned()).filter(n => leaving.has(main) and not @has_new_main(n) and not leaving.has(n))
}

fn World.counts_as_pending(self, number: Int) -> Bool {
  @with_companions([number]).any(n => lists(@pending, n))
}

fn World.has_new_main(self, number: Int) -> Bool {
  next = @new_main else return false
  leaves_sooner = @counts_as_pending(next) and not @counts_as_pending(number)
  lists(@owned(), next) and not @requested().has(next) and not leaves_sooner
}

// The requested numbers that aren't held for a fault in themselves or their group.
fn World.cleared(self) -> List<Int> {
  grounds: List<Ground> = [:not_on_account, :transfer_pending, :splits_group, :strands_service]
  held = grounds.flat_map(ground => @held_for(ground))
  @requested().filter(n => not held.has(n))
}

fn World.at_fault(self, ground: Ground) -> List<Int> {
  asked = @requested()
  match ground {
    :not_on_account => asked.filter(n => not lists(@owned(), n))
    :transfer_pending => asked.filter(n => lists(@pending, n))
    :splits_group => @with_companions(asked).filter(n => not asked.has(n))
    :strands_service => asked.filter(n => @services.any(s => lists(s.numbers, n) and @strands(s)))
    :strands_numbers => asked.filter(n => @main == n and not @all_orphans().is_empty())
    :postcode_mismatch => asked.filter(_ => @troubles.has(ground) and @postcode == :real)
    else => asked.filter(_ => @troubles.has(ground))
  }
}

fn World.all_orphans(self) -> List<Int> {
  orphans = @orphans(@requested()) + @orphans(@cleared())
  small_numbers.filter(n => orphans.has(n))
}

fn World.held_for(self, ground: Ground) -> List<Int> {
  if not @permitted().has(ground) { return [] }
  @with_companions(@at_fault(ground)).filter(n => @requested().has(n))
}

test "a whole ruling agrees with the model" (drawn: World) {
  world = each(drawn.variants())
  Ruling { decision, reviews, .. } = world.ruling()
  asked = world.requested()
  held = Ground.all.flat_map(ground => world.held_for(ground))
  expect members(decision.held) == asked.filter(n => held.has(n))
  expect members(decision.may_move) == asked.filter(n => not held.has(n))

  expect decision.corrections.map(correction => correction.ground)
    == world.permitted().filter(ground => not world.at_fault(ground).is_empty())
  for correction in decision.corrections {
    expect members(correction.numbers) == world.at_fault(correction.ground)
    expect members(correction.holds) == world.held_for(correction.ground)
  }

  expect members(decision.stranded.numbers) == world.all_orphans()
  for at, service in world.services {
    expect decision.stranded.services.has("{at}") == world.strands(service)
  }

  for at, ground in Ground.all {
    upheld = world.held_for(ground)
    expect reviews[at].is_permitted == world.permitted().has(ground)
    expect members(reviews[at].upheld) == upheld
    expect members(reviews[at].unsupported) == asked.filter(n => not upheld.has(n))
    expect reviews[Ground.all.size + at]
      == Review { ..reviews[at], reason: world.style.reason(ground) }
  }
}

fn set_of(numbers: [Int]) -> NumberSet {
  NumberSet.of(numbers.map(n => Range { first: n, last: n }))
}

test "a ruling is the one for the ranges cut by hand" (drawn: World) {
  world = each(drawn.variants())
  request = Request { ..world.request(), numbers: set_of(world.requested()), except: set_of([]) }
  objections = Ground.all.map(ground => Objection { reason: ground.name })
  expect judge(world.registry(), Case { id: "1", request: world.request(), objections })
    == judge(world.registry(), Case { id: "1", request, objections })
}

test "a ground that holds a whole request changes no other correction, and nothing stranded" (
  drawn: World,
) {
  world = each(drawn.variants())
  ground = each(
    Ground.name_mismatch, Ground.postcode_mismatch, Ground.account_closed, Ground.account_locked,
    Ground.unpaid_balance, Ground.under_contract,
  )

  sound = World { ..world, troubles: [] }
  troubled = World { ..world, troubles: [ground] }
  expected = decide(sound.registry(), sound.request())
  decision = decide(troubled.registry(), troubled.request())
  expect decision.corrections.filter(other => other.ground != ground) == expected.corrections
  expect decision.stranded == expected.stranded
}

test "a request is refused just when it excepts all of its numbers" (
  asked: SomeRanges,
  except: Ranges,
) {
  for excepted in [except, except + asked[1..], except + asked] {
    written = `{"carrier":"C","account":"A","name":"Ann","date":"2027-02-01","numbers":`
      + json.encode(small_set(asked))
      + `,"except":`
      + json.encode(small_set(excepted))
      + "}"
    expect (json.try_decode<Request>(written) is none)
      == spell_out(asked).all(n => lists(excepted, n))
  }
}

fn SmallService.stops_without(self, numbers: [Int]) -> Bool {
  @link == :stays_behind and not @is_released and numbers.any(n => lists(@numbers, n))
}

fn World.is_in_excepted_group(self, number: Int) -> Bool {
  @with_companions([number]).any(n => lists(@except, n))
}

// Whether an amendment leaves out the group that `number` is in, for this ground.
fn World.leaves_out(self, number: Int, ground: Ground) -> Bool {
  group = @with_companions([number])
  @permitted().has(ground) and match ground {
    :not_on_account => group.any(n => not lists(@owned(), n))
    :transfer_pending => group.any(n => lists(@pending, n))
    :splits_group => @is_in_excepted_group(number)
    :strands_service =>
      not @is_in_excepted_group(number) and @services.any(service => service.stops_without(group))
    else => false
  }
}

fn World.still_needs(self, ground: Ground) -> Bool {
  match ground {
    :name_mismatch | :account_closed | :account_locked | :unpaid_balance => @troubles.has(ground)
    :postcode_mismatch => @troubles.has(ground) and @postcode == :real
    :under_contract => @troubles.has(ground) and @contract_never_ends
    else => false
  }
}

fn World.amended_request(self, remaining: [Int]) -> Request {
  var request = Request { ..@request(), numbers: set_of(remaining) }

  staying = spell_out(@owned()).filter(n => not remaining.has(n))
  lasting = staying.filter(n => not @counts_as_pending(n))
  candidates = if lasting.is_empty() { staying } else { lasting }
  if @main is some(main) and remaining.has(main) and candidates.first() is some(lowest) {
    if not candidates.any(n => @new_main == n) {
      request.new_main_number = PhoneNumber { value: lowest }
    }
  }

  is_under_contract = @permitted().has(:under_contract) and @troubles.has(:under_contract)
  if is_under_contract and not @contract_never_ends {
    request.date = time.Date { year: 2027, month: 2, day: 2 }
  }

  request
}

fn World.amendment(self) -> Amendment {
  asked = @requested()
  completed = @with_companions(asked)
  wanted = completed.filter(n => not @is_in_excepted_group(n))
  remaining = completed.filter(n => not Ground.all.any(ground => @leaves_out(n, ground)))
  Amendment {
    request: if remaining.is_empty() { none } else { @amended_request(remaining) },
    added: set_of(remaining.filter(n => not asked.has(n))),
    left_out: Ground.all
      .map(ground => LeftOut { ground, numbers: set_of(asked.filter(n => @leaves_out(n, ground))) })
      .filter(entry => not entry.numbers.is_empty()),
    to_release: @service_ids(
      service => @permitted().has(:strands_service) and service.stops_without(wanted)
    ),
    would_strand: @service_ids(service => service.stops_without(remaining)),
    still_needed: @permitted().filter(ground => @still_needs(ground)),
  }
}

test "a whole amendment agrees with the model" (drawn: World) {
  world = each(drawn.variants())
  expect amend(world.registry(), world.request()) == world.amendment()
}

test "an amended request goes through, and loses no number unannounced" (drawn: World) {
  world = each(drawn.variants())
  registry = world.registry()
  written = world.request()
  amendment = amend(registry, written)
  kept = members(amendment.request?.numbers else NumberSet.empty())
  expect members(decide(registry, written).may_move).all(n => kept.has(n))
  expect not kept.any(n => lists(world.except, n))
  for n in world.requested() {
    expect kept.has(n) != amendment.left_out.any(entry => entry.numbers.has(n))
  }

  amended = amendment.request else return
  decision = decide(registry, json.decode_strict<Request>(json.encode(amended)))
  expect decision.corrections.map(correction => correction.ground) == amendment.still_needed
  expect decision.stranded.services == amendment.would_strand
  expect decision.stranded.numbers.is_empty()
  if amendment.still_needed.is_empty() { expect members(decision.may_move) == kept }
}

test "releasing what an amendment lists frees its numbers, and none is listed in vain" (
  drawn: World,
) {
  // Other grounds could still keep a released service's numbers out, so none is true here.
  world = each(World { ..drawn, pending: [] }.variants())
  written = world.request()
  amendment = amend(world.registry(), written)
  released_services = written.released_services + amendment.to_release
  followed = amend(world.registry(), Request { ..written, released_services })
  kept = members(followed.request?.numbers else NumberSet.empty())
  for entry in amendment.left_out {
    if entry.ground == :strands_service { expect members(entry.numbers).all(n => kept.has(n)) }
  }

  for at, service in world.services {
    if amendment.to_release.has("{at}") { expect kept.any(n => lists(service.numbers, n)) }
  }
}

// Carries out this transfer and the pending ones, and lists what's then left with no main number.
fn World.left_without_main(self, moving: [Int], new_main: PhoneNumber?) -> List<Int> {
  if not moving.any(n => @main == n) { return [] }
  gone = moving + @with_companions(spell_out(@pending))
  left = spell_out(@owned()).filter(n => not gone.has(n))
  if left.any(n => new_main?.value == n) { [] } else { left }
}

test "once every transfer is done, no number has lost its main number unannounced" (drawn: World) {
  world = each(drawn.variants())
  written = world.request()
  decision = decide(world.registry(), written)
  expect world.left_without_main(members(decision.may_move), written.new_main_number)
    .all(n => decision.stranded.numbers.has(n))

  amended = amend(world.registry(), written).request else return
  expect world.left_without_main(members(amended.numbers), amended.new_main_number).is_empty()
}

// With so few carriers and ids, two accounts often have one or both in common.
type Label = x | y
data Customer { carrier: Label, id: Label, numbers: Ranges }
type Customers = List<Customer> where it.size <= 3

fn Customer.has_key(self, carrier: Label, id: Label) -> Bool { @carrier == carrier and @id == id }

fn Customer.account(self) -> Account {
  Account { carrier: @carrier.name, id: @id.name, holder: "Ann", numbers: small_set(@numbers) }
}

test "among several accounts, each holder can move their own numbers and no others" (
  customers: Customers,
) {
  is_consistent = small_numbers.all(n => customers.count(c => lists(c.numbers, n)) <= 1)
    and customers.all(c => customers.count(other => other.has_key(c.carrier, c.id)) == 1)
  policy = Policy { permitted_grounds: Ground.all }
  registry = Registry(Records { policy, accounts: customers.map(c => c.account()) }) catch _ {
    expect not is_consistent
    return
  }

  expect is_consistent
  for carrier in Label.all {
    for id in Label.all {
      request = Request { ..ask("+10..+39"), carrier: carrier.name, account: id.name, name: "Ann" }
      owned = customers.filter(c => c.has_key(carrier, id)).flat_map(c => c.numbers)
      expect members(judge(registry, Case { id: "1", request }).decision.may_move)
        == spell_out(owned)
    }
  }
}
