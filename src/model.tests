// A slow, plain version of the game, written from NOTES.md and the atlas. It has its own numbers
// and calls none of the game's rules, apart from the climate's, so that a slip in one shows up
// here.
import ./climate
import ./fixtures { balanced, build, flat, play, played, polar, ring_at }
import ./game { Game, Order }
import ./jobs { Plan }
import ./light { Sunlight }
import ./matter { Place, Shipment }
import ./moves { Action }
import ./session { Session }
import ./solar { Body, Orbit, Ring, Tilt }
import ./story
import ./warnings { Warning }
import ./works { Split }

const planet_distances = [39, 72, 152, 520, 950]
const mining_costs = [3, 6, 3, 12, 9]
const orbit_distances = [20, 30, 50, 80, 120]
const wear_percents = [60, 20, 5, 2, 1]

// By planet, and then by orbit.
const launch_costs = [
  [9, 5, 4, 7, 9],
  [17, 13, 9, 7, 9],
  [17, 13, 9, 6, 4],
  [41, 37, 33, 30, 28],
  [33, 29, 25, 22, 20],
]

const percent_of_sun = 3_828_000_000_000_000

fn times(amount: Int, part: Int, whole: Int) -> Int { Int(i128(amount) * i128(part) / i128(whole)) }
fn trip(from: Int, to: Int) -> Int { 1 + (max(from, to) - min(from, to)) / 200 }
fn distance(body: Body) -> Int { planet_distances[Int(body)] }
fn radius(ring: Ring) -> Int { orbit_distances[Int(ring.orbit)] }
fn full_mass(ring: Ring) -> Int { 620_000_000_000 * radius(ring) * radius(ring) }

fn after_wear(ring: Ring, mass: Int) -> Int {
  times(mass, 100 - wear_percents[Int(ring.orbit)], 100)
}

const all_rings: List<Ring> =
  Orbit.all.flat_map(orbit => Tilt.all.map(tilt => Ring { orbit, tilt }))

// A part of the sky, by its angle in degrees. The hub has none, since every band crosses it.
data Patch { angle: Int?, percent: Int }

const sky: List<Patch> = [Patch { angle: none, percent: 4 }] + List.filled_by(12, step => Patch {
  angle: step * 15,
  percent: if step % 2 == 0 { 14 } else { 2 },
})

fn Patch.is_in_band(self, tilt: Tilt) -> Bool {
  angle = @angle else return true
  (angle - 30 * Int(tilt)).abs() is 0 | 15 | 165
}

type World {
  decade: Int = 0,
  temperature: Int = 1500,
  held: Map<Place, Int>,
  shipments: List<Shipment> = [],
  split: Split = Split { mining: 35, copying: 25 },
  plans: List<Plan> = [],
}

fn World.new() -> World {
  petatons = [330_000, 4_870_000, 642_000, 60_000_000, 50_000_000]
  var world = World {
    held: Map.of(Body.all, body => (Place.rock(body), petatons[Int(body)] * 1_000_000_000)),
  }

  world.move(:rock(:mercury), :factories(:mercury), 1_000_000)
  world
}

fn World.at(self, place: Place) -> Int { @held.get(place) else 0 }

fn World.move(edit self, from: Place, to: Place, mass: Int) {
  @held.get_or_insert(from, 0) -= mass
  @held.get_or_insert(to, 0) += mass
}

fn World.ship(edit self, from: Place, to: Place, mass: Int, due: Int) {
  @held.get_or_insert(from, 0) -= mass
  if mass > 0 { @shipments.push(Shipment { from, to, mass, due }) }
}

// The light that's left in a patch at this distance from the sun.
fn World.beam(self, patch: Patch, reach: Int) -> Int {
  var light = patch.percent * percent_of_sun
  for ring in all_rings {
    if radius(ring) < reach and patch.is_in_band(ring.tilt) {
      light -= times(light, @at(:collectors(ring)), full_mass(ring))
    }
  }

  light
}

fn World.captured(self) -> Int { 100 * percent_of_sun - sky.sum(patch => @beam(patch, 1000)) }

fn World.daylight(self, reach: Int) -> Int {
  light = sky.filter(patch => patch.is_in_band(:flat)).sum(patch => @beam(patch, reach))
  times(light, 1_000_000, 22 * percent_of_sun)
}

fn World.factories_bound_for(self, body: Body) -> Int {
  place = Place.factories(body)
  @at(place) + @shipments.filter(each => each.to == place).sum(each => each.mass)
}

fn World.salvage(edit self, ring: Ring, mass: Int, departs: Int) {
  staffed = Body.all.filter(body => @factories_bound_for(body) > 0)
  with_rock = staffed.filter(body => @at(:rock(body)) > 0)
  choices = if with_rock.is_empty() { staffed } else { with_rock }
  yard = choices.sorted_by(body => -@factories_bound_for(body))[0]
  @ship(:collectors(ring), :ore(yard), mass, departs + trip(radius(ring), distance(yard)))
}

// Returns false if the order is refused.
fn World.obey(edit self, order: Order) -> Bool {
  match order {
    :split(split) => @split = split
    :build(plan) => {
      if not @plans.any(each => each.ring == plan.ring) { @plans.push(plan) }
      @plans = @plans.map(each => if each.ring == plan.ring { plan } else { each })
    }
    :stop(ring) => {
      if not @plans.any(plan => plan.ring == ring) { return false }
      @plans = @plans.filter(plan => plan.ring != ring)
    }
    :stop_all => @plans = []
    :scrap_ring(ring) => {
      if @at(:collectors(ring)) == 0 { return false }
      @salvage(ring, @at(:collectors(ring)), @decade)
      @plans = @plans.filter(plan => plan.ring != ring)
    }
    :scrap_factories(body, percent) => {
      mass = times(@at(:factories(body)), percent, 100)
      if mass == 0 or mass == Body.all.sum(each => @factories_bound_for(each)) { return false }
      @move(:factories(body), :ore(body), mass)
    }
    :send(from, to, percent) => {
      mass = times(@at(:factories(from)), percent, 100)
      if mass == 0 or from == to { return false }
      @ship(:factories(from), :factories(to), mass, @decade + trip(distance(from), distance(to)))
    }
  }

  true
}

fn World.advance(edit self) {
  supply = @captured() + 1_000_000_000
  daylights = Body.all.map(body => @daylight(distance(body)))
  @temperature = climate.after_decade(@temperature, @daylight(100))

  for ring in all_rings {
    worn = @at(:collectors(ring)) - after_wear(ring, @at(:collectors(ring)))
    if worn == 0 { continue }
    @salvage(ring, worn / 2, @decade + 1)
    @move(:collectors(ring), :dust, worn - worn / 2)
  }

  working = Body.all.map(body => {
    has_work = @at(:rock(body)) > 0 or @at(:ore(body)) > 0
    if has_work {
      times(@at(:factories(body)), daylights[Int(body)], 1_000_000)
    } else {
      0
    }
  })

  var power_left = Int(min(i128(supply), i128(working.sum()) * 1000))
  for index, body in Body.all {
    if working[index] == 0 { continue }
    power = times(power_left, working[index], working[index..].sum())
    power_left -= power
    @work(body, power)
  }

  @decade += 1
  for shipment in @shipments {
    if shipment.due == @decade { @held.get_or_insert(shipment.to, 0) += shipment.mass }
  }

  @shipments = @shipments.filter(shipment => shipment.due != @decade)
}

fn World.work(edit self, body: Body, power: Int) {
  mined = times(power, @split.mining, 100) / mining_costs[Int(body)]
  @move(:rock(body), :ore(body), min(mined, @at(:rock(body))))
  copied = times(power, @split.copying, 100) / 120
  @move(:ore(body), :factories(body), min(copied, @at(:ore(body))))

  var energy = times(power, 100 - @split.mining - @split.copying, 100)
  for plan in copy @plans {
    cost = launch_costs[Int(body)][Int(plan.ring.orbit)]
    due = @decade + 1 + trip(distance(body), radius(plan.ring))
    wanted = @room(plan, due)
    mass = min(wanted, min(@at(:ore(body)), energy / cost))
    @ship(:ore(body), :collectors(plan.ring), mass, due)
    energy -= mass * cost
    if mass < wanted { return }
  }
}

// Searches for the largest launch that never takes the ring past its plan, once it has landed.
fn World.room(self, plan: Plan, due: Int) -> Int {
  target = times(full_mass(plan.ring), plan.percent, 100)
  inbound = @shipments.filter(each => each.to == :collectors(plan.ring))
  last_due = max(due, inbound.map(each => each.due).max() else due)
  var fits = 0, too_much = target + 1
  while too_much - fits > 1 {
    tried = (fits + too_much) / 2
    var mass = @at(:collectors(plan.ring)), peak = 0
    for decade in @decade + 1..=last_due {
      mass += inbound.sum(each => if each.due == decade { each.mass } else { 0 })
      if decade == due { mass += tried }
      if decade >= due { peak = max(peak, mass) }
      mass = after_wear(plan.ring, mass)
    }

    if peak <= target { fits = tried } else { too_much = tried }
  }

  fits
}

const places: List<Place> = Body.all.flat_map(body => [
  Place.rock(body),
  :ore(body),
  :factories(body),
])
  + all_rings.map(ring => Place.collectors(ring))
  + [Place.dust]

// The real game and the plain one, played side by side.
type Pair { game: Game = Game.new(), world: World = World.new() }

fn Pair.check(self) {
  for place in places {
    expect (place, Int(@game.matter.at(place))) == (place, @world.at(place))
  }

  expect @game.matter.shipments == @world.shipments
  expect @game.plans == @world.plans and @game.split == @world.split
  expect @game.decade == @world.decade and @game.temperature == @world.temperature
}

fn Pair.obey(edit self, order: Order) {
  var was_obeyed = true
  @game.obey(order) catch _ { was_obeyed = false }
  expect was_obeyed == @world.obey(order)
  @check()
}

// It plays on past a win or a freeze, which only adds to the states that are tried.
fn Pair.wait(edit self, decades: Int) {
  for _ in 0..min(decades, game.last_decade - @game.decade) {
    _ = @game.advance()
    @world.advance()
    @check()
  }
}

// Factories on every planet, and a ring in every orbit, so that random orders have work to do.
fn busy_pair(decades: Int) -> Pair {
  var pair = Pair {}
  pair.obey(:split(Split { mining: 28, copying: 28 }))
  pair.obey(build(polar, 20))
  for body in Body.all[1..] { pair.obey(:send(:mercury, body, 15)) }
  for orbit in Orbit.all { pair.obey(build(ring_at(orbit, :by_30), 5)) }
  pair.wait(decades)
  pair
}

type Turns = List<(Order, u8)> where it.size <= 10

test "the game agrees with a plain version, whatever the orders" (start: u8, turns: Turns) {
  var pair = busy_pair(Int(start % 5) * 7)
  for (order, wait) in turns {
    pair.obey(order)
    pair.wait(Int(wait % 3))
  }

  pair.wait(7)
}

test "the game agrees with a plain version, when any ring is scrapped and built again" {
  orbit = each(Orbit.all)
  var pair = busy_pair(28)
  ring = Ring { orbit, tilt: :by_30 }
  expect pair.world.at(:collectors(ring)) > 0
  pair.obey(:scrap_ring(ring))
  pair.obey(build(ring))
  pair.obey(:scrap_factories(Body.all[Int(orbit)], 40))
  pair.wait(22)
}

// The plain version, taking over from wherever the real game has got to.
fn World.of(game: Game) -> World {
  World {
    decade: game.decade,
    temperature: game.temperature,
    held: Map.of(places, place => (place, Int(game.matter.at(place)))),
    shipments: game.matter.shipments,
    split: game.split,
    plans: game.plans,
  }
}

// The decade in which home is first frozen, and the rings whose shade did it.
data Freeze { decade: Int, collectors: [solar.Mass; solar.ring_count] }

// Plays a decade, and says whether it froze home.
fn World.freeze_in_a_decade(edit self) -> Freeze? {
  var collectors: [solar.Mass; solar.ring_count] = [0; solar.ring_count]
  for index, ring in all_rings { collectors[index] = @at(:collectors(ring)) }
  @advance()
  if @temperature < 0 { Freeze { decade: @decade, collectors } } else { none }
}

// Play simply goes on with no more launches. This looks further ahead than the game does, to show
// that twenty decades are enough.
fn World.freeze_in_aftermath(take self) -> Freeze? {
  @plans = []
  for _ in 0..25 {
    if @freeze_in_a_decade() is some(freeze) { return freeze }
  }

  none
}

fn World.is_won(self) -> Bool {
  @captured() >= 90 * percent_of_sun
    and @temperature >= 0
    and climate.settles_at(@daylight(100)) >= 0
    and @freeze_in_aftermath() is none
}

// The quick game, two decades before it's won. Its launches take from three to five to land.
fn nearly_won() -> Game {
  var game = played([:split(balanced), build(polar)], 10)
  play(edit game, [:send(:mercury, :venus, 30)], 2)
  play(edit game, [:send(:mercury, :venus, 100)], 0)
  play(edit game, [build(ring_at(:au_0_3, :by_60)), build(ring_at(:au_0_3, :by_120))], 3)
  play(edit game, [:send(:venus, :jupiter, 30), :send(:venus, :saturn, 30)], 2)
  play(edit game, [:split(Split { mining: 26, copying: 9 })], 2)
  play(edit game, [Tilt.by_30, :by_150, :flat].map(tilt => build(ring_at(:au_1_2, tilt))), 11)
  game
}

test "a game is won just when the goal is met and what's been launched won't freeze home" (
  late_plan: Plan,
  order: Order,
) {
  var game = nearly_won()
  game.obey(:build(late_plan))
  _ = game.advance()
  game.obey(order) catch _ {}
  for _ in 0..5 {
    _ = game.advance()
    expect (game.ending() == :won) == World.of(game).is_won()
  }
}

fn World.freeze_if_left_to_run(take self) -> Freeze? {
  while @decade < 50 and not @is_won() {
    if @freeze_in_a_decade() is some(freeze) { return freeze }
  }

  @freeze_in_aftermath()
}

// The freeze that an action has to be warned of.
fn World.freeze_to_warn_of(self, action: Action) -> Freeze? {
  var after = copy self
  :order(order) = action else return after.freeze_in_a_decade() else after.freeze_in_aftermath()
  _ = after.obey(order)
  @freeze_brought_on_by(after)
}

// The freeze that's coming in the other world, unless this one has it as soon.
fn World.freeze_brought_on_by(self, after: World) -> Freeze? {
  freeze = try after.freeze_if_left_to_run()
  is_no_nearer = @freeze_if_left_to_run() is some(earlier) and earlier.decade <= freeze.decade
  if is_no_nearer { none } else { freeze }
}

// Stops all launches, and scraps every ring at this turn and at each one that's left.
fn World.is_saved_by_scrapping(take self) -> Bool {
  @plans = []
  while @decade < 50 {
    for ring in all_rings { _ = @obey(:scrap_ring(ring)) }
    if @freeze_in_a_decade() is not none { return false }
  }

  @freeze_in_aftermath() is none
}

fn World.is_saved_by(take self, orders: [Order]) -> Bool {
  for order in orders { _ = @obey(order) }
  @freeze_if_left_to_run() is none
}

// The last plan in line whose stop is enough, or else all of them.
fn World.what_to_stop(self) -> Text {
  plan = @plans.last_where(plan => @is_saved_by([:stop(plan.ring)])) else return "all"
  "{radius(plan.ring) / 100}.{radius(plan.ring) % 100 / 10} {30 * Int(plan.ring.tilt)}"
}

fn World.check_advice(self, warning: Str) {
  can_be_saved = @is_saved_by_scrapping()
  expect warning.contains("\nTo save home, ") == can_be_saved
  expect warning.contains("\nIt's too late to save home.") == not can_be_saved
  can_be_stopped = @freeze_in_aftermath() is none
  expect warning.contains("\nTo save home, `stop {@what_to_stop()}`. ") == can_be_stopped
  needs_scrapping = can_be_saved and not can_be_stopped
  is_once_enough = @is_saved_by([Order.stop_all] + all_rings.map(ring => Order.scrap_ring(ring)))
  expect warning.contains("`stop all` and `scrap`") == (needs_scrapping and is_once_enough)
  expect warning.contains(" now and every decade,") == (needs_scrapping and not is_once_enough)
}

// The warning names this freeze's year, and the ring that's most to blame for it.
fn checked_text(warning: Warning, freeze: Freeze) -> Text {
  (sunlight, blamed) = (Sunlight.through(freeze.collectors), warning.blamed)
  text = story.warning_text(warning)
  expect text.contains(" in {2100 + 10 * freeze.decade}")
  expect all_rings.all(ring => sunlight.shade_on_home(ring) <= sunlight.shade_on_home(blamed))
  text
}

// Takes the action, after checking any warning against the plain version.
fn Session.insist(edit self, action: Action) {
  expected = World.of(@game).freeze_to_warn_of(action)
  outcome = @attempt(action) catch _ { return }
  expect @awaits_answer() == (expected is not none)
  if outcome is :warned(warning) and expected is some(freeze) {
    text = checked_text(warning, freeze)
    if action == :next_decade { World.of(@game).check_advice(text) }
    _ = @confirm()
  }
}

// A game with a few decades left, and enough factories on one planet to fill a close ring in each.
fn late_session(body: Body, decades_left: Int) -> Session {
  var session = Session.new()
  for decade in 0..50 - decades_left {
    orders: List<Order> = match decade {
      0 => [build(polar, 10)]
      10 => [:send(:mercury, body, 100)]
      17 => [:split(Split { mining: 15, copying: 5 })]
      else => []
    }

    for order in orders { _ = session.attempt(:order(order)) }
    _ = session.attempt(:next_decade)
  }

  session
}

// Overrules every warning, and checks what the ending says of home.
fn Session.play_out(edit self) {
  while @game.ending() is none { @insist(:next_decade) }
  ending = @game.ending() else never
  if ending == :frozen { return }
  text = story.epilogue(ending, @game)
  match World.of(@game).freeze_in_aftermath() {
    some(freeze) => expect text.contains("\nHome freezes in {2100 + 10 * freeze.decade}, ")
    none => expect text.contains("Home is still alive")
  }
}

test "late in a game, each warning and the ending agree with what becomes of home" {
  (body, decades_left) = each((Body.venus, 1), (:venus, 2), (:venus, 3), (:saturn, 1), (:saturn, 6))
  var session = late_session(body, decades_left)
  session.insist(:order(build(ring_at(each(Orbit.all[..3]), :flat), each(20, 25, 100))))
  session.play_out()
}

type LateOrders = List<Order> where it.size <= 2

test "late warnings and the ending come true when other orders follow a dangerous one" (
  orbit: Orbit,
  orders: LateOrders,
) {
  var session = late_session(:venus, 2)
  session.insist(:order(build(ring_at(orbit, :flat))))
  for order in orders {
    session.insist(:order(order))
    session.insist(:next_decade)
  }

  session.play_out()
}

test "late warnings and the ending come true when either of two rings may be the one to stop" {
  var session = late_session(:venus, 4)
  session.insist(:order(build(flat, each(10, 100))))
  session.insist(:order(build(ring_at(:au_0_2, :by_150), each(10, 40, 100))))
  session.insist(:order(build(ring_at(:au_1_2, :flat), 1)))
  session.play_out()
}

test "going back is warned of just when the plain version has a new or nearer freeze there" {
  var session = late_session(:venus, 3), past = List<Session>()
  actions: List<Action> = [
    :order(build(flat)),
    :order(build(flat, 25)),
    :order(:stop_all),
    :next_decade,
    :order(build(ring_at(:au_0_2, :flat))),
    :next_decade,
    :next_decade,
  ]
  for action in actions[..each(1..actions.size + 1)] {
    past.push(session)
    session.insist(action)
  }

  for earlier in past {
    var returned = copy session
    outcome = returned.go_back(earlier.moves.size)
    expected = World.of(session.game).freeze_brought_on_by(World.of(earlier.game))
    expect returned.awaits_answer() == (expected is not none)
    if outcome is :warned(warning) and expected is some(freeze) {
      _ = checked_text(warning, freeze)
      expect returned.game == session.game
      _ = returned.confirm()
    }

    expect returned.game == earlier.game
  }
}
