// The three jobs that a planet's factories do. Each takes a budget of energy, and does as much as
// that and its materials allow. Costs are in gigawatt-decades per megaton.
import ./matter { Matter, Place, Shipment }
import ./solar { Body, Mass, Orbit, Percent, Ring }
import ./transport

// A standing order to fill a ring this far, and to keep it there.
pub data Plan { ring: Ring, percent: Percent }

pub fn Plan.target(self) -> Mass { solar.portion(@ring.capacity(), @percent, 100) }

// What a job made, and the energy that it spent on that.
pub data Output { mass: Int = 0, energy: Int = 0 }

type Cost = Int where 1 <= it <= 1000

pub const copy_cost = 120

pub table mining_cost(body: Body) -> Cost {
  :mercury or :mars => 3
  :venus            => 6
  :jupiter          => 12
  :saturn           => 9
}

table lift_cost(body: Body) -> Cost {
  :mercury or :mars => 3
  :venus            => 7
  :jupiter          => 24
  :saturn           => 14
}

// In km/s, at a distance in hundredths of an AU.
fn orbital_speed(distance: solar.Distance) -> Int { (88_700 / distance).isqrt() }

// A launch has to climb off the planet, and then match the orbit's speed.
pub fn launch_cost(body: Body, orbit: Orbit) -> Cost {
  claim result >= lift_cost(body)

  lift_cost(body) + (orbital_speed(body.distance) - orbital_speed(orbit.distance)).abs() / 3
}

// The energy that it took to launch a shipment. Salvage and factories travel free.
spec fn launch_energy(shipment: Shipment) -> Int {
  match (shipment.from, shipment.to) {
    (:ore(body), :collectors(ring)) => shipment.mass * launch_cost(body, ring.orbit)
    else => 0
  }
}

// The energy that it took to get from one state of things to another, judged only by the matter.
pub spec fn mining_energy(before: Matter, after: Matter) -> Int {
  energy_to_mine_all(before) - energy_to_mine_all(after)
}

spec fn energy_to_mine_all(matter: Matter) -> Int {
  Body.all.sum(body => matter.at(:rock(body)) * mining_cost(body))
}

pub spec fn copying_energy(before: Matter, after: Matter) -> Int {
  (after.factory_mass() - before.factory_mass()) * copy_cost
}

// This leaves out what was due by the decade `now`, which may have landed.
pub spec fn launching_energy(before: Matter, after: Matter, now: Int) -> Int {
  energy_in_flight(after.shipments, now) - energy_in_flight(before.shipments, now)
}

spec fn energy_in_flight(shipments: [Shipment], now: Int) -> Int {
  shipments.sum(shipment => if shipment.due > now { launch_energy(shipment) } else { 0 })
}

// The least that one planet's work can have cost, judged only by what's on it. Whatever has left it
// was at least lifted off it.
pub spec fn least_energy_on(body: Body, before: Matter, after: Matter) -> Int {
  mined = before.at(:rock(body)) - after.at(:rock(body))
  copied = after.at(:factories(body)) - before.at(:factories(body))
  launched = mined - copied + before.at(:ore(body)) - after.at(:ore(body))
  mined * mining_cost(body) + copied * copy_cost + launched * lift_cost(body)
}

pub fn mine(edit matter: Matter, body: Body, budget: Int) -> Output {
  require budget >= 0
  claim 0 <= result.energy <= budget
  claim result.energy == result.mass * mining_cost(body)
  claim matter.has_moved(old matter, :rock(body), :ore(body), result.mass)

  // It stops only when the rock or the energy runs out.
  claim matter.at(:rock(body)) == 0 or budget - result.energy < mining_cost(body)

  mass = min(matter.at(:rock(body)), budget / mining_cost(body))
  matter.move(:rock(body), :ore(body), mass)
  Output { mass, energy: mass * mining_cost(body) }
}

pub fn copy_factories(edit matter: Matter, body: Body, budget: Int) -> Output {
  require budget >= 0
  claim 0 <= result.energy <= budget
  claim result.energy == result.mass * copy_cost
  claim matter.has_moved(old matter, :ore(body), :factories(body), result.mass)

  // It stops only when the ore or the energy runs out.
  claim matter.at(:ore(body)) == 0 or budget - result.energy < copy_cost

  mass = min(matter.at(:ore(body)), budget / copy_cost)
  matter.move(:ore(body), :factories(body), mass)
  Output { mass, energy: mass * copy_cost }
}

// The shipment takes a planet's ore to a planned ring, leaving as this decade ends.
pub spec fn is_launch(shipment: Shipment, plans: [Plan], decade: Int) -> Bool {
  shipment.from is :ore(body)
    and shipment.to is :collectors(ring)
    and plans.any(plan => plan.ring == ring)
    and shipment.due == decade + 1 + transport.travel_decades(body.distance, ring.orbit.distance)
}

// Serves the plans in order, so a later one gets only what the earlier ones have no room for. This
// decade's wear has to have been taken already.
pub fn launch(edit matter: Matter, body: Body, budget: Int, plans: [Plan], decade: Int) -> Output {
  require budget >= 0
  claim 0 <= result.energy <= budget
  claim every place: Place {
    (old matter).at(place) - matter.at(place) == if place == :ore(body) { result.mass } else { 0 }
  }

  // It's charged for just what it puts in transit, and no ton flies free.
  claim result.energy == launching_energy(old matter, matter, decade + 1)
  claim result.energy >= result.mass * lift_cost(body)
  claim matter.factory_mass() == (old matter).factory_mass()

  // It adds only collectors for the planned rings, which leave as the decade ends.
  claim (old matter).shipments.is_prefix_of(matter.shipments)
  claim every shipment in matter.shipments[(old matter).shipments.size..] {
    shipment.from == :ore(body) and is_launch(shipment, plans, decade)
  }

  var output = Output {}
  for plan in plans {
    invariant output.energy == launching_energy(old matter, matter, decade + 1)
    invariant matter.factory_mass() == (old matter).factory_mass()

    cost = launch_cost(body, plan.ring.orbit)
    affordable = min(matter.at(:ore(body)), (budget - output.energy) / cost)
    due = decade + 1 + transport.travel_decades(body.distance, plan.ring.orbit.distance)
    room = room_on_arrival(matter, plan, decade, due)
    mass = min(affordable, room)
    matter.ship(Shipment { from: :ore(body), to: :collectors(plan.ring), mass, due })
    output.mass += mass
    output.energy += mass * cost
    if mass < room { break }
  }

  output
}

// The most that a launch in this decade can add without ever taking the ring past its plan. It
// allows for all that's already on its way, and for the panels that will fail in the meantime.
fn room_on_arrival(matter: Matter, plan: Plan, decade: Int, due: Int) -> Int {
  claim result >= 0

  inbound = matter.shipments.filter(shipment => shipment.to == :collectors(plan.ring))
  var expected: Int = matter.at(:collectors(plan.ring))
  for arrival in decade + 1..due {
    expected = transport.surviving(plan.ring, expected + landing(inbound, arrival))
  }

  // Works back from the last landing, to the most that the ring may hold once this one has landed.
  last_due = inbound.map(shipment => shipment.due).max() else due
  var ceiling: Int = plan.target()
  for arrival in reverse due + 1..last_due + 1 {
    left = ceiling - landing(inbound, arrival)
    if left < 0 { return 0 }
    ceiling = min(plan.target(), transport.most_that_wears_to(plan.ring, left))
  }

  max(ceiling - expected - landing(inbound, due), 0)
}

fn landing(shipments: [Shipment], decade: Int) -> Int {
  shipments.sum(shipment => if shipment.due == decade { shipment.mass } else { 0 })
}
