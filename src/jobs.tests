const close = Ring { orbit: :au_0_2, tilt: :by_90 }
const far = Ring { orbit: :au_1_2, tilt: :by_90 }
const plenty = solar.sun_output

fn with_ore(body: Body, mass: Mass) -> Matter {
  var matter = Matter.new()
  matter.move(:rock(body), :ore(body), mass)
  matter
}

test launch_cost {
  :mercury, :au_0_2 => 9
  :mercury, :au_0_3 => 5
  :venus, :au_0_8   => 7
  :jupiter, :au_1_2 => 28
}

test "a launch is charged in full, from any planet to any orbit" {
  (body, ring) = (each(Body.all), Ring { orbit: each(Orbit.all), tilt: :by_90 })
  costs = [
    [9, 5, 4, 7, 9],
    [17, 13, 9, 7, 9],
    [17, 13, 9, 6, 4],
    [41, 37, 33, 30, 28],
    [33, 29, 25, 22, 20],
  ]
  var matter = with_ore(body, 10)
  expect launch(edit matter, body, plenty, [Plan { ring, percent: 100 }], 0)
    == Output { mass: 10, energy: 10 * costs[Int(body)][Int(ring.orbit)] }
}

test "mining stops when the energy or the planet runs out" {
  var matter = Matter.new()
  expect mine(edit matter, :venus, 65) == Output { mass: 10, energy: 60 }
  expect mine(edit matter, :venus, plenty).mass == Body.venus.rock - 10
  expect mine(edit matter, :venus, plenty) == Output {}
}

test "copying stops when the energy or the ore runs out" {
  var matter = with_ore(:mars, 5)
  expect copy_factories(edit matter, :mars, 250) == Output { mass: 2, energy: 240 }
  expect copy_factories(edit matter, :mars, plenty) == Output { mass: 3, energy: 360 }
}

test "launches fill the first plan, and spill over into the next" {
  plans = [Plan { ring: close, percent: 1 }, Plan { ring: far, percent: 100 }]
  var matter = with_ore(:mercury, Body.mercury.rock)
  budget = plans[0].target() * 9 + 50 * launch_cost(:mercury, far.orbit)
  expect launch(edit matter, :mercury, budget, plans, 0).energy == budget

  matter.deliver(2)
  expect matter.at(:collectors(close)) == plans[0].target()
  expect matter.at(:collectors(far)) == 50
}

test "small change isn't spent on a cheaper plan that's further back in line" {
  cheap = Ring { orbit: :au_0_5, tilt: :flat }
  plans = [Plan { ring: close, percent: 100 }, Plan { ring: cheap, percent: 100 }]
  var matter = with_ore(:mercury, 100)
  expect launch(edit matter, :mercury, 17, plans, 0) == Output { mass: 1, energy: 9 }
}

test "a ring is held at its plan, however fast it wears and however long the trip" {
  body = each(Body.venus, :saturn)
  plan = Plan { ring: each(close, far), percent: 10 }
  var matter = with_ore(body, body.rock)
  for decade in 0..12 {
    _ = transport.wear_rings(edit matter, decade)
    _ = launch(edit matter, body, plenty, [plan], decade)
    matter.deliver(decade + 1)
    has_arrived = decade >= transport.travel_decades(body.distance, plan.ring.orbit.distance)
    expect matter.at(:collectors(plan.ring)) == if has_arrived { plan.target() } else { 0 }
  }
}

// The most that the ring ever holds from the decade `from` on, if nothing more is launched. The
// first decade's wear has been taken already.
fn peak(take matter: Matter, ring: Ring, from: Int) -> Int {
  var most = 0
  for decade in 1..=7 {
    matter.deliver(decade)
    if decade >= from { most = max(most, matter.at(:collectors(ring))) }
    _ = transport.wear_rings(edit matter, decade)
  }

  most
}

type Due = Int where 0 <= it <= 6
type Cargoes = List<(Due, Percent)> where it.size <= 6

test "a launch sends all that fits in the plan, whatever else is on its way" (
  body: Body,
  plan: Plan,
  cargoes: Cargoes,
) {
  var matter = with_ore(body, min(body.rock, plan.ring.capacity()))
  matter.move(:rock(:jupiter), :ore(:jupiter), 3 * plan.ring.capacity())
  spare = Shipment { from: :ore(:jupiter), to: :collectors(plan.ring), mass: 1, due: 0 }
  for (due, percent) in cargoes {
    matter.ship(Shipment { ..spare, mass: plan.target() / 300 * percent, due })
  }

  matter.deliver(0)
  launched = launch(edit matter, body, plenty, [plan], 0)
  due = 1 + transport.travel_decades(body.distance, plan.ring.orbit.distance)
  if launched.mass > 0 { expect peak(matter, plan.ring, due) <= plan.target() }

  // Unless the ore ran out, one more megaton would have taken the ring past its plan.
  if matter.at(:ore(body)) > 0 {
    matter.ship(Shipment { ..spare, due })
    expect peak(matter, plan.ring, due) > plan.target()
  }
}
