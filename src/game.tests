import ./fixtures {
  balanced, build, flat, nearly_a_shell, play, play_to_the_end, played, polar, ring_at,
}

// A game that's set up and not played. Only this file may make one, so other tests get it here.
pub fn staged(matter: Matter, decade: Decade = 0) -> Game { Game { matter, decade } }

// A staged game whose last decade had far more power than its factories could take.
pub fn short_of_factories(matter: Matter, split: Split) -> Game {
  var game = Game { ..played([build(polar), :split(split)], 1), matter, decade: 0 }
  game.last_record = game.last_record.map(record => Record { ..record, supply: solar.sun_output })
  game
}

test "collectors spend a decade in transit, and then growth runs away" {
  expect played([build(polar)], 1).sunlight().captured() == 0
  expect played([build(polar)], 2).sunlight().captured() > 10 * reactor_power
  expect played([build(polar)], 12).sunlight().captured()
    > 3 * played([build(polar)], 11).sunlight().captured()
}

test "a flat ring inside home's orbit freezes it, and a polar one doesn't" {
  (ring, ending) = each((flat, Ending.frozen), (polar, Ending.short_of_goal))
  var game = played([build(ring)], 0)
  play_to_the_end(edit game)
  expect game.ending() == ending
}

test "a new target keeps a plan's place in line" {
  expect played([build(polar), build(flat), build(polar, 5)], 0).plans
    == [Plan { ring: polar, percent: 5 }, Plan { ring: flat, percent: 100 }]
  expect played([build(polar), build(flat), :stop(polar)], 0).plans.map(plan => plan.ring) == [flat]
}

test "a scrapped ring stops shading at once, and all of it comes back as ore" {
  var game = played([build(flat)], 5)
  place = matter.Place.ore(:mercury)
  expected = transport.inbound(game.matter, place) + game.matter.at(:collectors(flat))
  game.obey(:scrap_ring(flat))
  expect game.sunlight().captured() == 0
  expect game.plans.is_empty()
  expect transport.inbound(game.matter, place) == expected
}

test "a scrapped ring's salvage lands after one trip, and no sooner" {
  (yard, trip) = each((Body.mercury, 1), (:jupiter, 3), (:saturn, 5))
  var game = played([build(polar)], 2)
  game.obey(:stop_all)
  game.obey(:split(Split { mining: 0, copying: 0 }))
  if yard != :mercury { game.obey(:send(:mercury, yard, 100)) }
  expected = game.matter.at(:ore(yard)) + game.matter.at(:collectors(polar))
  game.obey(:scrap_ring(polar))
  for _ in 0..trip {
    expect game.matter.at(:ore(yard)) < expected
    _ = game.advance()
  }

  expect game.matter.at(:ore(yard)) == expected
}

test "factories take three decades to reach Jupiter" {
  expect played([:send(:mercury, :jupiter, 10)], 2).matter.at(:factories(:jupiter)) == 0
  expect played([:send(:mercury, :jupiter, 10)], 3).matter.at(:factories(:jupiter)) == 100_000
}

test "scrapped factories become ore" {
  expect played([:scrap_factories(:mercury, 25)], 0).matter.at(:ore(:mercury)) == 250_000
}

test "orders that can't be carried out are refused" {
  expect played([:stop(polar)], 0) fails :not_planned
  expect played([:scrap_ring(polar)], 0) fails :empty_ring
  expect played([:send(:mars, :venus, 50)], 0) fails :no_factories
  expect played([:send(:mercury, :mercury, 50)], 0) fails :same_planet
  expect played([:scrap_factories(:mercury, 100)], 0) fails :last_factories
}

test "factories in transit count, when the last ones on a planet are scrapped" {
  game = played([:send(:mercury, :mars, 50), :scrap_factories(:mercury, 100)], 0)
  expect game.all_factories() == 500_000
}

test "the coldest that home has been is remembered after it warms again" {
  var game = played([build(polar)], 18)
  chill = game.coldest
  play(edit game, [:scrap_ring(polar)], 3)
  expect game.coldest == chill and chill < game.temperature
}

type Turns = List<(Order, u8)> where it.size <= 12

test "whatever the orders, no ring overfills and all that's built was mined" (turns: Turns) {
  var game = played([build(polar), :send(:mercury, :venus, 50)], 10)
  for (order, wait) in turns {
    game.obey(order) catch _ {}
    for _ in 0..Int(wait % 4) {
      if game.ending() is none { _ = game.advance() }
    }

    stock = game.matter
    expect solar.rings.all(ring => stock.at(:collectors(ring)) <= ring.capacity())
    expect Body.all.sum(body => body.rock - stock.at(:rock(body)))
      == Body.all.sum(body => stock.at(:ore(body)) + stock.at(:factories(body)))
        + stock.collectors().sum()
        + stock.shipments.sum(shipment => shipment.mass)
        + stock.at(:dust)
  }
}

type Lifts = List<(solar.Orbit, Body, u8)> where it.size <= 5

test "launches from near and far planets never take a ring past its plan" (lifts: Lifts) {
  var game = played([build(polar, 5), :send(:mercury, :venus, 50)], 15)
  for (orbit, body, wait) in lifts {
    game.obey(build(Ring { orbit, tilt: :by_90 }, 5))
    game.obey(:send(:venus, body, 30)) catch _ {}
    for _ in 0..Int(wait % 7) + 1 {
      _ = game.advance()
      expect solar.rings.all(ring => game.matter.at(:collectors(ring)) <= ring.capacity() / 20)
    }
  }
}

fn sunlight_with_shell(orbit: solar.Orbit, tilts: [solar.Tilt]) -> Sunlight {
  var collectors: [solar.Mass; solar.ring_count] = [0; solar.ring_count]
  for tilt in tilts {
    ring = Ring { orbit, tilt }
    collectors[ring.index()] = ring.capacity()
  }

  Sunlight.through(collectors)
}

test "the goal takes 90% of the light, and a home that can stay warm" {
  expect meets_goal(sunlight_with_shell(:au_1_2, solar.Tilt.all))
  expect not meets_goal(sunlight_with_shell(:au_1_2, solar.Tilt.all[1..]))
  expect not meets_goal(sunlight_with_shell(:au_0_8, solar.Tilt.all))
}

test "launches from Saturn don't stop the near planets from replacing worn panels" {
  plan = Plan { ring: Ring { orbit: :au_0_2, tilt: :by_90 }, percent: 2 }
  var game = played([:split(balanced), :build(plan)], 10)
  play(edit game, [:send(:mercury, :venus, 60)], 2)
  play(edit game, [:split(Split { mining: 26, copying: 5 })], 3)
  game.obey(:send(:venus, :saturn, 30))
  for _ in 0..14 {
    _ = game.advance()
    expect game.matter.at(:collectors(plan.ring)) == plan.target()
  }

  expect game.matter.shipments.any(shipment => shipment.from == :ore(:saturn))
}

test "shade that's too dark for a win dooms home only if it lasts" {
  (orbit, ending) = each((solar.Orbit.au_0_2, Ending.too_dark), (:au_0_5, :doomed(52)))
  expect staged(nearly_a_shell(Plan { ring: ring_at(orbit, :flat), percent: 29 }), 50).ending()
    == ending
}
