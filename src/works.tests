import ./fixtures { add_collectors, add_factories, polar }
import ./solar { Ring }

const thirds = Split { mining: 30, copying: 30 }

fn work_once(edit matter: Matter, supply: Int) -> List<Shift> {
  sunlight = Sunlight.through(matter.collectors())
  work(edit matter, sunlight, supply, thirds, [Plan { ring: polar, percent: 100 }], 0)
}

fn powers(shifts: [Shift]) -> List<(Body, Int)> { shifts.map(shift => (shift.body, shift.power)) }

test "each job gets its share, and factories take no more power than they can use" {
  var matter = Matter.new()
  add_factories(edit matter, :mercury, 12)
  expect work_once(edit matter, 1_000_000) == [
    Shift {
      body: :mercury,
      power: 12_000,
      mined: Output { mass: 1200, energy: 3600 },
      copied: Output { mass: 30, energy: 3600 },
      launched: Output { mass: 960, energy: 4800 },
      ran_out_of_ore: false,
    },
  ]
}

test "scarce power is shared by the mass of factories" {
  var matter = Matter.new()
  add_factories(edit matter, :mercury, 100)
  add_factories(edit matter, :saturn, 300)
  expect powers(work_once(edit matter, 1001)) == [(:mercury, 250), (:saturn, 751)]
}

test "a ring slows the factories behind it, and not those in front" {
  ring = Ring { orbit: :au_0_5, tilt: :flat }
  var matter = Matter.new()
  add_factories(edit matter, :mercury, 100)
  add_factories(edit matter, :venus, 100)
  add_collectors(edit matter, ring, ring.capacity() / 4)
  expect powers(work_once(edit matter, 1_000_000)) == [(:mercury, 100_000), (:venus, 75_000)]
}

test "each planet is shaded by just the orbits that are closer to the sun" {
  (body, ring) = (each(Body.all), Ring { orbit: each(solar.Orbit.all), tilt: :flat })
  var matter = Matter.new()
  add_factories(edit matter, body, 100)
  add_collectors(edit matter, ring, ring.capacity() / 4)
  power = if ring.orbit.distance < body.distance { 75_000 } else { 100_000 }
  expect powers(work_once(edit matter, 1_000_000)) == [(body, power)]
}

test "a planet with no rock and no ore draws no power" {
  var matter = Matter.new()
  add_factories(edit matter, :mercury, Body.mercury.rock)
  add_factories(edit matter, :mars, 1)
  expect powers(work_once(edit matter, 500)) == [(:mars, 500)]
}
