// The fixed facts of the solar system: the sun, the planets, and where a ring can go.

// Power is counted in gigawatts, and energy in gigawatt-decades, so one turn converts them 1 to 1.
pub const sun_output = 382_800_000_000_000_000

pub type Power = Int where 0 <= it <= sun_output

// Mass is counted in whole megatons. This is the sum of the planets' rock.
pub const all_matter = 115_842_000_000_000_000

pub type Mass = Int where 0 <= it <= all_matter
pub type Percent = Int where 0 <= it <= 100

// In hundredths of an AU.
pub type Distance = Int where 1 <= it <= 1000

// The orbits run outward. `wear` is the percentage of panels that fail in a decade.
pub table Orbit | label: Str | distance: Distance | wear: Percent {
  au_0_2        | "0.2"      | 20                 | 60
  au_0_3        | "0.3"      | 30                 | 20
  au_0_5        | "0.5"      | 50                 | 5
  au_0_8        | "0.8"      | 80                 | 2
  au_1_2        | "1.2"      | 120                | 1
}

// The angle between a ring and the plane that the planets move in.
pub table Tilt | degrees: Int {
  flat         | 0
  by_30        | 30
  by_60        | 60
  by_90        | 90
  by_120       | 120
  by_150       | 150
}

// The planets that can be mined. A giant's `rock` is just its core. `behind` is the last orbit that
// lies between the planet and the sun.
pub table Body | title: Str | distance: Distance | behind: Orbit | rock: Mass {
  mercury      | "Mercury"  | 39                 | :au_0_3       | 330_000_000_000_000
  venus        | "Venus"    | 72                 | :au_0_5       | 4_870_000_000_000_000
  mars         | "Mars"     | 152                | :au_1_2       | 642_000_000_000_000
  jupiter      | "Jupiter"  | 520                | :au_1_2       | 60_000_000_000_000_000
  saturn       | "Saturn"   | 950                | :au_1_2       | 50_000_000_000_000_000
}

// A planet is shaded by just those orbits that are closer to the sun than it is.
claim every body: Body {
  every orbit: Orbit {
    (orbit.distance < body.distance) == (Int(orbit) <= Int(body.behind))
  }
}

pub const home_distance = 100

// The last orbit between the sun and the home world.
pub const home_is_behind = Orbit.au_0_8

claim every orbit: Orbit {
  (orbit.distance < home_distance) == (Int(orbit) <= Int(home_is_behind))
}

pub data Ring { orbit: Orbit, tilt: Tilt }

pub const ring_count = 30

pub const rings: List<Ring> =
  Orbit.all.flat_map(orbit => Tilt.all.map(tilt => Ring { orbit, tilt }))

// Rings are numbered in the order that sunlight meets them.
pub fn Ring.index(self) -> Int { Int(@orbit) * Tilt.all.size + Int(@tilt) }

// Each ring has a number of its own, and light meets a nearer orbit first, and then a lower tilt.
pub proof fn rings_are_in_order(first: Ring, second: Ring) {
  claim rings.size == ring_count
  claim rings[first.index()] == first by {
    prove every index in 0..ring_count { rings[index].index() == index }
  }

  claim (first.index() < second.index())
    == (first.orbit.distance < second.orbit.distance
      or (first.orbit == second.orbit and first.tilt.degrees < second.tilt.degrees))
}

// How many rings are closer to the sun than this.
pub spec fn rings_inside(distance: Distance) -> Int {
  Orbit.all.count(orbit => orbit.distance < distance) * Tilt.all.size
}

// Those are the rings that light meets first.
pub proof fn inner_rings_come_first(ring: Ring, distance: Distance) {
  claim (ring.index() < rings_inside(distance)) == (ring.orbit.distance < distance)
}

// The mass of collectors that fills the ring, which grows with the square of its radius.
pub fn Ring.capacity(self) -> Mass { 620_000_000_000 * @orbit.distance * @orbit.distance }

// Returns `amount * part / whole`, rounded down.
pub fn portion(amount: Int, part: Int, whole: Int) -> Int {
  require amount >= 0, 0 <= part <= whole, whole > 0
  claim 0 <= result <= amount
  claim result == amount * part / whole

  amount.mul_div(part, whole, :floor) else never
}

expect Body.all.sum(body => body.rock) == all_matter
expect rings.map(ring => ring.index()) == List.filled_by(ring_count, index => index)
