// Follows the sun's light outward through the rings.
//
// Seen from the sun, a ring is a band around the sky. The sky is cut into patches by which bands
// cross them, and each patch has one beam, which every ring in its way takes its part of.
import ./solar { Body, Mass, Orbit, Power, Ring, Tilt, portion, ring_count, sun_output }

// All six bands cross at the hub, and neighbors overlap along a seam. A stripe has just one band.
table Patch  | percent: solar.Percent {
  hub        | 4
  stripe_0   | 14
  stripe_30  | 14
  stripe_60  | 14
  stripe_90  | 14
  stripe_120 | 14
  stripe_150 | 14
  seam_15    | 2
  seam_45    | 2
  seam_75    | 2
  seam_105   | 2
  seam_135   | 2
  seam_165   | 2
}

const patch_count = 13

table crosses(tilt: Tilt, patch: Patch) -> Bool {
  _       | :hub                                  => true
  :flat   | :stripe_0 or :seam_165 or :seam_15    => true
  :by_30  | :stripe_30 or :seam_15 or :seam_45    => true
  :by_60  | :stripe_60 or :seam_45 or :seam_75    => true
  :by_90  | :stripe_90 or :seam_75 or :seam_105   => true
  :by_120 | :stripe_120 or :seam_105 or :seam_135 => true
  :by_150 | :stripe_150 or :seam_135 or :seam_165 => true
  _       | _                                     => false
}

// The part of the sky that one band covers, and the light in it before anything shades it.
const band_percent = 22
const band_output = sun_output / 100 * band_percent

// How much of its usual sunlight a planet gets, in parts per million.
pub const full_daylight = 1_000_000

pub type Daylight = Int where 0 <= it <= full_daylight

// The light that's still traveling outward in each patch.
type Beams = [Power; patch_count]

fn unshaded_beams() -> Beams {
  claim result.sum() == sun_output
  claim every index in 0..patch_count {
    result[index] == sun_output / 100 * Patch.all[index].percent
  }

  var beams: Beams = [0; patch_count]
  for index, patch in Patch.all { beams[index] = sun_output / 100 * patch.percent }
  beams
}

// The light in a patch once it has passed this many rings. Each ring whose band crosses the patch
// takes the fraction that it covers from what the rings before it let through.
spec fn beam_past(collectors: [Mass; ring_count], patch: Patch, passed: Int) -> Int {
  require 0 <= passed <= ring_count

  if passed == 0 { return sun_output / 100 * patch.percent }
  (ring, arriving) = (solar.rings[passed - 1], beam_past(collectors, patch, passed - 1))
  if not crosses(ring.tilt, patch) { return arriving }
  arriving - arriving * min(collectors[passed - 1], ring.capacity()) / ring.capacity()
}

// The same, over the whole sky.
pub spec fn light_past(collectors: [Mass; ring_count], passed: Int) -> Int {
  require 0 <= passed <= ring_count

  Patch.all.sum(patch => beam_past(collectors, patch, passed))
}

// The part of the flat band's light that's left once it has passed this many rings.
spec fn daylight_past(collectors: [Mass; ring_count], passed: Int) -> Int {
  require 0 <= passed <= ring_count

  flat_band = [Patch.hub, :stripe_0, :seam_15, :seam_165]
  full_daylight * flat_band.sum(patch => beam_past(collectors, patch, passed))
    / flat_band.sum(patch => beam_past(collectors, patch, 0))
}

// A world is shaded by every ring that's closer to the sun than it is, and by no other.
pub spec fn daylight_at(collectors: [Mass; ring_count], distance: solar.Distance) -> Int {
  daylight_past(collectors, solar.rings_inside(distance))
}

// Takes a ring's catch out of the beams, and returns it.
fn intercept(edit beams: Beams, ring: Ring, collectors: Mass) -> Int {
  // What this ring catches is gone from the beams, so no later ring can catch it too.
  claim result >= 0 and result + beams.sum() == (old beams).sum()

  // It takes the fraction that it covers from each beam in its band, and leaves the others alone.
  claim every index in 0..patch_count {
    (old beams)[index] - beams[index]
      == if crosses(ring.tilt, Patch.all[index]) {
        (old beams)[index] * min(collectors, ring.capacity()) / ring.capacity()
      } else {
        0
      }
  }

  capacity = ring.capacity()
  var caught = 0
  for index, patch in Patch.all {
    if crosses(ring.tilt, patch) {
      share = portion(beams[index], min(collectors, capacity), capacity)
      beams[index] -= share
      caught += share
    }
  }

  caught
}

// What a ring would catch with nothing in front of it.
pub fn unshaded_catch(ring: Ring, collectors: Mass) -> Int {
  var beams = unshaded_beams()
  intercept(edit beams, ring, collectors)
}

// The percentage of their daylight that a full ring takes from the planets behind it.
pub fn full_ring_shade_percent(tilt: Tilt) -> Int {
  shared = Patch.all.filter(patch => crosses(tilt, patch) and crosses(:flat, patch))
  100 * shared.sum(patch => patch.percent) / band_percent
}

// The planets move in the flat band, so over a year they get the average of its beams.
fn daylight_in(beams: Beams) -> Daylight {
  claim result
    == full_daylight
      * (
        beams[Int(Patch.hub)] + beams[Int(Patch.stripe_0)] + beams[Int(Patch.seam_15)]
          + beams[Int(Patch.seam_165)]
      ) / band_output

  var light = 0
  for index, patch in Patch.all {
    if crosses(:flat, patch) { light += beams[index] }
  }

  portion(full_daylight, light, band_output)
}

// Where the sun's output goes.
pub type Sunlight {
  caught: List<Power>,  // by each ring's index
  pub readonly escaping: Power,
  daylight: List<Daylight>,  // behind each ring
}
  claim @caught.size == ring_count and @daylight.size == ring_count
  claim @caught.sum() + @escaping == sun_output

// Takes the mass of collectors in each ring, by the ring's index.
pub fn Sunlight.through(collectors: [Mass; ring_count]) -> Sunlight {
  // A ring catches just the light that gets to it and doesn't get past it, and the rest escapes.
  claim every ring: Ring {
    result.caught_by(ring)
      == light_past(collectors, ring.index()) - light_past(collectors, ring.index() + 1)
  }

  claim result.escaping == light_past(collectors, ring_count)

  claim every body: Body {
    result.at_planet(body) == daylight_at(collectors, body.distance)
  }

  claim result.at_home() == daylight_at(collectors, solar.home_distance)

  var beams = unshaded_beams(), caught = List<Power>(), daylight = List<Daylight>()
  for passed, ring in solar.rings {
    invariant caught.size == passed and daylight.size == passed
    invariant caught.sum() + beams.sum() == sun_output
    invariant every index in 0..patch_count {
      beams[index] == beam_past(collectors, Patch.all[index], passed)
    }

    invariant beams.sum() == light_past(collectors, passed)
    invariant every index in 0..passed {
      caught[index] == light_past(collectors, index) - light_past(collectors, index + 1)
    }

    invariant every index in 0..passed { daylight[index] == daylight_past(collectors, index + 1) }

    caught.push(intercept(edit beams, ring, collectors[ring.index()]))
    daylight.push(daylight_in(beams))
  }

  Sunlight { caught, escaping: beams.sum(), daylight }
}

pub fn Sunlight.caught_by(self, ring: Ring) -> Power { @caught[ring.index()] }

pub fn Sunlight.captured(self) -> Power {
  claim result + @escaping == sun_output

  @caught.sum()
}

pub fn Sunlight.daylight_behind(self, orbit: Orbit) -> Daylight {
  @daylight[Ring { orbit, tilt: :by_150 }.index()]
}

pub fn Sunlight.at_planet(self, body: Body) -> Daylight { @daylight_behind(body.behind) }

pub fn Sunlight.at_home(self) -> Daylight { @daylight_behind(solar.home_is_behind) }

// How much of home's daylight this ring takes.
pub fn Sunlight.shade_on_home(self, ring: Ring) -> Daylight {
  if Int(ring.orbit) > Int(solar.home_is_behind) { return 0 }
  index = ring.index()
  (if index == 0 { full_daylight } else { @daylight[index - 1] }) - @daylight[index]
}

// The ring that takes the most of home's daylight.
pub fn Sunlight.darkest_ring(self) -> Ring {
  solar.rings.max_by(ring => @shade_on_home(ring)) else panic("there are rings")
}
