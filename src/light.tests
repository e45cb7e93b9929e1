import ./fixtures { polar, ring_at }

const percent_of_sun = sun_output / 100

// The sunlight when each of these rings is filled to a percentage.
fn sunlight(fills: [(Ring, solar.Percent)]) -> Sunlight {
  var collectors: [Mass; ring_count] = [0; ring_count]
  for (ring, percent) in fills { collectors[ring.index()] = ring.capacity() / 100 * percent }
  Sunlight.through(collectors)
}

test "with no rings, all the light escapes" {
  light = sunlight([])
  expect light.escaping == sun_output
  expect light.daylight_behind(each(Orbit.all)) == full_daylight
}

test "a full ring catches its whole band, at any distance and tilt" {
  expect sunlight([(ring_at(each(Orbit.all), each(Tilt.all)), 100)]).captured() == band_output
}

test "an inner ring shades an outer one at the same tilt" {
  (inner, outer) = (ring_at(:au_0_2, :by_90), ring_at(:au_0_8, :by_90))
  light = sunlight([(inner, 75), (outer, 100)])
  expect light.caught_by(inner) == band_output / 4 * 3
  expect light.caught_by(outer) == band_output / 4
}

test "rings at different tilts share only the sky where they cross" {
  (neighbor, across) = (ring_at(:au_0_5, :by_60), ring_at(:au_0_5, :flat))
  expect sunlight([(polar, 100), (neighbor, 100)]).caught_by(neighbor) == 16 * percent_of_sun
  expect sunlight([(polar, 100), (across, 100)]).caught_by(across) == 18 * percent_of_sun
}

test "six full rings make a shell" {
  expect sunlight(Tilt.all.map(tilt => (ring_at(:au_1_2, tilt), 100))).escaping == 0
}

test "a ring shades only what's behind it, and most of all when it's flat" {
  flat = sunlight([(ring_at(:au_0_5, :flat), 100)])
  expect flat.daylight_behind(solar.Body.mercury.behind) == full_daylight
  expect flat.at_home() == 0
  expect sunlight([(ring_at(:au_0_5, :by_30), 100)]).at_home() == 727_272
  expect sunlight([(ring_at(:au_0_5, :by_90), 100)]).at_home() == 818_181
  expect sunlight([(ring_at(:au_1_2, :flat), 100)]).at_home() == full_daylight
}

// The model walks around the sky in 15 degree steps, and takes a band to reach 15 degrees to
// either side of its tilt.
test "the escaping light agrees with a model in floats" (fills: List<(Ring, solar.Percent)>) {
  by_ring = Map.of_pairs(fills)
  var escaping = 0.04
  for _, percent in by_ring { escaping *= 1.0 - F64(percent) / 100.0 }
  for angle in 0..180 by 15 {
    var beam = if angle % 30 == 0 { 0.14 } else { 0.02 }
    for ring, percent in by_ring {
      if (angle - ring.tilt.degrees).abs() is 0 | 15 | 165 { beam *= 1.0 - F64(percent) / 100.0 }
    }

    escaping += beam
  }

  expect (F64(sunlight(fills).escaping) / F64(sun_output) - escaping).abs() < 1.0e-12
}

test "the rings' shade accounts for all that home loses" (fills: List<(Ring, solar.Percent)>) {
  light = sunlight(fills)
  expect solar.rings.sum(ring => light.shade_on_home(ring)) + light.at_home() == full_daylight
}

expect Tilt.all.map(tilt => full_ring_shade_percent(tilt)) == [100, 27, 18, 18, 18, 27]
