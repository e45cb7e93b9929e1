// The home world's climate, which follows the sunlight that reaches it.
import ./light { Daylight }

// In hundredths of a degree Celsius.
pub type Temperature = Int where absolute_zero <= it <= unshaded

const absolute_zero = -27315
pub const unshaded = 1500
const billion = 1_000_000_000

// Where the temperature ends up under this much light. A planet sheds heat as the fourth power of
// its absolute temperature.
pub fn settles_at(daylight: Daylight) -> Temperature {
  // Both roots are in billionths.
  square_root = (daylight * 1000 * billion).isqrt()
  fourth_root = (square_root * billion).isqrt()
  absolute_zero + (unshaded - absolute_zero) * fourth_root / billion
}

// The oceans hold heat, so a decade closes only half of the gap.
pub fn after_decade(now: Temperature, daylight: Daylight) -> Temperature {
  // The temperature heads for where the light will settle it, and never overshoots.
  claim min(now, settles_at(daylight)) <= result <= max(now, settles_at(daylight))
  claim (2 * result - now - settles_at(daylight)).abs() <= 1

  settled = settles_at(daylight)
  settled + (now - settled) / 2
}

pub fn is_frozen(temperature: Temperature) -> Bool { temperature < 0 }

pub table Climate | description: Str {
  mild            | "Harvests are good, and few people look up."
  cool            | "Summers are short, and vineyards move south."
  harsh           | "Northern harvests fail, and ports ice over."
  glacial         | "Ice sheets advance, and people crowd the equator."
  frozen          | "The oceans have frozen from pole to pole."
}

pub table climate_at(temperature: Temperature) -> Climate {
  1200..=1500 => :mild
  800..=1199  => :cool
  400..=799   => :harsh
  0..=399     => :glacial
  else        => :frozen
}

claim every temperature: Temperature {
  (climate_at(temperature) == :frozen) == is_frozen(temperature)
}

test settles_at {
  1_000_000 => 1500
  818_181   => 90
  807_600   => 1
  800_000   => -64
  62_500    => -12908
  0         => -27315
}

test "where it settles agrees with the fourth-power law in floats" (light: Daylight) {
  kelvins = 288.15 * (F64(light) / 1.0e6).sqrt().sqrt()
  shortfall = (kelvins - 273.15) * 100.0 - F64(settles_at(light))
  expect -0.001 < shortfall < 1.01  // It's rounded down to a hundredth.
}

test "the temperature gets all the way to where it settles" (start: Temperature, light: Daylight) {
  var temperature = start
  for _ in 0..16 { temperature = after_decade(temperature, light) }
  expect temperature == settles_at(light)
}

expect after_decade(1500, 818_181) == 795
