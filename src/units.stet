// Writes numbers that span twenty orders of magnitude. All of them round down, so a ring is never
// shown as full, a goal as met or home as above freezing when it isn't.
import ./solar
import ./works

// Writes `value / 10^places` to three significant digits, without trailing zeros.
fn three_digits(value: Int, places: Int) -> Text {
  if value == 0 { return "0" }
  kept = value.round_down(Int(10).pow(max(value.ilog10() - 2, 0)))
  one = Int(10).pow(places)
  if kept % one == 0 { return (kept / one).with_commas() }
  "{kept / one}.{(kept % one).zero_pad(places)}".without_trailing_zeros()
}

// Each unit is a thousand of the one before.
fn scaled(amount: Int, units: [Str]) -> Text {
  if amount == 0 { return "0" }
  step = amount.ilog10() / 3
  "{three_digits(amount, step * 3)} {units[step]}"
}

pub fn mass(megatons: Int) -> Text { scaled(megatons, ["Mt", "Gt", "Tt", "Pt", "Et", "Zt"]) }
pub fn power(gigawatts: Int) -> Text { scaled(gigawatts, ["GW", "TW", "PW", "EW", "ZW", "YW"]) }

pub fn percent(part: Int, whole: Int) -> Text {
  billionths = solar.portion(100_000_000_000, part, whole)
  if billionths == 0 and part > 0 { "a trace" } else { "{three_digits(billionths, 9)}%" }
}

pub fn share_of_sun(gigawatts: Int) -> Text { percent(gigawatts, solar.sun_output) }

pub fn temperature(hundredths: Int) -> Text {
  tenths = hundredths.floor_div(10)
  sign = if tenths < 0 { "-" } else { "" }
  "{sign}{tenths.abs() / 10}.{tenths.abs() % 10} °C"
}

pub fn bar(part: Int, whole: Int, width: Int) -> Text {
  filled = solar.portion(width, part, whole)
  "[{"#".repeat(filled)}{".".repeat(width - filled)}]"
}

pub fn ring(ring: solar.Ring) -> Text { "{ring.orbit.label} AU, {ring.tilt.degrees}°" }

pub fn split(split: works.Split) -> Text {
  "{split.mining}% to mining, {split.copying}% to copying and {split.launching()}% to launching"
}

test mass {
  0                => "0"
  999              => "999 Mt"
  1000             => "1 Gt"
  1_059_999        => "1.05 Tt"
  20_500           => "20.5 Gt"
  solar.all_matter => "115 Zt"
}

expect power(solar.sun_output) == "382 YW"

test percent {
  0, 7                => "0%"
  7, 7                => "100%"
  899_999, 1_000_000  => "89.9%"
  31, 10_000_000_000  => "0.00000031%"
  1, solar.sun_output => "a trace"
}

test temperature {
  1500  => "15.0 °C"
  9     => "0.0 °C"
  -1    => "-0.1 °C"
  -1250 => "-12.5 °C"
}

expect bar(99, 100, 4) == "[###.]"
