// Divides a decade's energy among the planets, and on each planet among the jobs.
import ./jobs { Output, Plan }
import ./light { Sunlight, full_daylight }
import ./matter { Matter }
import ./solar { Body, Percent, portion }

// How the player divides the energy. Launching gets the rest.
pub data Split { mining: Percent, copying: Percent } where mining + copying <= 100

pub fn Split.launching(self) -> Percent { 100 - @mining - @copying }

// The most that a megaton of factories can use, in full daylight.
pub const gigawatts_per_megaton = 1000

// One planet's work in one decade. `power` is what it was given.
pub data Shift {
  body: Body,
  power: Int,
  mined: Output,
  copied: Output,
  launched: Output,
  ran_out_of_ore: Bool,
}

pub fn Shift.spent(self) -> Int { @mined.energy + @copied.energy + @launched.energy }

spec fn keeps_to(shift: Shift, split: Split) -> Bool {
  shift.mined.energy * 100 <= shift.power * split.mining
    and shift.copied.energy * 100 <= shift.power * split.copying
    and shift.launched.energy * 100 <= shift.power * split.launching()
}

// The mass of factories that can work. Their furnaces need sunlight, so shade idles some of them,
// and they all stop on a planet that has nothing left to work on.
pub fn working_factories(matter: Matter, sunlight: Sunlight, body: Body) -> solar.Mass {
  claim result
    == if matter.at(:rock(body)) + matter.at(:ore(body)) == 0 {
      0
    } else {
      matter.at(:factories(body)) * sunlight.at_planet(body) / full_daylight
    }

  if matter.at(:rock(body)) == 0 and matter.at(:ore(body)) == 0 { return 0 }
  portion(matter.at(:factories(body)), sunlight.at_planet(body), full_daylight)
}

// The part of the supply that the factories on all the planets can take.
pub fn usable_power(matter: Matter, sunlight: Sunlight, supply: Int) -> Int {
  require supply >= 0
  claim 0 <= result <= supply

  working = Body.all.sum(body => working_factories(matter, sunlight, body))
  if working > supply / gigawatts_per_megaton { supply } else { working * gigawatts_per_megaton }
}

// Works one decade on every planet. They share the supply in proportion to their working factories.
pub fn work(
  edit matter: Matter,
  sunlight: Sunlight,
  supply: Int,
  split: Split,
  plans: [Plan],
  decade: Int,
) -> List<Shift> {
  require supply >= 0
  claim result.sum(shift => shift.power) <= supply
  claim every shift in result { keeps_to(shift, split) }

  // No planet is given more than its factories can use in its own daylight.
  claim every shift in result {
    shift.power <= working_factories(old matter, sunlight, shift.body) * gigawatts_per_megaton
  }

  working = Body.all.map(body => working_factories(matter, sunlight, body))
  var power_left = usable_power(matter, sunlight, supply), shifts = List<Shift>()
  for index, body in Body.all {
    invariant 0 <= power_left <= working[index..].sum() * gigawatts_per_megaton
    invariant shifts.sum(shift => shift.power) + power_left <= supply
    invariant every shift in shifts {
      keeps_to(shift, split) and shift.power <= working[Int(shift.body)] * gigawatts_per_megaton
    }

    if working[index] == 0 { continue }
    power = portion(power_left, working[index], working[index..].sum())
    power_left -= power
    shifts.push(work_shift(edit matter, body, power, split, plans, decade))
  }

  shifts
}

// Ore can be used in the decade that it's mined. If it's short, copying gets it first.
fn work_shift(
  edit matter: Matter,
  body: Body,
  power: Int,
  split: Split,
  plans: [Plan],
  decade: Int,
) -> Shift {
  require power >= 0
  claim result.body == body and result.power == power and keeps_to(result, split)

  mined = jobs.mine(edit matter, body, portion(power, split.mining, 100))
  copied = jobs.copy_factories(edit matter, body, portion(power, split.copying, 100))
  launched = jobs.launch(edit matter, body, portion(power, split.launching(), 100), plans, decade)
  Shift { body, power, mined, copied, launched, ran_out_of_ore: matter.at(:ore(body)) == 0 }
}
