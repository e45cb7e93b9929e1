// Divides a decade's energy among the planets, and on each planet among the jobs.
import ./jobs { Output, Plan }
import ./light { Sunlight, full_daylight }
import ./matter { Matter }
import ./solar { Body, Percent, portion }

// How the player divides the energy. Launching gets the rest.
pub data Split { mining: Percent, copying: Percent } where mining + copying <= 100

pub fn Split.launching(self) -> Percent {
  claim @mining + @copying + result == 100

  100 - @mining - @copying
}

// The most that a megaton of factories can use, in full daylight.
pub const gigawatts_per_megaton = 1000

// One planet's work in one decade. `power` is what it was given.
pub data Shift {
  body: Body,
  power: Int,
  mined: Output,
  copied: Output,
  launched: Output,
  ran_out_of_ore: Bool,
}

pub fn Shift.spent(self) -> Int { @mined.energy + @copied.energy + @launched.energy }

pub spec fn keeps_to(shift: Shift, split: Split) -> Bool {
  shift.mined.energy * 100 <= shift.power * split.mining
    and shift.copied.energy * 100 <= shift.power * split.copying
    and shift.launched.energy * 100 <= shift.power * split.launching()
}

// The shifts' books match what happened to the matter.
pub spec fn account_for(shifts: [Shift], before: Matter, after: Matter, now: Int) -> Bool {
  shifts.sum(shift => shift.mined.energy) == jobs.mining_energy(before, after)
    and shifts.sum(shift => shift.copied.energy) == jobs.copying_energy(before, after)
    and shifts.sum(shift => shift.launched.energy) == jobs.launching_energy(before, after, now)
}

// What was in transit still is, and all that's been added to it is this decade's launches.
spec fn only_launches(before: Matter, after: Matter, plans: [Plan], decade: Int) -> Bool {
  before.shipments.is_prefix_of(after.shipments)
    and every shipment in after.shipments[before.shipments.size..] {
      jobs.is_launch(shipment, plans, decade)
    }
}

// The mass of factories that can work. Their furnaces need sunlight, so shade idles some of them,
// and they all stop on a planet that has nothing left to work on.
pub fn working_factories(matter: Matter, sunlight: Sunlight, body: Body) -> solar.Mass {
  claim result
    == if matter.at(:rock(body)) + matter.at(:ore(body)) == 0 {
      0
    } else {
      matter.at(:factories(body)) * sunlight.at_planet(body) / full_daylight
    }

  if matter.at(:rock(body)) == 0 and matter.at(:ore(body)) == 0 { return 0 }
  portion(matter.at(:factories(body)), sunlight.at_planet(body), full_daylight)
}

pub spec fn power_wanted(matter: Matter, sunlight: Sunlight) -> Int {
  Body.all.sum(body => working_factories(matter, sunlight, body)) * gigawatts_per_megaton
}

// The part of the supply that the factories on all the planets can take.
pub fn usable_power(matter: Matter, sunlight: Sunlight, supply: Int) -> Int {
  require supply >= 0
  claim result == min(supply, power_wanted(matter, sunlight))

  working = Body.all.sum(body => working_factories(matter, sunlight, body))
  if working > supply / gigawatts_per_megaton { supply } else { working * gigawatts_per_megaton }
}

// Works one decade on every planet. They share the supply in proportion to their working factories.
pub fn work(
  edit matter: Matter,
  sunlight: Sunlight,
  supply: Int,
  split: Split,
  plans: [Plan],
  decade: Int,
) -> List<Shift> {
  require supply >= 0

  // The planets get the whole supply, or else all that their factories can use.
  claim result.sum(shift => shift.power) == min(supply, power_wanted(old matter, sunlight))
  claim every shift in result { keeps_to(shift, split) }
  claim account_for(result, old matter, matter, decade + 1)
  claim only_launches(old matter, matter, plans, decade)

  // No planet is given more than its factories can use in its own daylight.
  claim every shift in result {
    shift.power <= working_factories(old matter, sunlight, shift.body) * gigawatts_per_megaton
  }

  // Nor is any planet worked by another's factories.
  claim every body: Body {
    jobs.least_energy_on(body, old matter, matter)
      <= working_factories(old matter, sunlight, body) * gigawatts_per_megaton
  }

  working = Body.all.map(body => working_factories(matter, sunlight, body))
  var power_left = usable_power(matter, sunlight, supply), shifts = List<Shift>()
  for index, body in Body.all {
    invariant 0 <= power_left <= working[index..].sum() * gigawatts_per_megaton
    invariant shifts.sum(shift => shift.power) + power_left
      == min(supply, working.sum() * gigawatts_per_megaton)
    invariant account_for(shifts, old matter, matter, decade + 1)
    invariant only_launches(old matter, matter, plans, decade)
    invariant every shift in shifts {
      keeps_to(shift, split) and shift.power <= working[Int(shift.body)] * gigawatts_per_megaton
    }

    invariant every each: Body {
      jobs.least_energy_on(each, old matter, matter)
        <= if Int(each) < index { working[Int(each)] * gigawatts_per_megaton } else { 0 }
    }

    if working[index] == 0 { continue }
    power = planet_share(power_left, working[index], working[index..].sum())
    power_left -= power
    shifts.push(work_shift(edit matter, body, power, split, plans, decade))
  }

  shifts
}

// One planet's part of the power that's left for it and the planets after it.
fn planet_share(power: Int, working: Int, all_working: Int) -> Int {
  proved require 0 < working <= all_working and 0 <= power <= all_working * gigawatts_per_megaton

  // Rounding leaves neither this planet nor the others with more than they can use.
  claim 0 <= result <= working * gigawatts_per_megaton
  claim 0 <= power - result <= (all_working - working) * gigawatts_per_megaton

  portion(power, working, all_working)
}

// Ore can be used in the decade that it's mined. If it's short, copying gets it first.
fn work_shift(
  edit matter: Matter,
  body: Body,
  power: Int,
  split: Split,
  plans: [Plan],
  decade: Int,
) -> Shift {
  require power >= 0
  claim result.body == body and result.power == power and keeps_to(result, split)
  claim result.mined.energy == jobs.mining_energy(old matter, matter)
  claim result.copied.energy == jobs.copying_energy(old matter, matter)
  claim result.launched.energy == jobs.launching_energy(old matter, matter, decade + 1)
  claim only_launches(old matter, matter, plans, decade)
  claim every each: Body {
    jobs.least_energy_on(each, old matter, matter) <= if each == body { power } else { 0 }
  }

  mined = jobs.mine(edit matter, body, portion(power, split.mining, 100))
  copied = jobs.copy_factories(edit matter, body, portion(power, split.copying, 100))
  launched = jobs.launch(edit matter, body, portion(power, split.launching(), 100), plans, decade)
  Shift { body, power, mined, copied, launched, ran_out_of_ore: matter.at(:ore(body)) == 0 }
}

// If each planet keeps to the split, so do all of them together.
pub proof fn totals_keep_to(shifts: [Shift], split: Split, supply: Int) {
  require every shift in shifts { keeps_to(shift, split) }
  require shifts.sum(shift => shift.power) <= supply
  claim shifts.sum(shift => shift.mined.energy) * 100 <= supply * split.mining
  claim shifts.sum(shift => shift.copied.energy) * 100 <= supply * split.copying
  claim shifts.sum(shift => shift.launched.energy) * 100 <= supply * split.launching()

  if shifts.last() is some(last) {
    totals_keep_to(shifts[..shifts.size - 1], split, supply - last.power)
  }
}
