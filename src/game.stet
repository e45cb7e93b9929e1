// The state of a game, the orders that change it, and the passing of a decade.
import ./aftermath { Aftermath }
import ./climate { Temperature }
import ./jobs { Plan }
import ./light { Sunlight }
import ./matter { Matter }
import ./solar { Body, Percent, Ring, portion }
import ./transport
import ./works { Shift, Split }

pub const first_year = 2100
pub const last_decade = 50
pub const goal_percent = 90

// The first factories come with reactors that can just run them, and that never wear out.
const first_factories = 1_000_000
pub const reactor_power = first_factories * works.gigawatts_per_megaton

pub type Decade = Int where 0 <= it <= last_decade

pub fn year_of(decade: Int) -> Int { first_year + 10 * decade }

pub type Game {
  pub readonly matter: Matter,
  pub readonly decade: Decade = 0,
  pub readonly temperature: Temperature = climate.unshaded,
  pub readonly coldest: Temperature = climate.unshaded,
  pub readonly most_captured: solar.Power = 0,
  pub readonly split: Split = Split { mining: 35, copying: 25 },
  pub readonly plans: List<Plan> = [],
  pub readonly last_record: Record? = none,
  // The split or the plans have changed since the last decade, even if they've been restored.
  pub readonly has_changed_split_or_plans: Bool = false,
}
  // Nothing is still in transit after it's due.
  claim every shipment in @matter.shipments { shipment.due > @decade }

  // A change of the split or the plans is noted, nothing else is, and only a new decade forgets it.
  claim every method except [advance] {
    @has_changed_split_or_plans
      == (old @has_changed_split_or_plans or @split != old @split or @plans != old @plans)
  }

pub fn Game.new() -> Game {
  var matter = Matter.new()
  matter.move(:rock(:mercury), :ore(:mercury), first_factories)
  matter.move(:ore(:mercury), :factories(:mercury), first_factories)
  Game { matter }
}

pub fn Game.sunlight(self) -> Sunlight { Sunlight.through(@matter.collectors()) }

pub fn power_supply(sunlight: Sunlight) -> Int {
  // It's the light that didn't escape, counted once, and the reactors' 1 EW.
  claim result == solar.sun_output - sunlight.escaping + 1_000_000_000

  sunlight.captured() + reactor_power
}

pub fn Game.is_frozen(self) -> Bool { climate.is_frozen(@temperature) }

pub fn Game.aftermath(self) -> Aftermath {
  Aftermath { matter: @matter, temperature: @temperature, decade: @decade }
}

pub type Ending =
  | won
  | frozen
  // Time is up, with too little of the light caught.
  | short_of_goal
  // Time is up with enough caught, but home would freeze if that light lasted.
  | too_dark
  // Time is up, and home freezes in this decade of the aftermath.
  | doomed(Int)

pub fn Game.ending(self) -> Ending? {
  claim (result == :frozen) == @is_frozen()
  claim if @decade == last_decade { result is not none }
  claim if result is some(:short_of_goal | :too_dark | :doomed(_)) { @decade == 50 }

  // No ending leaves out a freeze that's still to come, or makes one up.
  claim if result is some(:won | :short_of_goal | :too_dark) { @aftermath().freeze() is none }
  claim if result is some(:doomed(decade)) { @aftermath().freeze()?.decade == decade }

  // It's won just when no more than a tenth of the light escapes, and home is and stays unfrozen,
  // both in this light and in the aftermath.
  claim (result == :won)
    == (light.light_past(@matter.collectors(), solar.ring_count) <= solar.sun_output / 10
      and @temperature >= 0
      and climate.settles_at(light.daylight_at(@matter.collectors(), solar.home_distance)) >= 0
      and @aftermath().freeze() is none)

  // Time is up short of the goal just when more than a tenth escapes.
  claim if result is some(:short_of_goal | :too_dark) {
    (result == :short_of_goal)
      == (light.light_past(@matter.collectors(), solar.ring_count) > solar.sun_output / 10)
  }

  if @is_frozen() { return :frozen }
  sunlight = @sunlight()
  if meets_goal(sunlight) and @aftermath().freeze() is none { return :won }
  if @decade < last_decade { return none }
  if @aftermath().freeze() is some(freeze) { return :doomed(freeze.decade) }
  if catches_enough(sunlight) { :too_dark } else { :short_of_goal }
}

pub spec fn Game.is_in_play(self) -> Bool { @decade < last_decade and @ending() is none }

pub fn catches_enough(sunlight: Sunlight) -> Bool {
  sunlight.captured() >= solar.sun_output / 100 * goal_percent
}

// It doesn't count if home is only still warm because its oceans are slow to cool.
pub fn meets_goal(sunlight: Sunlight) -> Bool {
  catches_enough(sunlight) and not climate.is_frozen(climate.settles_at(sunlight.at_home()))
}

// What happened in a decade, and the sunlight that it ran under.
pub data Record {
  sunlight: Frozen<Sunlight>,
  supply: Int,
  split: Split,
  shifts: List<Shift>,
  worn: Int,
}

// Plays one decade, under the sunlight that it begins with.
pub fn Game.advance(edit self) -> Record {
  proved require @decade < last_decade
  claim @decade == old @decade + 1

  // It leaves the orders as they were, and becomes the decade that they've stood since.
  claim @split == old @split and @plans == old @plans
  claim @last_record == result and not @has_changed_split_or_plans

  // The decade has the light that the rings stop as it begins, and the reactors' power.
  claim result.supply
    == solar.sun_output
      - light.light_past((old @matter).collectors(), solar.ring_count)
      + reactor_power

  // The planets get all of that, or else all that their factories can use.
  claim result.shifts.sum(shift => shift.power)
    == min(result.supply, works.power_wanted(old @matter, (old self).sunlight()))

  // What was really mined, copied and launched costs no more than each job's share of that.
  claim works.account_for(result.shifts, old @matter, @matter, @decade)
  claim jobs.mining_energy(old @matter, @matter) * 100 <= result.supply * (old @split).mining
  claim jobs.copying_energy(old @matter, @matter) * 100 <= result.supply * (old @split).copying
  claim jobs.launching_energy(old @matter, @matter, @decade) * 100
    <= result.supply * (old @split).launching()

  // Nothing lands early.
  claim every shipment in old @matter.shipments {
    if shipment.due > @decade { @matter.shipments.has(shipment) }
  }

  // All that sets out is salvage and planned launches, due one trip after the decade ends.
  claim every shipment in @matter.shipments {
    (old @matter).shipments.has(shipment)
      or transport.is_salvage(shipment, @decade)
      or jobs.is_launch(shipment, old @plans, old @decade)
  }

  // Each planet works, and home warms or cools, in the daylight at its own distance.
  claim every shift in result.shifts {
    shift.power * light.full_daylight
      <= (old @matter).at(:factories(shift.body))
        * light.daylight_at((old @matter).collectors(), shift.body.distance)
        * works.gigawatts_per_megaton
  }

  claim @temperature == climate.after_decade(
    old @temperature,
    light.daylight_at((old @matter).collectors(), solar.home_distance),
  )

  sunlight = @sunlight()
  supply = power_supply(sunlight)
  worn = transport.wear_rings(edit @matter, @decade)
  prove jobs.launching_energy(old @matter, @matter, @decade + 1) == 0
  shifts = works.work(edit @matter, sunlight, supply, @split, @plans, @decade)
  prove works.account_for(shifts, old @matter, @matter, @decade + 1)
  proof works.totals_keep_to(shifts, @split, supply)
  @temperature = climate.after_decade(@temperature, sunlight.at_home())
  @coldest = min(@coldest, @temperature)
  @decade += 1
  spec undelivered = @matter
  @matter.deliver(@decade)
  prove jobs.launching_energy(undelivered, @matter, @decade) == 0
  @most_captured = max(@most_captured, @sunlight().captured())
  record = Record { sunlight: Frozen.of(sunlight), supply, split: @split, shifts, worn }
  @last_record = record
  @has_changed_split_or_plans = false
  record
}

// An order that takes effect at once.
pub type Order =
  | split(Split)
  | build(Plan)
  | stop(Ring)
  | stop_all
  | scrap_ring(Ring)
  | scrap_factories(body: Body, percent: Percent)
  | send(from: Body, to: Body, percent: Percent)

pub table Refusal | message: Str {
  not_planned     | "You aren't building that ring."
  empty_ring      | "That ring has no collectors to scrap."
  no_factories    | "There aren't enough factories there."
  same_planet     | "Those factories are there already."
  last_factories  | "Those are your last factories, and nothing else can make more."
}

// What an order does to the matter. None of them builds anything.
spec fn is_carried_out(order: Order, before: Matter, after: Matter, decade: Int) -> Bool {
  match order {
    :split(_) | :build(_) | :stop(_) | :stop_all => after == before

    // The whole ring leaves at once.
    :scrap_ring(ring) => after.shipments.last() is some(shipment)
      and after.has_shipped(before, shipment)
      and shipment.from == :collectors(ring)
      and shipment.mass == before.at(:collectors(ring))
      and transport.is_salvage(shipment, decade)
    :scrap_factories(body, percent) => {
      after.has_moved(
        before,
        :factories(body),
        :ore(body),
        before.at(:factories(body)) * percent / 100,
      )
    }
    :send(from, to, percent) => after.shipments.last() is some(shipment)
      and after.has_shipped(before, shipment)
      and shipment.from == :factories(from)
      and shipment.to == :factories(to)
      and shipment.mass == before.at(:factories(from)) * percent / 100
      and shipment.due == decade + transport.travel_decades(from.distance, to.distance)
  }
}

pub fn Game.obey(edit self, order: Order) {
  claim if fails { identical(self, old self) }
  claim @decade == old @decade and @temperature == old @temperature
  claim if succeeds { is_carried_out(order, old @matter, @matter, @decade) }
  claim if order is :stop_all {
    succeeds and identical(self, Game {
      ..old self,
      plans: [],
      has_changed_split_or_plans: old @has_changed_split_or_plans or not (old @plans).is_empty(),
    })
  }

  (earlier_split, earlier_plans) = (@split, @plans)
  match order {
    :split(split) => @split = split
    :build(plan) => match @plans.find_where(each => each.ring == plan.ring) {
      some(index) => @plans[index] = plan
      none => @plans.push(plan)
    }
    :stop(ring) => {
      if not @plans.any(plan => plan.ring == ring) { fail Refusal.not_planned }
      @plans.retain(plan => plan.ring != ring)
    }
    :stop_all => @plans.clear()
    :scrap_ring(ring) => {
      mass = @matter.at(:collectors(ring))
      if mass == 0 { fail Refusal.empty_ring }
      transport.salvage(edit @matter, ring, mass, @decade)
      @plans.retain(plan => plan.ring != ring)
    }
    :scrap_factories(body, percent) => {
      mass = factories_picked(@matter, body, percent)
      if mass == @all_factories() { fail Refusal.last_factories }
      @matter.move(:factories(body), :ore(body), mass)
    }
    :send(from, to, percent) => {
      if from == to { fail Refusal.same_planet }
      mass = factories_picked(@matter, from, percent)
      transport.send_factories(edit @matter, from, to, mass, @decade)
    }
  }

  if @split != earlier_split or @plans != earlier_plans { @has_changed_split_or_plans = true }
}

fn factories_picked(matter: Matter, body: Body, percent: Percent) -> solar.Mass {
  mass = portion(matter.at(:factories(body)), percent, 100)
  if mass == 0 { fail Refusal.no_factories }
  mass
}

// This counts the ones in transit too.
pub fn Game.all_factories(self) -> Int {
  Body.all.sum(body => @matter.at(:factories(body)) + transport.inbound(@matter, :factories(body)))
}
