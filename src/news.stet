// Notices what a decade changed, and what's holding growth back.
import ./climate { climate_at }
import ./depletion
import ./game { Game, Record, catches_enough, meets_goal }
import ./matter { Matter }
import ./solar { Body, sun_output }
import ./units
import ./works { Shift, Split }

table Milestone | captured: Int          | headline: Str {
  first_light   | 1                      | "First light: your collectors have begun to send power."
  millionth     | sun_output / 1_000_000 | "A millionth of the sun is yours: 2,000 times what falls on Earth."
  thousandth    | sun_output / 1000      | "At dawn and dusk, people can see a glittering thread by the sun."
  tenth         | sun_output / 10        | "A tenth of the sun is yours. The rings can be seen at noon."
  half          | sun_output / 2         | "Half of the sun is yours. Far-off astronomers will wonder what happened."
}

pub fn headlines(before: Game, after: Game) -> List<Text> {
  var lines = List<Text>()
  for milestone in Milestone.all {
    if before.most_captured < milestone.captured <= after.most_captured {
      lines.push(milestone.headline)
    }
  }

  for body in Body.all {
    if planet_headline(before, after, body) is some(line) { lines.push(line) }
    if has_landing(before, after, body) { lines.push("Factories have landed on {body.title}.") }
  }

  climate = climate_at(after.temperature)
  if climate != climate_at(before.temperature) {
    lines.push("Home is now {climate.name}. {climate.description}")
  }

  lines
}

fn has_landing(before: Game, after: Game, body: Body) -> Bool {
  before.matter.shipments.any(each => each.to == :factories(body) and each.due <= after.decade)
}

fn planet_headline(before: Game, after: Game, body: Body) -> Text? {
  match try depletion.between(before, after, body) {
    :half_gone => "More than half of {body.title} is gone."
    :gone => "{body.title} is gone."
  }
}

pub fn advice(game: Game) -> List<Text> {
  // There's no hint on unused energy once the split or the plans have changed.
  claim if game.has_changed_course { bottleneck_advice never called }

  var lines = List<Text>()
  if catches_enough(game.sunlight()) and game.ending() is none {
    lines.push(
      if meets_goal(game.sunlight()) {
        "You catch enough, but collectors in transit would freeze home."
      } else {
        "You catch enough, but it's no win while home would freeze in this light."
      }
    )
  }

  if game.plans.is_empty() and game.decade > 0 {
    lines.push("You aren't building any ring. Try `build ORBIT TILT`, and see `atlas`.")
  }

  if Body.all.any(body => game.matter.at(:rock(body)) > 0) {
    for body in Body.all {
      if game.matter.at(:rock(body)) == 0 and game.matter.at(:factories(body)) > 0 {
        lines.push(
          if game.matter.at(:ore(body)) > 0 {
            "Factories on {body.title} have only ore left. `send` them on when it runs low."
          } else {
            "Factories on {body.title} have nothing left to mine. `send` them on."
          }
        )
      }
    }
  }

  // The last decade is only a guide if there was work to do, and its orders have stood since.
  record = game.last_record else return lines
  if not game.has_changed_course and not game.plans.is_empty() and not record.shifts.is_empty() {
    if bottleneck_advice(record, game) is some(line) { lines.push(line) }
  }

  lines
}

table Bottleneck | reason: Str              | advice: Str {
  factories      | "for want of factories." | "Copy more."
  ore            | "for want of ore."       | "Mine more."
  room           | "as every plan is met."  | "`build` another."
}

// The energy that went unused in a decade for this reason. A planet that's mined out is left out
// of the want of ore, since no split would help it.
fn wasted(record: Record, matter: Matter, bottleneck: Bottleneck) -> Int {
  shifts = match bottleneck {
    :factories => return record.supply - record.shifts.sum(shift => shift.power)
    :ore => record.shifts.filter(shift => shift.ran_out_of_ore and matter.at(:rock(shift.body)) > 0)
    :room => record.shifts.filter(shift => not shift.ran_out_of_ore)
  }

  shifts.sum(shift => unspent_on_building(shift, record.split))
}

// What copying and launching left of their shares. Those are the jobs that need ore.
fn unspent_on_building(shift: Shift, split: Split) -> Int {
  solar.portion(shift.power, 100 - split.mining, 100) - shift.copied.energy - shift.launched.energy
}

// Names the worst bottleneck, if it wasted more than a fifth of the energy.
fn bottleneck_advice(record: Record, game: Game) -> Text? {
  worst = Bottleneck.all.max_by(bottleneck => wasted(record, game.matter, bottleneck)) else never
  waste = wasted(record, game.matter, worst)
  if waste <= record.supply / 5 { return none }
  hint = "{units.percent(waste, record.supply)} of your energy went unused {worst.reason}"
  if worst == :factories and not can_copy_more(game) { hint } else { "{hint} {worst.advice}" }
}

fn can_copy_more(game: Game) -> Bool {
  sunlight = game.sunlight()
  game.split.copying < 100 and Body.all.any(body => {
    game.matter.at(:rock(body)) > 0 and works.working_factories(game.matter, sunlight, body) > 0
  })
}
