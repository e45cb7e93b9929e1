// Notices what's holding growth or a win back, for the hints that end the status.
import ./game { Game, Record, catches_enough, meets_goal }
import ./matter { Matter }
import ./solar { Body }
import ./units
import ./works { Shift, Split }

pub fn for_game(game: Game) -> List<Text> {
  // There's no hint on unused energy once the split or the plans have changed.
  claim if game.has_changed_split_or_plans { unused_energy_hint never called }

  var lines = List<Text>()
  if goal_hint(game) is some(line) { lines.push(line) }
  if no_plan_hint(game) is some(line) { lines.push(line) }
  lines.append(Body.all.filter_map(body => mined_out_hint(game.matter, body)))
  if record_to_go_by(game) is some(record) and unused_energy_hint(record, game) is some(line) {
    lines.push(line)
  }

  lines
}

// Says why the game goes on, though the rings catch enough.
fn goal_hint(game: Game) -> Text? {
  sunlight = game.sunlight()
  if not catches_enough(sunlight) or game.ending() is not none { return none }
  if meets_goal(sunlight) {
    "You catch enough, but collectors in transit would freeze home."
  } else {
    "You catch enough, but it's no win while home would freeze in this light."
  }
}

fn no_plan_hint(game: Game) -> Text? {
  if game.decade == 0 or not game.plans.is_empty() { return none }
  "You aren't building any ring. Try `build ORBIT TILT`, and see `atlas`."
}

// Factories on a planet with no rock should move on, if there's rock anywhere else.
fn mined_out_hint(matter: Matter, body: Body) -> Text? {
  if matter.at(:rock(body)) > 0 or matter.at(:factories(body)) == 0 { return none }
  if Body.all.all(other => matter.at(:rock(other)) == 0) { return none }
  if matter.at(:ore(body)) > 0 {
    "Factories on {body.title} have only ore left. `send` them on when it runs low."
  } else {
    "Factories on {body.title} have nothing left to mine. `send` them on."
  }
}

// The last decade is only a guide if there was work to do, and its orders have stood since.
fn record_to_go_by(game: Game) -> read Record? {
  if game.has_changed_split_or_plans or game.plans.is_empty() { return none }
  record = try game.last_record
  if record.shifts.is_empty() { none } else { record }
}

table Bottleneck | reason: Str              | suggestion: Str {
  factories      | "for want of factories." | "Copy more."
  ore            | "for want of ore."       | "Mine more."
  room           | "as every plan is met."  | "`build` another."
}

// The energy that went unused in a decade for this reason. A planet that's mined out is left out
// of the want of ore, since no split would help it.
fn wasted(record: Record, matter: Matter, bottleneck: Bottleneck) -> Int {
  shifts = match bottleneck {
    :factories => return record.supply - record.shifts.sum(shift => shift.power)
    :ore => record.shifts.filter(shift => shift.ran_out_of_ore and matter.at(:rock(shift.body)) > 0)
    :room => record.shifts.filter(shift => not shift.ran_out_of_ore)
  }

  shifts.sum(shift => unspent_on_building(shift, record.split))
}

// What copying and launching left of their shares. Those are the jobs that need ore.
fn unspent_on_building(shift: Shift, split: Split) -> Int {
  solar.portion(shift.power, 100 - split.mining, 100) - shift.copied.energy - shift.launched.energy
}

// Names the worst bottleneck, if it wasted more than a fifth of the energy.
fn unused_energy_hint(record: Record, game: Game) -> Text? {
  worst = Bottleneck.all.max_by(bottleneck => wasted(record, game.matter, bottleneck)) else never
  waste = wasted(record, game.matter, worst)
  if waste <= record.supply / 5 { return none }
  hint = "{units.percent(waste, record.supply)} of your energy went unused {worst.reason}"
  if worst == :factories and not can_copy_more(game) { hint } else { "{hint} {worst.suggestion}" }
}

fn can_copy_more(game: Game) -> Bool {
  sunlight = game.sunlight()
  game.split.copying < 100 and Body.all.any(body => {
    game.matter.at(:rock(body)) > 0 and works.working_factories(game.matter, sunlight, body) > 0
  })
}
