// The reports that the player can ask for.
import unicode
import ./climate
import ./game { Game, goal_percent, last_decade, power_supply, year_of }
import ./light { full_daylight }
import ./session
import ./solar { Body, Ring, sun_output }
import ./transport
import ./units

// The first column is aligned left, and the others right.
fn grid(rows: [List<Text>]) -> Text {
  alignments = List.filled_by(rows[0].size, column => {
    if column == 0 { unicode.Align.left } else { unicode.Align.right }
  })

  copy unicode.format_table(rows, alignments).trim_end()
}

fn daylight(amount: light.Daylight) -> Text { units.percent(amount, full_daylight) }

pub fn status(game: Game) -> Text {
  sunlight = game.sunlight()
  captured = sunlight.captured()
  var sections: List<Text> = [
    """
      === {year_of(game.decade)}, with {(last_decade - game.decade).with_noun("decade")} left ===
      Sun     {units.bar(captured, sun_output, 20)} {units.share_of_sun(captured)} caught, of a goal of {goal_percent}%
      Energy  {units.power(power_supply(sunlight))}: {units.split(game.split)}
      Home    {home_summary(game)}
      """,
  ]
  if planet_table(game) is some(planets) { sections.push(planets) }
  if ring_table(game) is some(rings) { sections.push(rings) }
  if freeze_notice(game) is some(notice) { sections.push(notice) }
  sections.join("\n\n")
}

fn home_summary(game: Game) -> Text {
  "{units.temperature(game.temperature)} and {climate.climate_at(game.temperature).name}, "
    + "in {daylight(game.sunlight().at_home())} of its daylight"
}

pub fn freeze_notice(game: Game) -> Text? {
  if game.is_frozen() { return none }
  "DANGER: On your present orders, home freezes in {year_of(try session.freeze_decade(game))}."
}

// Lists the planets that have factories or ore, or factories on the way.
fn planet_table(game: Game) -> Text? {
  sunlight = game.sunlight()
  var rows: List<List<Text>> = [["Planet", "Rock left", "Ore", "Factories", "Arriving", "Daylight"]]
  for body in Body.all {
    (ore, factories) = (game.matter.at(:ore(body)), game.matter.at(:factories(body)))
    arriving = transport.inbound(game.matter, :factories(body))
    if ore + factories + arriving == 0 { continue }
    rows.push([
      body.title,
      units.percent(game.matter.at(:rock(body)), body.rock),
      units.mass(ore),
      units.mass(factories),
      units.mass(arriving),
      daylight(sunlight.daylight_behind(body.behind)),
    ])
  }

  if rows.size > 1 { grid(rows) } else { none }
}

// Lists the planned rings in the order that they're filled, and then any others that are in use.
fn ring_table(game: Game) -> Text? {
  var rows: List<List<Text>> = [["Ring", "Plan", "Full", "Catches", "Arriving"]]
  for plan in game.plans { rows.push(ring_row(game, plan.ring, "{plan.percent}%")) }
  for ring in solar.rings {
    mass = game.matter.at(:collectors(ring)) + transport.inbound(game.matter, :collectors(ring))
    if mass > 0 and not game.plans.any(plan => plan.ring == ring) {
      rows.push(ring_row(game, ring, "stopped"))
    }
  }

  if rows.size > 1 { grid(rows) } else { none }
}

fn ring_row(game: Game, ring: Ring, plan: Str) -> List<Text> {
  [
    units.ring(ring),
    plan,
    units.percent(game.matter.at(:collectors(ring)), ring.capacity()),
    units.power(game.sunlight().caught_by(ring)),
    units.mass(transport.inbound(game.matter, :collectors(ring))),
  ]
}
