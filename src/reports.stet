// The reports that the player can ask for.
import unicode
import ./climate
import ./depletion
import ./forecast
import ./game { Game, Record, goal_percent, last_decade, power_supply, year_of }
import ./hints
import ./jobs
import ./light { full_daylight }
import ./matter { Place, Shipment }
import ./solar { Body, Orbit, Ring, Tilt, sun_output }
import ./transport
import ./units
import ./works

// The first column is aligned left, and the others right.
fn grid(rows: [List<Text>]) -> Text {
  alignments = List.filled_by(rows[0].size, column => {
    if column == 0 { unicode.Align.left } else { unicode.Align.right }
  })

  copy unicode.format_table(rows, alignments).trim_end()
}

fn daylight(amount: light.Daylight) -> Text { units.percent(amount, full_daylight) }

pub fn status(game: Game) -> Text {
  sunlight = game.sunlight()
  captured = sunlight.captured()
  var sections: List<Text> = [
    """
      === {year_of(game.decade)}, with {(last_decade - game.decade).with_noun("decade")} left ===
      Sun     {units.bar(captured, sun_output, 20)} {units.share_of_sun(captured)} caught, of a goal of {goal_percent}%
      Energy  {units.power(power_supply(sunlight))}: {units.split(game.split)}
      Home    {home_summary(game)}
      """,
  ]
  if planet_table(game) is some(planets) { sections.push(planets) }
  if ring_table(game) is some(rings) { sections.push(rings) }
  if game.ending() is none {
    var notices = hints.for_game(game).map(line => "Hint: {line}")
    if freeze_notice(game) is some(notice) { notices.push(notice) }
    if not notices.is_empty() { sections.push(notices.join("\n")) }
  }

  sections.join("\n\n")
}

fn home_summary(game: Game) -> Text {
  "{units.temperature(game.temperature)} and {climate.climate_at(game.temperature).name}, "
    + "in {daylight(game.sunlight().at_home())} of its daylight"
}

pub fn freeze_notice(game: Game) -> Text? {
  if game.is_frozen() { return none }
  freeze = try forecast.coming_freeze(game)
  "DANGER: On your present orders, home freezes in {year_of(freeze.decade)}."
}

// Lists the planets that have factories or ore, or factories on the way.
fn planet_table(game: Game) -> Text? {
  sunlight = game.sunlight()
  var rows: List<List<Text>> = [["Planet", "Rock left", "Ore", "Factories", "Arriving", "Daylight"]]
  for body in Body.all {
    (ore, factories) = (game.matter.at(:ore(body)), game.matter.at(:factories(body)))
    arriving = transport.inbound(game.matter, :factories(body))
    if ore + factories + arriving == 0 { continue }
    rows.push([
      body.title,
      units.percent(game.matter.at(:rock(body)), body.rock),
      units.mass(ore),
      units.mass(factories),
      units.mass(arriving),
      daylight(sunlight.at_planet(body)),
    ])
  }

  if rows.size > 1 { grid(rows) } else { none }
}

// Lists the planned rings in the order that they're filled, and then any others that are in use.
fn ring_table(game: Game) -> Text? {
  var rows: List<List<Text>> = [["Ring", "Plan", "Full", "Catches", "Arriving"]]
  for plan in game.plans { rows.push(ring_row(game, plan.ring, "{plan.percent}%")) }
  for ring in solar.rings {
    mass = game.matter.at(:collectors(ring)) + transport.inbound(game.matter, :collectors(ring))
    if mass > 0 and not game.plans.any(plan => plan.ring == ring) {
      rows.push(ring_row(game, ring, "stopped"))
    }
  }

  if rows.size > 1 { grid(rows) } else { none }
}

fn ring_row(game: Game, ring: Ring, plan: Str) -> List<Text> {
  [
    units.ring(ring),
    plan,
    units.percent(game.matter.at(:collectors(ring)), ring.capacity()),
    units.power(game.sunlight().caught_by(ring)),
    units.mass(transport.inbound(game.matter, :collectors(ring))),
  ]
}

// Follows the light outward from the sun, past each orbit and planet.
pub fn light_path(game: Game) -> Text {
  sunlight = game.sunlight()
  var header: List<Text> = ["Tilt"]
  header.extend(Tilt.all.map(tilt => "{tilt.degrees}°"))
  header.push("Caught")
  var rows: List<List<Text>> = [header]
  for orbit in Orbit.all {
    rings = solar.rings.filter(ring => ring.orbit == orbit)
    var row: List<Text> = ["{orbit.label} AU"]
    row.extend(rings.map(ring => fill_cell(game.matter.at(:collectors(ring)), ring.capacity())))
    row.push(units.share_of_sun(rings.sum(ring => sunlight.caught_by(ring))))
    rows.push(row)
  }

  lines = grid(rows).lines().map(line => copy line)
  var map: List<Text> = [lines[0]]
  for orbit in Orbit.all {
    map.push(lines[Int(orbit) + 1])
    planets = planets_behind(orbit)
    if not planets.is_empty() {
      map.push("   o  {planets.join(", ")}: {daylight(sunlight.daylight_behind(orbit))} daylight")
    }
  }

  var sections: List<Text> = ["How full each ring is, going outward from the sun:", map.join("\n")]
  if catch_table(game) is some(catches) { sections.push(catches) }
  sections.push(grid([
    ledger_row("Captured", sunlight.captured()),
    ledger_row("Escaping", sunlight.escaping),
    ledger_row("The sun's output", sun_output),
  ]))
  sections.join("\n\n")
}

fn fill_cell(mass: Int, capacity: Int) -> Text {
  percent = solar.portion(100, mass, capacity)
  (if mass == 0 { "." } else if percent == 0 { "<1%" } else { "{percent}%" }).pad_start(4)
}

fn planets_behind(orbit: Orbit) -> List<Str> {
  if orbit == solar.home_is_behind { return ["HOME"] }
  Body.all.filter(body => body.behind == orbit).map(body => body.title)
}

fn ledger_row(label: Str, gigawatts: Int) -> List<Text> {
  [label, "{gigawatts.with_commas()} GW", units.share_of_sun(gigawatts)]
}

fn catch_table(game: Game) -> Text? {
  sunlight = game.sunlight()
  var rows: List<List<Text>> = [["Ring", "Catches", "Of the sun", "Lost to shade"]]
  for ring in solar.rings {
    mass = game.matter.at(:collectors(ring))
    if mass == 0 { continue }
    caught = sunlight.caught_by(ring)
    unshaded = light.unshaded_catch(ring, mass)
    lost = 100 - (caught.mul_div(100, unshaded, :half_even) else panic("a megaton catches light"))
    rows.push([units.ring(ring), units.power(caught), units.share_of_sun(caught), "{lost}%"])
  }

  if rows.size > 1 { grid(rows) } else { none }
}

pub fn home(game: Game) -> Text {
  sunlight = game.sunlight()
  settled = climate.settles_at(sunlight.at_home())
  var sections: List<Text> = [
    """
      Home is {home_summary(game)}.
      {climate.climate_at(game.temperature).description}
      In this light it settles at {units.temperature(settled)}, going half way there each decade.
      It freezes below 0 °C, and needs about 81% of its daylight to stay above that.
      """,
  ]

  var rows: List<List<Text>> = [["Shaded by", "Daylight taken"]]
  for ring in solar.rings {
    shade = sunlight.shade_on_home(ring)
    if shade > 0 { rows.push([units.ring(ring), daylight(shade)]) }
  }

  if rows.size > 1 { sections.push(grid(rows)) }
  if game.ending() is none {
    sections.push(
      freeze_notice(game) else "On your present orders, the game ends with home unfrozen."
    )
  }

  sections.join("\n\n")
}

pub fn transit(game: Game) -> Text {
  if game.matter.shipments.is_empty() { return "Nothing is in transit." }
  var rows: List<List<Text>> = [["Cargo", "Mass", "Arrives"]]
  for shipment in game.matter.shipments.sorted_by(shipment => shipment.due) {
    rows.push([cargo(shipment), units.mass(shipment.mass), "{year_of(shipment.due)}"])
  }

  grid(rows)
}

fn cargo(shipment: Shipment) -> Text {
  kind = match shipment.to {
    :collectors(_) => "Collectors"
    :factories(_) => "Factories"
    :ore(_) => "Salvage"
    :rock(_) | :dust => panic("nothing is shipped there")
  }

  "{kind} from {location(shipment.from)} to {location(shipment.to)}"
}

fn location(place: Place) -> Text {
  match place {
    :rock(body) | :ore(body) | :factories(body) => body.title
    :collectors(ring) => units.ring(ring)
    :dust => panic("dust is never shipped")
  }
}

pub fn energy(game: Game) -> Text {
  record = game.last_record else return "No decade has passed yet."
  var rows: List<List<Text>> = [["Job", "Share", "Spent", "Made"]]
  for shift in record.shifts {
    rows.push(["{shift.body.title}, given {units.power(shift.power)}"])
    rows.push(job_row("mining", record.split.mining, shift.mined, shift.power))
    rows.push(job_row("copying", record.split.copying, shift.copied, shift.power))
    rows.push(job_row("launching", record.split.launching(), shift.launched, shift.power))
  }

  given = record.shifts.sum(shift => shift.power)
  summary = """
    In the {year_of(game.decade - 1)}s you had {units.power(record.supply)}. Factories could take {units.percent(given, record.supply)}, and spent {share_spent(record)}.
    Collectors that wore out: {units.mass(record.worn)}. Half of their mass is salvaged.
    """
  if record.shifts.is_empty() { summary } else { "{summary}\n\n{grid(rows)}" }
}

fn share_spent(record: Record) -> Text {
  units.percent(record.shifts.sum(shift => shift.spent()), record.supply)
}

fn job_row(job: Str, share: Int, output: jobs.Output, power: Int) -> List<Text> {
  spent = if power == 0 { 0 } else { output.energy.mul_div(100, power, :half_even) else never }
  ["  {job}", "{share}%", "{spent}%", units.mass(output.mass)]
}

pub fn mass_ledger(game: Game) -> Text {
  matter = game.matter
  var rows = List<List<Text>>(), mined = 0
  for body in Body.all {
    taken = body.rock - matter.at(:rock(body))
    if taken > 0 { rows.push(mass_row("Mined from {body.title}", taken)) }
    mined += taken
  }

  uses = [
    ("Ore", Body.all.sum(body => matter.at(:ore(body)))),
    ("Factories", Body.all.sum(body => matter.at(:factories(body)))),
    ("Collectors", matter.collectors().sum()),
    ("In transit", matter.shipments.sum(shipment => shipment.mass)),
    ("Worn to dust", matter.at(:dust)),
  ]
  rows.append([mass_row("Total mined", mined), []])
  rows.extend(uses.map(((label, mass)) => mass_row(label, mass)))
  rows.push(mass_row("Total accounted for", uses.sum(use => use.1)))
  grid(rows)
}

fn mass_row(label: Str, megatons: Int) -> List<Text> {
  [label, "{megatons.with_commas()} Mt", units.mass(megatons)]
}

// The table stops after this many decades, and the lines below it look to the end.
pub fn ahead(game: Game, decades: Int) -> Text {
  require decades >= 1

  if game.ending() is not none { return "The game is over, so there's nothing ahead." }
  games = forecast.decade_by_decade(game)
  var rows: List<List<Text>> = [["Year", "Caught", "Spent", "Home"]]
  for future in games[1..].first_items(decades) {
    rows.push([
      "{year_of(future.decade)}",
      units.share_of_sun(future.sunlight().captured()),
      share_spent(future.last_record else panic("a decade has passed")),
      units.temperature(future.temperature),
    ])
  }

  lines = planets_running_out(games) + [prospect(games[games.size - 1])]
  "{grid(rows)}\n\n{lines.join("\n")}"
}

// Soonest first, and then nearest the sun.
fn planets_running_out(games: [Game]) -> List<Text> {
  var lines = List<Text>()
  for index in 1..games.size {
    for body in Body.all {
      (before, after) = (games[index - 1], games[index])
      if depletion.between(before, after, body) == :gone {
        lines.push("{body.title} runs out in {year_of(after.decade)}.")
      }
    }
  }

  lines
}

fn prospect(ended: Game) -> Text {
  year = year_of(ended.decade)
  captured = units.share_of_sun(ended.sunlight().captured())
  time_is_up = "Left to run, time is up in {year} with {captured} caught."
  match ended.ending() else panic("a game that's left to run ends") {
    :won => "Left to run, you win in {year}."
    :frozen => "Left to run, home freezes in {year}."
    :doomed(freeze) => "Left to run, home freezes in {year_of(freeze)}."
    :short_of_goal => time_is_up
    :too_dark => "{time_is_up}\nThat's no win, since home would freeze if that light lasted."
  }
}

pub fn atlas() -> Text {
  """
    {orbit_atlas()}

    {tilt_atlas()}
    A ring covers 22% of the sky, and the six tilts together cover all of it. They
    all cross the same 4%, and neighbors share another 2%, so their shade overlaps.
    Home is at 1 AU, so no ring at 1.2 AU can shade it.

    {planet_atlas()}
    Costs are the GW that handle 1 Mt in a decade. Copying costs {jobs.copy_cost}, and 1 Mt of
    factories can use {works.gigawatts_per_megaton} GW in full daylight. A trip takes a decade, and one more
    for every 2 AU. Launches leave at the end of the decade that makes them.
    """
}

fn orbit_atlas() -> Text {
  var rows: List<List<Text>> = [["Orbit", "GW per Mt", "Wear per decade", "A full ring"]]
  for orbit in Orbit.all {
    ring = Ring { orbit, tilt: :flat }
    yield = light.unshaded_catch(ring, ring.capacity()) / ring.capacity()
    rows.push(["{orbit.label} AU", "{yield}", "{orbit.wear}%", units.mass(ring.capacity())])
  }

  grid(rows)
}

fn tilt_atlas() -> Text {
  var tilts: List<Text> = ["Tilt"], shades: List<Text> = ["Daylight it takes from planets behind"]
  for tilt in Tilt.all {
    tilts.push("{tilt.degrees}°")
    shades.push("{light.full_ring_shade_percent(tilt)}%")
  }

  grid([tilts, shades])
}

fn planet_atlas() -> Text {
  var header: List<Text> = ["Planet", "AU", "Rock", "Mining", "Launch to"]
  header.extend(Orbit.all.map(orbit => "{orbit.label}"))
  var rows: List<List<Text>> = [header]
  for body in Body.all {
    distance = "{body.distance / 100}.{(body.distance % 100).zero_pad(2)}"
    var row: List<Text> = [
      body.title,
      distance,
      units.mass(body.rock),
      "{jobs.mining_cost(body)}",
      "",
    ]
    row.extend(Orbit.all.map(orbit => "{jobs.launch_cost(body, orbit)}"))
    rows.push(row)
  }

  grid(rows)
}
