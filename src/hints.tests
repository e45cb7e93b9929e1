import ./commands
import ./fixtures { add_collectors, add_factories, balanced, build, play, played, polar }
import ./game { short_of_factories, staged }
import ./solar { Percent, Ring }
import ./transport
import ./works { Split }

fn only_hint(game: Game) -> Text {
  lines = for_game(game)
  [line] = lines else panic("expected one line, but got {lines}")
  line
}

test "a hint names the bottleneck, if there is one" {
  expect for_game(played([:split(balanced), build(polar)], 8)).is_empty()
  expect only_hint(played([:split(Split { mining: 40, copying: 5 }), build(polar)], 8))
    .ends_with("Copy more.")
  expect only_hint(played([:split(Split { mining: 10, copying: 20 }), build(polar)], 8))
    .ends_with("Mine more.")
  expect only_hint(played([:split(balanced), build(polar, 1)], 15)).ends_with("`build` another.")
}

test "idle factories don't hide a bottleneck elsewhere" {
  var game = played([:split(balanced), build(polar)], 16)
  play(edit game, [:send(:mercury, :venus, 1)], 2)

  // Mercury is still working off its last salvage, which is no reason to mine more.
  expect only_hint(game).starts_with("Factories on Mercury")

  _ = game.advance()
  lines = for_game(game)
  expect lines.size == 2
  expect lines[0] == "Factories on Mercury have nothing left to mine. `send` them on."
  expect lines[1].ends_with("Copy more.")
}

test "a new game gets no hint, but one that goes on without a ring does" {
  var game = Game.new()
  expect for_game(game).is_empty()
  _ = game.advance()
  expect only_hint(game).starts_with("You aren't building any ring.")
}

test "the hint on unused energy ends once the split or the plans are gone" {
  var game = played([:split(Split { mining: 40, copying: 5 }), build(polar)], 8)
  if each(true, false) { game.obey(:split(balanced)) } else { game.obey(:stop_all) }
  expect not for_game(game).any(line => line.contains("went unused"))
}

test "only a planet that still has factories gets the hint to send them on" {
  var game = played([:split(balanced), build(polar)], 16)
  game.obey(:send(:mercury, :venus, 100))
  expect not for_game(game).any(line => line.contains("`send` them on"))
}

test "a ring that's only just been planned isn't said to be met" {
  var game = Game.new()
  _ = game.advance()
  game.obey(build(polar))
  expect for_game(game).is_empty()
}

test "after any order, the plans are said to be met only if they're the ones that were" (
  order: game.Order,
) {
  before = played([:split(balanced), build(polar, 1)], 15)
  expect only_hint(before).contains("every plan is met")

  var after = copy before
  after.obey(order) catch _ {}
  if for_game(after).any(line => line.contains("every plan is met")) {
    expect before.plans == after.plans
  }
}

// Some of these change nothing, some are refused, and some restore what others changed.
const tweaks: List<Str> = [
  "split 26 32 42",
  "split 30 30 40",
  "build 0.3 90 1",
  "build 0.3 90 2",
  "build 1.2 0",
  "stop 1.2 0",
  "stop all",
  "scrap 0.3 90",
  "send mercury venus 1",
  "scrap mercury 1",
]

// Checks the hint now, and after every series of up to `depth` more orders.
fn check_hint(game: Game, has_changed: Bool, depth: Int) {
  expect for_game(game).any(line => line.contains("went unused")) == not has_changed
  if depth == 0 { return }
  for line in tweaks {
    :order(order) = commands.parse(line) else panic("it's an order")
    var after = copy game
    after.obey(order) catch _ {}
    is_change = after.split != game.split or after.plans != game.plans
    check_hint(after, has_changed or is_change, depth - 1)
  }
}

test "the hint on unused energy is shown just until an order changes the split or the plans" {
  check_hint(played([:split(balanced), build(polar, 1)], 15), has_changed: false, depth: 3)
}

test "the energy that copying can't spend counts as unused for want of ore" {
  expect only_hint(played([:split(Split { mining: 0, copying: each(50, 100) }), build(polar)], 1))
    == "100% of your energy went unused for want of ore. Mine more."
}

test "while there's rock, the bottlenecks account for all the energy that wasn't spent" (
  split: Split,
  percent: Percent,
  wait: u8,
) {
  game = played([:split(split), build(polar, percent)], Int(wait % 10) + 1)
  record = game.last_record else panic("a decade has passed")
  expect game.matter.at(:rock(:mercury)) > 0

  // Each job is left with small change, which is too little for one more megaton.
  unspent = record.supply - record.shifts.sum(shift => shift.spent())
  explained = Bottleneck.all.sum(bottleneck => wasted(record, game.matter, bottleneck))
  expect 0 <= unspent - explained < 3 + 120 + 5
}

type Site = empty | arriving | working | mined_out

// Mercury is mined out, with factories stranded on it, and `site` is how things are on this planet.
fn after_mercury(body: Body, site: Site, dark_ring: Ring?) -> Matter {
  var matter = Game.new().matter
  matter.move(:rock(:mercury), :ore(:mercury), matter.at(:rock(:mercury)))
  if dark_ring is some(ring) { add_collectors(edit matter, ring, ring.capacity()) }
  if site is :working | :mined_out { add_factories(edit matter, body, 1000) }
  if site == :mined_out { matter.move(:rock(body), :ore(body), matter.at(:rock(body))) }
  if site == :arriving {
    transport.send_factories(edit matter, :mercury, body, 1000, 0)
  }

  matter
}

test "copying more is suggested just when it can be done, on a planet with rock and daylight" {
  (body, site, copying) = (each(Body.all[1..]), each(Site.all), each(0, 99, 100))
  shade = each(solar.Orbit.all)
  dark_ring: Ring? = if each(true, false) { Ring { orbit: shade, tilt: :flat } } else { none }
  game = short_of_factories(after_mercury(body, site, dark_ring), Split { mining: 0, copying })

  is_dark = dark_ring is not none and shade.distance < body.distance
  suggestion = if copying < 100 and site == :working and not is_dark { " Copy more." } else { "" }
  expect for_game(game).last()
    == "99.9% of your energy went unused for want of factories.{suggestion}"
}

test "factories are told to leave now just when they'd have no work if they stayed" {
  (body, rock, ore) = (each(Body.all), each(0, 1), each(0, 1, 1_000_000_000))
  var matter = Matter.new()
  add_factories(edit matter, body, 1000)
  matter.move(:rock(body), :ore(body), matter.at(:rock(body)) - rock)
  matter.move(:ore(body), :factories(body), matter.at(:ore(body)) - ore)

  var game = staged(matter)
  lines = for_game(game)
  has_work = game.advance().shifts.any(shift => shift.body == body)
  expect lines.has("Factories on {body.title} have nothing left to mine. `send` them on.")
    == not has_work
  expect lines.has("Factories on {body.title} have only ore left. `send` them on when it runs low.")
    == (has_work and rock == 0)
}
