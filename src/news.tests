import ./commands
import ./depletion { calls_for_pause }
import ./jobs { Plan }
import ./solar { Percent, Ring }
import ./works { Split }

fn played(split: Split, percent: Percent, decades: Int) -> Game {
  var game = Game.new()
  game.obey(:split(split))
  game.obey(:build(Plan { ring: Ring { orbit: :au_0_3, tilt: :by_90 }, percent }))
  for _ in 0..decades { _ = game.advance() }
  game
}

const balanced = Split { mining: 26, copying: 32 }

fn only_advice(game: Game) -> Text {
  lines = advice(game)
  [line] = lines else panic("expected one line, but got {lines}")
  line
}

test "advice names the bottleneck, and is silent when there's none" {
  expect advice(played(balanced, 100, 8)).is_empty()
  expect only_advice(played(Split { mining: 40, copying: 5 }, 100, 8)).ends_with("Copy more.")
  expect only_advice(played(Split { mining: 10, copying: 20 }, 100, 8)).ends_with("Mine more.")
  expect only_advice(played(balanced, 1, 15)).ends_with("`build` another.")
}

test "idle factories don't hide a bottleneck elsewhere" {
  var game = played(balanced, 100, 16)
  game.obey(:send(:mercury, :venus, 1))
  for _ in 0..2 { _ = game.advance() }

  // Mercury is still working off its last salvage, which is no reason to mine more.
  expect only_advice(game).starts_with("Factories on Mercury")

  _ = game.advance()
  lines = advice(game)
  expect lines.size == 2
  expect lines[0] == "Factories on Mercury have nothing left to mine. `send` them on."
  expect lines[1].ends_with("Copy more.")
}

test "a new game gets no advice, but one that goes on without a ring does" {
  var game = Game.new()
  expect advice(game).is_empty()
  _ = game.advance()
  expect only_advice(game).starts_with("You aren't building any ring.")
}

test "advice on a bottleneck ends once the split or the plans are gone" {
  var game = played(Split { mining: 40, copying: 5 }, 100, 8)
  if each(true, false) { game.obey(:split(balanced)) } else { game.obey(:stop_all) }
  expect not advice(game).any(line => line.contains("went unused"))
}

test "only a planet that still has factories gets the hint to send them on" {
  var game = played(balanced, 100, 16)
  game.obey(:send(:mercury, :venus, 100))
  expect not advice(game).any(line => line.contains("`send` them on"))
}

test "a wait pauses as any planet becomes half gone, and then all gone" {
  // The ring is kept small, so that the planet doesn't pass both marks in one decade.
  (body, percent) = each((Body.venus, 10), (:mars, 2))
  var game = played(balanced, percent, 10), pauses = List<Text>()
  game.obey(:send(:mercury, body, 100))
  for _ in 0..30 {
    before = game
    _ = game.advance()
    if calls_for_pause(before, game) {
      pauses.append(headlines(before, game).filter(line => line.ends_with("is gone.")))
    }
  }

  expect pauses == ["More than half of {body.title} is gone.", "{body.title} is gone."]
}

test "a planet that goes from over half to nothing in one decade is just said to be gone" {
  var game = played(balanced, 100, 10)
  game.obey(:send(:mercury, :venus, 100))
  for _ in 0..7 { _ = game.advance() }
  before = game
  _ = game.advance()
  expect before.matter.at(:rock(:venus)) > Body.venus.rock / 2
  expect headlines(before, game).filter(line => line.contains("Venus")) == ["Venus is gone."]
}

test "a milestone that's lost and regained isn't news" {
  var game = played(balanced, 100, 3)
  game.obey(:scrap_ring(game.plans[0].ring))
  before = game
  _ = game.advance()
  expect game.sunlight().captured() > 0 and headlines(before, game).is_empty()
}

test "each piece of news is told once" {
  var game = played(balanced, 100, 0), told = List<Text>(), pauses = 0
  game.obey(:send(:mercury, :venus, 1))
  for _ in 0..16 {
    before = game
    _ = game.advance()
    told.append(headlines(before, game))
    if calls_for_pause(before, game) { pauses += 1 }
  }

  expect told[..2] == ["Factories have landed on Venus.", Milestone.first_light.headline]
  expect told.has("Mercury is gone.")
  expect told.any(line => line.starts_with("Home is now cool."))
  expect Set.of(told).size == told.size
  expect pauses == told.count(line => line.ends_with("is gone."))
}

test "a ring that's only just been planned isn't said to be met" {
  var game = Game.new()
  _ = game.advance()
  game.obey(:build(Plan { ring: Ring { orbit: :au_0_3, tilt: :by_90 }, percent: 100 }))
  expect advice(game).is_empty()
}

test "after any order, the plans are said to be met only if they're the ones that were" (
  order: game.Order,
) {
  before = played(balanced, 1, 15)
  expect only_advice(before).contains("every plan is met")

  var after = copy before
  after.obey(order) catch _ {}
  if advice(after).any(line => line.contains("every plan is met")) {
    expect before.plans == after.plans
  }
}

// Some of these change nothing, some are refused, and some restore what others changed.
const tweaks: List<Str> = [
  "split 26 32 42",
  "split 30 30 40",
  "build 0.3 90 1",
  "build 0.3 90 2",
  "build 1.2 0",
  "stop 1.2 0",
  "stop all",
  "scrap 0.3 90",
  "send mercury venus 1",
  "scrap mercury 1",
]

// Checks the hint now, and after every series of up to `depth` more orders.
fn check_hint(game: Game, has_changed: Bool, depth: Int) {
  expect advice(game).any(line => line.contains("went unused")) == not has_changed
  if depth == 0 { return }
  for line in tweaks {
    :order(order) = commands.parse(line) else panic("it's an order")
    var after = copy game
    after.obey(order) catch _ {}
    is_change = after.split != game.split or after.plans != game.plans
    check_hint(after, has_changed or is_change, depth - 1)
  }
}

test "the hint on unused energy is shown just until an order changes the split or the plans" {
  check_hint(played(balanced, 1, 15), has_changed: false, depth: 3)
}

test "the energy that copying can't spend counts as unused for want of ore" {
  expect only_advice(played(Split { mining: 0, copying: each(50, 100) }, 100, 1))
    == "100% of your energy went unused for want of ore. Mine more."
}

test "while there's rock, the bottlenecks account for all the energy that wasn't spent" (
  split: Split,
  percent: Percent,
  wait: u8,
) {
  game = played(split, percent, Int(wait % 10) + 1)
  record = game.last_record else panic("a decade has passed")
  expect game.matter.at(:rock(:mercury)) > 0

  // Each job is left with small change, which is too little for one more megaton.
  unspent = record.supply - record.shifts.sum(shift => shift.spent())
  explained = Bottleneck.all.sum(bottleneck => wasted(record, game.matter, bottleneck))
  expect 0 <= unspent - explained < 3 + 120 + 5
}
