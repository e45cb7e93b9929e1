import ./jobs { Plan }
import ./solar { Percent, Ring }
import ./works { Split }

fn played(split: Split, percent: Percent, decades: Int) -> Game {
  var game = Game.new()
  game.obey(:split(split))
  game.obey(:build(Plan { ring: Ring { orbit: :au_0_3, tilt: :by_90 }, percent }))
  for _ in 0..decades { _ = game.advance() }
  game
}

const balanced = Split { mining: 26, copying: 32 }

fn only_advice(game: Game) -> Text {
  lines = advice(game)
  [line] = lines else panic("expected one line, but got {lines}")
  line
}

test "advice names the bottleneck, and is silent when there's none" {
  expect advice(played(balanced, 100, 8)).is_empty()
  expect only_advice(played(Split { mining: 40, copying: 5 }, 100, 8)).ends_with("Copy more.")
  expect only_advice(played(Split { mining: 10, copying: 20 }, 100, 8)).ends_with("Mine more.")
  expect only_advice(played(balanced, 1, 15)).ends_with("`build` another.")
}

test "idle factories don't hide a bottleneck elsewhere" {
  var game = played(balanced, 100, 16)
  game.obey(:send(:mercury, :venus, 1))
  for _ in 0..2 { _ = game.advance() }

  // Mercury is still working off its last salvage, which is no reason to mine more.
  expect only_advice(game).starts_with("Factories on Mercury")

  _ = game.advance()
  lines = advice(game)
  expect lines.size == 2
  expect lines[0] == "Factories on Mercury have nothing left to mine. `send` them on."
  expect lines[1].ends_with("Copy more.")
}

test "a milestone that's lost and regained isn't news" {
  var game = played(balanced, 100, 3)
  game.obey(:scrap_ring(game.plans[0].ring))
  before = game
  _ = game.advance()
  expect game.sunlight().captured() > 0 and headlines(before, game).is_empty()
}

test "each piece of news is told once" {
  var game = played(balanced, 100, 0), told = List<Text>(), pauses = 0
  game.obey(:send(:mercury, :venus, 1))
  for _ in 0..16 {
    before = game
    _ = game.advance()
    told.append(headlines(before, game))
    if calls_for_pause(before, game) { pauses += 1 }
  }

  expect told[..2] == ["Factories have landed on Venus.", Milestone.first_light.headline]
  expect told.has("Mercury is gone.")
  expect told.any(line => line.starts_with("Home is now cool."))
  expect Set.of(told).size == told.size
  expect pauses == told.count(line => line.ends_with("is gone."))
}
