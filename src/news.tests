import ./depletion { calls_for_pause }
import ./fixtures { balanced, build, play, played, polar }

test "a wait pauses as any planet becomes half gone, and then all gone" {
  // The ring is kept small, so that the planet doesn't pass both marks in one decade.
  (body, percent) = each((Body.venus, 10), (:mars, 2))
  var game = played([:split(balanced), build(polar, percent)], 10), pauses = List<Text>()
  game.obey(:send(:mercury, body, 100))
  for _ in 0..30 {
    before = game
    _ = game.advance()
    if calls_for_pause(before, game) {
      pauses.append(headlines(before, game).filter(line => line.ends_with("is gone.")))
    }
  }

  expect pauses == ["More than half of {body.title} is gone.", "{body.title} is gone."]
}

test "a planet that goes from over half to nothing in one decade is just said to be gone" {
  var game = played([:split(balanced), build(polar)], 10)
  play(edit game, [:send(:mercury, :venus, 100)], 7)
  before = game
  _ = game.advance()
  expect before.matter.at(:rock(:venus)) > Body.venus.rock / 2
  expect headlines(before, game).filter(line => line.contains("Venus")) == ["Venus is gone."]
}

test "a milestone that's lost and regained isn't news" {
  var game = played([:split(balanced), build(polar)], 3)
  game.obey(:scrap_ring(game.plans[0].ring))
  before = game
  _ = game.advance()
  expect game.sunlight().captured() > 0 and headlines(before, game).is_empty()
}

test "each piece of news is told once" {
  var game = played([:split(balanced), build(polar)], 0), told = List<Text>(), pauses = 0
  game.obey(:send(:mercury, :venus, 1))
  for _ in 0..16 {
    before = game
    _ = game.advance()
    told.append(headlines(before, game))
    if calls_for_pause(before, game) { pauses += 1 }
  }

  expect told[..2] == ["Factories have landed on Venus.", Milestone.first_light.headline]
  expect told.has("Mercury is gone.")
  expect told.any(line => line.starts_with("Home is now cool."))
  expect Set.of(told).size == told.size
  expect pauses == told.count(line => line.ends_with("is gone."))
}
