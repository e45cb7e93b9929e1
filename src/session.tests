import ./fixtures { balanced, build, flat, polar, ring_at }
import ./forecast { coming_freeze }
import ./light
import ./solar { Orbit, Percent, Ring, Tilt }
import ./warnings { Danger }
import ./works { Split }

// Lets decades pass until one draws a warning, or the game ends.
fn Session.run(edit self) -> Danger? {
  while @game.ending() is none {
    if @attempt(:next_decade) is :warned(warning) { return warning.danger }
  }

  none
}

fn with_a_freeze_coming() -> Session {
  var session = Session.new()
  expect session.attempt(:order(build(flat))) is :warned(Warning { danger: :brings_freeze(_), .. })
  expect session.confirm() is some(:obeyed(_))
  session
}

// The claims show that only a yes can bring on a freeze. This shows that none is coming at first.
expect coming_freeze(Game.new()) is none

test "a ring that home can live with draws no warning" {
  var session = Session.new()
  order = each(build(polar), build(flat, 15), build(ring_at(:au_1_2, :flat)))
  expect session.attempt(:order(order)) is :obeyed(_)
  expect session.run() is none
}

test "an order that's canceled or replaced can't be confirmed later" {
  var session = Session.new()
  expect session.attempt(:order(build(flat))) is :warned(_)
  if each(true, false) { session.cancel() } else { _ = session.attempt(:next_decade) }
  expect session.confirm() is none
  expect session.game.plans.is_empty()
}

test "a warning blames the ring that shades home, whichever order brought it on" {
  var session = Session.new()
  expect session.attempt(:order(build(polar))) is :obeyed(_)

  // Mercury runs out before its turn.
  expect session.attempt(:order(build(ring_at(:au_0_2, :flat)))) is :obeyed(_)
  expect session.attempt(:order(:send(:mercury, :venus, 50)))
      is :warned(Warning { danger: :brings_freeze(_), blamed })
    and blamed == Ring { orbit: :au_0_2, tilt: :flat }
}

test "with a freeze coming, only an order that hastens it draws another warning" {
  var session = with_a_freeze_coming()
  expect session.attempt(:order(:split(Split { mining: 25, copying: 30 })))
    is :warned(Warning { danger: :hastens_freeze(_, _), .. })
  expect session.attempt(:order(:split(Split { mining: 40, copying: 20 }))) is :obeyed(_)
}

test "stopping at the last warning saves home" {
  var session = with_a_freeze_coming()
  expect session.run() is some(:past_stopping(_, remedy)) and remedy == :stop(flat)
  expect session.attempt(:order(each(Order.stop(flat), :stop_all))) is :obeyed(_)
  expect session.run() is none
  expect session.game.ending() == :short_of_goal
}

test "overruling every warning freezes home in the decade that was forecast" {
  var session = with_a_freeze_coming()
  forecast = coming_freeze(session.game)?.decade
  while session.run() is not none { _ = session.confirm() }
  expect session.game.ending() == :frozen
  expect forecast == session.game.decade
}

type Turns = List<(Order, u8)> where it.size <= 6

test "a player who never says yes can leave the game to run, and home stays warm" (turns: Turns) {
  var session = Session.new()
  _ = session.attempt(:order(build(flat, 15)))
  _ = session.attempt(:order(:send(:mercury, :venus, 50)))
  for (order, wait) in turns {
    if session.game.ending() is not none { break }
    _ = session.attempt(:order(order)) catch _ {}
    for _ in 0..Int(wait % 6) {
      if session.game.ending() is none { expect session.attempt(:next_decade) is :advanced(_) }
    }
  }

  expect session.run() is none
  expect session.game.coldest >= 0
}

// Says yes, and then does what the warning supposes. Returns the light that home freezes under.
fn fatal_light(take session: Session, warning: Warning) -> light.Sunlight {
  var sunlight = session.game.sunlight()
  _ = session.confirm()
  if warning.danger is :past_stopping(_, _) and session.game.ending() is none {
    _ = session.attempt(:order(:stop_all))
    _ = session.confirm()
  }

  while session.game.ending() is none {
    sunlight = session.game.sunlight()
    _ = session.attempt(:next_decade)
    _ = session.confirm()
  }

  expect session.game.is_frozen()
  sunlight
}

// Says yes to a warning, if the action draws one, after checking which ring it blames.
fn Session.overrule(edit self, action: Action) {
  :warned(warning) = @attempt(action) else return
  (sunlight, blamed) = (fatal_light(self, warning), warning.blamed)
  expect solar.rings.all(ring => sunlight.shade_on_home(ring) <= sunlight.shade_on_home(blamed))
  _ = @confirm()
}

// The first ring is about dark enough to freeze home alone, and the second fills behind it in line.
test "every warning blames the darkest ring of the decade that freezes home" {
  inside_home = Orbit.all[..4]
  (tilt, percent) = each((Tilt.flat, 10), (:flat, 20), (:flat, 25), (:by_30, 50), (:by_30, 75))
  var session = Session.new()
  session.overrule(:order(:split(balanced)))
  session.overrule(:order(:send(:mercury, :venus, 50)))
  session.overrule(:order(build(polar, 10)))
  session.overrule(:order(build(ring_at(each(inside_home), tilt), percent)))
  session.overrule(:order(build(ring_at(each(inside_home), :flat))))
  while session.game.ending() is none { session.overrule(:next_decade) }
}
