// The rings, orders and games that tests share. They're made by the same routes that the game uses.
import ./game { Game, Order }
import ./jobs { Plan }
import ./matter { Matter, Shipment }
import ./solar { Body, Mass, Orbit, Percent, Ring, Tilt }
import ./works { Split }

pub fn ring_at(orbit: Orbit, tilt: Tilt) -> Ring { Ring { orbit, tilt } }

// Home can live with the polar ring when it's full, and the flat one freezes it.
pub const polar = ring_at(:au_0_3, :by_90)
pub const flat = ring_at(:au_0_3, :flat)

// The quick win's first split, which leaves little energy unused.
pub const balanced = Split { mining: 26, copying: 32 }

pub fn build(ring: Ring, percent: Percent = 100) -> Order { :build(Plan { ring, percent }) }

// Gives the orders, and then plays the decades, even past a win or a freeze.
pub fn play(edit game: Game, orders: [Order] = [], decades: Int = 0) {
  for order in orders { game.obey(order) }
  for _ in 0..decades { _ = game.advance() }
}

// The same, in a new game.
pub fn played(orders: [Order], decades: Int) -> Game {
  var game = Game.new()
  play(edit game, orders, decades)
  game
}

pub fn play_to_the_end(edit game: Game) {
  while game.ending() is none { _ = game.advance() }
}

pub fn add_factories(edit matter: Matter, body: Body, mass: Mass) {
  matter.move(:rock(body), :ore(body), mass)
  matter.move(:ore(body), :factories(body), mass)
}

pub fn add_collectors(edit matter: Matter, ring: Ring, mass: Mass) {
  matter.move(:rock(:saturn), :ore(:saturn), mass)
  matter.ship(Shipment { from: :ore(:saturn), to: :collectors(ring), mass, due: 0 })
  matter.deliver(0)
}

// Five full rings outside home's orbit catch 86% of the light, and one inside it closes the gap.
pub fn nearly_a_shell(inner: Plan) -> Matter {
  var matter = Game.new().matter
  for tilt in Tilt.all {
    ring = ring_at(:au_1_2, tilt)
    if tilt != inner.ring.tilt { add_collectors(edit matter, ring, ring.capacity()) }
  }

  add_collectors(edit matter, inner.ring, inner.target())
  matter
}
