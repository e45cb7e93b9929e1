// Sets up matter for tests, by the same routes that the game uses.
import ./matter { Matter, Shipment }
import ./solar { Body, Mass, Ring }

pub fn add_factories(edit matter: Matter, body: Body, mass: Mass) {
  matter.move(:rock(body), :ore(body), mass)
  matter.move(:ore(body), :factories(body), mass)
}

pub fn add_collectors(edit matter: Matter, ring: Ring, mass: Mass) {
  matter.move(:rock(:saturn), :ore(:saturn), mass)
  matter.ship(Shipment { from: :ore(:saturn), to: :collectors(ring), mass, due: 0 })
  matter.deliver(0)
}
