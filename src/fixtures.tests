// Sets up matter for tests, by the same routes that the game uses.
import ./matter { Matter }
import ./solar { Body, Mass, Ring }

pub fn add_factories(edit matter: Matter, body: Body, mass: Mass) {
  matter.move(:rock(body), :ore(body), mass)
  matter.move(:ore(body), :factories(body), mass)
}

pub fn add_collectors(edit matter: Matter, ring: Ring, mass: Mass) {
  matter.move(:rock(:saturn), :ore(:saturn), mass)
  matter.move(:ore(:saturn), :collectors(ring), mass)
}
