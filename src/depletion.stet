// How far a planet has been used up. The news, a wait's pauses and `ahead` all go by this.
import ./game { Game }
import ./solar { Body }

pub type Depletion = half_gone | gone

// The mark that a planet passed in one decade. If it passed both, it's just gone.
pub fn between(before: Game, after: Game, body: Body) -> Depletion? {
  (had, has) = (before.matter.at(:rock(body)), after.matter.at(:rock(body)))
  if has == 0 and had > 0 { return :gone }
  if has < body.rock / 2 <= had { :half_gone } else { none }
}

// A planet that's running out needs new orders, so a long wait shouldn't rush past that.
pub fn calls_for_pause(before: Game, after: Game) -> Bool {
  Body.all.any(body => between(before, after, body) is not none)
}
