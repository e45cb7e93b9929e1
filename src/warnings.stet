// Decides whether a change to the game calls for a warning, and what that warning has to say.
import ./forecast { coming_freeze, doom, doom_if_stopped, with_no_more_launches }
import ./game { Game }
import ./remedies { Remedy, is_remedy }
import ./solar { Ring }

pub type Danger =
  | brings_freeze(Int)
  | hastens_freeze(from: Int, to: Int)
  // After this decade, home freezes even if nothing more is launched.
  | past_stopping(freeze: Int, remedy: Remedy)

// It blames the ring that takes the most of home's daylight in the decade that freezes it.
pub data Warning { danger: Danger, blamed: Ring }

// The change brings on a freeze, or brings one nearer.
pub spec fn is_worse(before: Game, after: Game) -> Bool {
  doom(after) is some(freeze) and not (doom(before) is some(earlier) and earlier <= freeze)
}

// Home is going to freeze, and launching nothing more wouldn't save it.
pub spec fn is_past_stopping(game: Game) -> Bool {
  doom(game) is not none and doom_if_stopped(game) is not none
}

// The warning names the decades in which home really would freeze, and says truly what would save
// it.
pub spec fn is_true(warning: Warning, before: Game, after: Game) -> Bool {
  match warning.danger {
    :brings_freeze(decade) => doom(before) is none and doom(after) == decade
    :hastens_freeze(from, to) => doom(before) == from and doom(after) == to
    :past_stopping(decade, remedy) => doom_if_stopped(after) == decade and is_remedy(remedy, before)
  }
}

pub fn for_order(before: Game, after: Game) -> Warning? {
  claim (result is not none) == is_worse(before, after)
  claim if result is some(warning) { is_true(warning, before, after) }

  freeze = try coming_freeze(after)
  danger: Danger = match coming_freeze(before) {
    none => :brings_freeze(freeze.decade)
    some(accepted) if freeze.decade < accepted.decade =>
      :hastens_freeze(accepted.decade, freeze.decade)
    some(_) => return none
  }

  Warning { danger, blamed: freeze.sunlight.darkest_ring() }
}

// A player may accept a risky order, meaning to stop in time. This marks their last chance to.
pub fn for_decade(before: Game, after: Game) -> Warning? {
  claim if after.is_frozen() { result is not none }
  claim (result is not none) == is_past_stopping(after)
  claim if result is some(warning) {
    warning.danger is :past_stopping(_, _) and is_true(warning, before, after)
  }

  if coming_freeze(after) is none { return none }
  freeze = try coming_freeze(with_no_more_launches(after))
  Warning {
    danger: :past_stopping(freeze.decade, remedies.mildest(before)),
    blamed: freeze.sunlight.darkest_ring(),
  }
}
