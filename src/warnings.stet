// Decides whether a change to the game calls for a warning, and what that warning has to say.
import ./forecast { doom, doom_if_stopped, freeze_decade, with_no_more_launches }
import ./game { Game }
import ./remedies { Remedy, is_remedy }

pub type Warning =
  | brings_freeze(Int)
  | hastens_freeze(from: Int, to: Int)
  // After this decade, home freezes even if nothing more is launched.
  | past_stopping(freeze: Int, remedy: Remedy)

// The change brings on a freeze, or brings one nearer.
pub spec fn is_worse(before: Game, after: Game) -> Bool {
  doom(after) is some(freeze) and not (doom(before) is some(earlier) and earlier <= freeze)
}

// Home is going to freeze, and launching nothing more wouldn't save it.
pub spec fn is_past_stopping(game: Game) -> Bool {
  doom(game) is not none and doom_if_stopped(game) is not none
}

// The warning names the decades in which home really would freeze, and says truly what would save
// it.
pub spec fn is_true(warning: Warning, before: Game, after: Game) -> Bool {
  match warning {
    :brings_freeze(decade) => doom(before) is none and doom(after) == decade
    :hastens_freeze(from, to) => doom(before) == from and doom(after) == to
    :past_stopping(decade, remedy) => doom_if_stopped(after) == decade and is_remedy(remedy, before)
  }
}

pub fn for_order(before: Game, after: Game) -> Warning? {
  claim (result is not none) == is_worse(before, after)
  claim if result is some(warning) { is_true(warning, before, after) }

  freeze = try freeze_decade(after)
  earlier_forecast = freeze_decade(before) else return :brings_freeze(freeze)
  if freeze < earlier_forecast { :hastens_freeze(earlier_forecast, freeze) } else { none }
}

// A player may accept a risky order, meaning to stop in time. This marks their last chance to.
pub fn for_decade(before: Game, after: Game) -> Warning? {
  claim if after.is_frozen() { result is not none }
  claim (result is not none) == is_past_stopping(after)
  claim if result is some(warning) {
    warning is :past_stopping(_, _) and is_true(warning, before, after)
  }

  if freeze_decade(after) is none { return none }
  freeze = try freeze_decade(with_no_more_launches(after))
  :past_stopping(freeze, remedies.mildest(before))
}
