// Finds the mildest orders that would still save home from a freeze that's coming.
import ./forecast { after_order, coming_freeze, doom, doom_if_stopped, with_no_more_launches }
import ./game { Game, last_decade }
import ./solar { Ring }

// What would still save home.
pub type Remedy =
  | stop(Ring)
  | stop_all
  // Stopping all, and scrapping every ring now.
  | scrap_once
  // The same, and scrapping again at each turn that's left, as collectors land.
  | keep_scrapping
  | too_late

// The same as `forecast.decade_later`, with every ring scrapped first. Only claims use this.
fn decade_later_if_scrapped(game: Game) -> Game? {
  claim if result is some(later) { later.decade == game.decade + 1 }

  if game.ending() is not none { return none }
  var later = with_every_ring_scrapped(game)
  _ = later.advance()
  later
}

// The game at its end, if every ring is scrapped at this turn and at each one that's left.
spec fn fate_if_scrapped(game: Game) -> Game {
  decreases last_decade - game.decade

  if decade_later_if_scrapped(game) is some(later) { fate_if_scrapped(later) } else { game }
}

// Home really doesn't freeze, if launches to just this ring are stopped.
spec fn is_saved_by_stopping(game: Game, ring: Ring) -> Bool {
  after_order(game, :stop(ring)) is some(after) and doom(after) is none
}

// Stopping this ring saves home, and stopping any that's later in line doesn't.
spec fn is_last_to_save(game: Game, ring: Ring) -> Bool {
  is_saved_by_stopping(game, ring) and any place in 0..game.plans.size {
    game.plans[place].ring == ring and every later in place + 1..game.plans.size {
      not is_saved_by_stopping(game, game.plans[later].ring)
    }
  }
}

// Home doesn't freeze, during the game or after it, if the player does just what this remedy says.
pub spec fn saves_home(remedy: Remedy, game: Game) -> Bool {
  halted = after_order(game, :stop_all) else return false
  match remedy {
    :stop(ring) => is_saved_by_stopping(game, ring)
    :stop_all => doom(halted) is none
    :scrap_once => doom(with_every_ring_scrapped(halted)) is none
    :keep_scrapping => doom(fate_if_scrapped(halted)) is none
    :too_late => false
  }
}

// The remedy is the mildest one that really saves home.
pub spec fn is_remedy(remedy: Remedy, game: Game) -> Bool {
  is_lost_anyway = doom(fate_if_scrapped(with_no_more_launches(game))) is not none
  is_once_enough = doom(with_every_ring_scrapped(with_no_more_launches(game))) is none
  match remedy {
    :stop(ring) => doom_if_stopped(game) is none and is_last_to_save(game, ring)
    :stop_all => doom_if_stopped(game) is none
      and every plan in game.plans { not is_saved_by_stopping(game, plan.ring) }
    :scrap_once => doom_if_stopped(game) is not none and not is_lost_anyway and is_once_enough
    :keep_scrapping =>
      doom_if_stopped(game) is not none and not is_lost_anyway and not is_once_enough
    :too_late => doom_if_stopped(game) is not none and is_lost_anyway
  }
}

pub fn mildest(game: Game) -> Remedy {
  claim is_remedy(result, game)

  halted = with_no_more_launches(game)
  if coming_freeze(halted) is none {
    return if ring_to_stop(game) is some(ring) { :stop(ring) } else { :stop_all }
  }

  var future = copy halted
  while future.ending() is none {
    invariant identical(fate_if_scrapped(future), fate_if_scrapped(halted))

    future = with_every_ring_scrapped(future)
    _ = future.advance()
  }

  if coming_freeze(future) is not none { return :too_late }
  if coming_freeze(with_every_ring_scrapped(halted)) is none {
    :scrap_once
  } else {
    :keep_scrapping
  }
}

// The last planned ring in line whose stop is enough to save home.
fn ring_to_stop(game: Game) -> Ring? {
  claim match result {
    some(ring) => is_last_to_save(game, ring)
    none => every plan in game.plans { not is_saved_by_stopping(game, plan.ring) }
  }

  for place, plan in reverse game.plans {
    invariant every later in place..game.plans.size {
      not is_saved_by_stopping(game, game.plans[later].ring)
    }

    var stopped = copy game
    stopped.obey(:stop(plan.ring)) catch _ { panic("the ring is planned") }
    if coming_freeze(stopped) is none { return plan.ring }
  }

  none
}

fn with_every_ring_scrapped(take game: Game) -> Game {
  claim result.decade == (old game).decade and result.temperature == (old game).temperature
  claim every ring: Ring { result.matter.at(:collectors(ring)) == 0 }

  for done, ring in solar.rings {
    invariant every each: Ring {
      if each.index() < done { game.matter.at(:collectors(each)) == 0 }
    }

    if game.matter.at(:collectors(ring)) == 0 { continue }
    game.obey(:scrap_ring(ring)) catch _ { panic("only an empty ring can't be scrapped") }
  }

  game
}
