// What becomes of a game that's left to run. A forecast plays the real game, so it can't disagree
// with what then happens.
import ./aftermath { Freeze }
import ./game { Game, Order, last_decade }

// The game after one more decade, unless it's over. Only claims use this.
pub fn decade_later(game: Game) -> Game? {
  claim if result is some(later) { later.decade == game.decade + 1 }

  if game.ending() is not none { return none }
  var later = copy game
  _ = later.advance()
  later
}

// The game after an order, unless that's refused. Only claims use this.
pub fn after_order(game: Game, order: Order) -> Game? {
  var after = copy game
  after.obey(order) catch _ { return none }
  after
}

// How the game really ends, if decades pass with no new orders.
spec fn fate(game: Game) -> Game {
  decreases last_decade - game.decade

  if decade_later(game) is some(later) { fate(later) } else { game }
}

// The decade in which home really freezes then, during the game or in its aftermath.
pub spec fn doom(game: Game) -> Int? {
  if fate(game).temperature < 0 {
    fate(game).decade
  } else {
    fate(game).aftermath().freeze()?.decade
  }
}

// The decade in which home really freezes, if nothing more is launched.
pub spec fn doom_if_stopped(game: Game) -> Int? {
  if after_order(game, :stop_all) is some(halted) { doom(halted) } else { none }
}

// The game as it ends, if it's left to run.
fn final_game(game: Game) -> Game {
  claim identical(result, fate(game))

  var future = copy game
  while future.ending() is none {
    invariant identical(fate(future), fate(game))

    _ = future.advance()
  }

  future
}

// How home freezes, if the game is left to run. That may be after it has ended.
pub fn coming_freeze(game: Game) -> Freeze? {
  claim if game.is_frozen() { result?.decade == game.decade }

  // It sees every freeze that's coming, in the right decade, and none that isn't.
  claim result?.decade == doom(game)

  future = final_game(game)
  if not future.is_frozen() { return future.aftermath().freeze() }
  record = future.last_record else panic("it takes a decade to freeze home")
  Freeze { decade: future.decade, sunlight: record.sunlight }
}

// The game as it stands, and then at each decade's end until it's over, if it's left to run.
pub fn decade_by_decade(game: Game) -> List<Game> {
  claim result.size > 0 and result[0] == game and result[result.size - 1] == fate(game)
  claim every index in 1..result.size { decade_later(result[index - 1]) == result[index] }

  var future = copy game, games: List<Game> = [game]
  while future.ending() is none {
    invariant identical(fate(future), fate(game))
    invariant games.size > 0 and games[0] == game and games[games.size - 1] == future
    invariant every index in 1..games.size { decade_later(games[index - 1]) == games[index] }

    _ = future.advance()
    games.push(future)
  }

  games
}

pub fn with_no_more_launches(take game: Game) -> Game {
  game.obey(:stop_all) catch _ { panic("stopping is never refused") }
  game
}
