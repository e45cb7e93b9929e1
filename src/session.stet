// Stands between the player and the game, and holds back whatever would freeze the home world until
// the player has been warned. The game can't be changed except through this module.
import ./forecast { decade_later, doom, freeze_decade }
import ./game { Game, Order, Record, last_decade }
import ./solar { Ring }

pub type Action = order(Order) | next_decade

// What would still save home.
pub type Remedy =
  | stop(Ring)
  | stop_all
  // Stopping all, and scrapping every ring now.
  | scrap_once
  // The same, and scrapping again at each turn that's left, as collectors land.
  | keep_scrapping
  | too_late

pub type Warning =
  | brings_freeze(Int)
  | hastens_freeze(from: Int, to: Int)
  // After this decade, home freezes even if nothing more is launched.
  | past_stopping(freeze: Int, remedy: Remedy)

// The game after an order, unless that's refused. Only claims use this.
fn after_order(game: Game, order: Order) -> Game? {
  var after = copy game
  after.obey(order) catch _ { return none }
  after
}

// The change brings on a freeze, or brings one nearer.
spec fn is_worse(before: Game, after: Game) -> Bool {
  doom(after) is some(freeze) and not (doom(before) is some(earlier) and earlier <= freeze)
}

// The decade in which home really freezes, if nothing more is launched.
spec fn doom_if_stopped(game: Game) -> Int? {
  if after_order(game, :stop_all) is some(halted) { doom(halted) } else { none }
}

// The same as `decade_later`, with every ring scrapped first. Only claims use this.
fn decade_later_if_scrapped(game: Game) -> Game? {
  claim if result is some(later) { later.decade == game.decade + 1 }

  if game.ending() is not none { return none }
  var later = with_every_ring_scrapped(game)
  _ = later.advance()
  later
}

// The game at its end, if every ring is scrapped at this turn and at each one that's left.
spec fn fate_if_scrapped(game: Game) -> Game {
  decreases last_decade - game.decade

  if decade_later_if_scrapped(game) is some(later) { fate_if_scrapped(later) } else { game }
}

// Home really doesn't freeze, if launches to just this ring are stopped.
spec fn is_saved_by_stopping(game: Game, ring: Ring) -> Bool {
  after_order(game, :stop(ring)) is some(after) and doom(after) is none
}

// Stopping this ring saves home, and stopping any that's later in line doesn't.
spec fn is_last_to_save(game: Game, ring: Ring) -> Bool {
  is_saved_by_stopping(game, ring) and any place in 0..game.plans.size {
    game.plans[place].ring == ring and every later in place + 1..game.plans.size {
      not is_saved_by_stopping(game, game.plans[later].ring)
    }
  }
}

// Home doesn't freeze, during the game or after it, if the player does just what this remedy says.
spec fn saves_home(remedy: Remedy, game: Game) -> Bool {
  halted = after_order(game, :stop_all) else return false
  match remedy {
    :stop(ring) => is_saved_by_stopping(game, ring)
    :stop_all => doom(halted) is none
    :scrap_once => doom(with_every_ring_scrapped(halted)) is none
    :keep_scrapping => doom(fate_if_scrapped(halted)) is none
    :too_late => false
  }
}

// The remedy is the mildest one that really saves home.
spec fn is_remedy(remedy: Remedy, game: Game) -> Bool {
  is_lost_anyway = doom(fate_if_scrapped(with_no_more_launches(game))) is not none
  is_once_enough = doom(with_every_ring_scrapped(with_no_more_launches(game))) is none
  match remedy {
    :stop(ring) => doom_if_stopped(game) is none and is_last_to_save(game, ring)
    :stop_all => doom_if_stopped(game) is none
      and every plan in game.plans { not is_saved_by_stopping(game, plan.ring) }
    :scrap_once => doom_if_stopped(game) is not none and not is_lost_anyway and is_once_enough
    :keep_scrapping =>
      doom_if_stopped(game) is not none and not is_lost_anyway and not is_once_enough
    :too_late => doom_if_stopped(game) is not none and is_lost_anyway
  }
}

// Home is going to freeze, and launching nothing more wouldn't save it.
spec fn is_past_stopping(game: Game) -> Bool {
  doom(game) is not none and doom_if_stopped(game) is not none
}

// The game after its decades are played one at a time, until this one begins, or the game is over,
// or the next needs a warning.
pub spec fn played_until(game: Game, decade: Int) -> Game {
  decreases last_decade - game.decade

  if game.decade >= decade { return game }
  later = decade_later(game) else return game
  if is_past_stopping(later) { game } else { played_until(later, decade) }
}

// The warning names the decades in which home really would freeze, and says truly what would save
// it.
spec fn is_true(warning: Warning, before: Game, after: Game) -> Bool {
  match warning {
    :brings_freeze(decade) => doom(before) is none and doom(after) == decade
    :hastens_freeze(from, to) => doom(before) == from and doom(after) == to
    :past_stopping(decade, remedy) => doom_if_stopped(after) == decade and is_remedy(remedy, before)
  }
}

fn order_warning(before: Game, after: Game) -> Warning? {
  claim (result is not none) == is_worse(before, after)
  claim if result is some(warning) { is_true(warning, before, after) }

  freeze = try freeze_decade(after)
  earlier_forecast = freeze_decade(before) else return :brings_freeze(freeze)
  if freeze < earlier_forecast { :hastens_freeze(earlier_forecast, freeze) } else { none }
}

// A player may accept a risky order, meaning to stop in time. This marks their last chance to.
fn decade_warning(before: Game, after: Game) -> Warning? {
  claim if after.is_frozen() { result is not none }
  claim (result is not none) == is_past_stopping(after)
  claim if result is some(warning) {
    warning is :past_stopping(_, _) and is_true(warning, before, after)
  }

  if freeze_decade(after) is none { return none }
  freeze = try freeze_decade(with_no_more_launches(after))
  :past_stopping(freeze, remedy_for(before))
}

fn remedy_for(game: Game) -> Remedy {
  claim is_remedy(result, game)

  halted = with_no_more_launches(game)
  if freeze_decade(halted) is none {
    return if ring_to_stop(game) is some(ring) { :stop(ring) } else { :stop_all }
  }

  var future = copy halted
  while future.ending() is none {
    invariant identical(fate_if_scrapped(future), fate_if_scrapped(halted))

    future = with_every_ring_scrapped(future)
    _ = future.advance()
  }

  if freeze_decade(future) is not none { return :too_late }
  if freeze_decade(with_every_ring_scrapped(halted)) is none {
    :scrap_once
  } else {
    :keep_scrapping
  }
}

// The last planned ring in line whose stop is enough to save home.
fn ring_to_stop(game: Game) -> Ring? {
  claim match result {
    some(ring) => is_last_to_save(game, ring)
    none => every plan in game.plans { not is_saved_by_stopping(game, plan.ring) }
  }

  for place, plan in reverse game.plans {
    invariant every later in place..game.plans.size {
      not is_saved_by_stopping(game, game.plans[later].ring)
    }

    var stopped = copy game
    stopped.obey(:stop(plan.ring)) catch _ { panic("the ring is planned") }
    if freeze_decade(stopped) is none { return plan.ring }
  }

  none
}

fn with_every_ring_scrapped(take game: Game) -> Game {
  claim result.decade == (old game).decade and result.temperature == (old game).temperature
  claim every ring: Ring { result.matter.at(:collectors(ring)) == 0 }

  for done, ring in solar.rings {
    invariant every each: Ring {
      if each.index() < done { game.matter.at(:collectors(each)) == 0 }
    }

    if game.matter.at(:collectors(ring)) == 0 { continue }
    game.obey(:scrap_ring(ring)) catch _ { panic("only an empty ring can't be scrapped") }
  }

  game
}

fn with_no_more_launches(take game: Game) -> Game {
  game.obey(:stop_all) catch _ { panic("stopping is never refused") }
  game
}

pub type Outcome =
  | warned(Warning)
  | obeyed(Order)
  | advanced(Record)
  | went_back(removed: List<Move>)

// What set a move off.
pub type Cue =
  | command
  | yes
  // The `next` or `until` that played the decade before it.
  | same_wait
  // An `until` that played the decade before it, after which `next` would have paused.
  | skipped_pause

// An order that was carried out, or one decade that was played.
pub data Move { action: Action, cue: Cue }

// The game after a move, unless a player couldn't make it there just so: the game is over, the
// order is refused, or it has a `yes` that it doesn't need or lacks one that it does.
spec fn after_move(game: Game, move: Move) -> Game? {
  if game.ending() is not none { return none }
  match move.action {
    :order(order) => {
      after = try after_order(game, order)
      if (move.cue == :yes) == is_worse(game, after) { after } else { none }
    }
    :next_decade => {
      after = try decade_later(game)
      if (move.cue == :yes) == is_past_stopping(after) { after } else { none }
    }
  }
}

// The game that these moves give, if they're made in a new one.
spec fn replayed(moves: [Move]) -> Game? {
  claim if result is some(game) { game.decade == decades_in(moves) }

  last = moves.last() else return Game.new()
  after_move(try replayed(moves[..moves.size - 1]), last)
}

pub spec fn decades_in(moves: [Move]) -> Int { moves.count(move => move.action == :next_decade) }

// Moves that can be replayed can be as far as any one of them, where the game isn't over yet.
proof fn replays_as_far_as(moves: [Move], index: Int) {
  require replayed(moves) is not none, 0 <= index < moves.size
  claim replayed(moves[..index]) is some(game)
    and game.ending() is none
    and after_move(game, moves[index]) is some(after)
    and replayed(moves[..index + 1]) == after

  if index < moves.size - 1 { replays_as_far_as(moves[..moves.size - 1], index) }
}

// Playing the moves again is quick, and saves keeping a copy of the game for each.
fn replay(moves: [Move]) -> Game {
  proved require replayed(moves) is not none
  claim replayed(moves) == result

  var game = Game.new()
  for done, move in moves {
    invariant replayed(moves[..done]) == game

    proof replays_as_far_as(moves, done)
    match move.action {
      :order(order) => game.obey(order) catch _ { panic("it was carried out before") }
      :next_decade => _ = game.advance()
    }
  }

  game
}

// The game and its moves as an action would leave them.
data Preview { game: Game, moves: List<Move>, outcome: Outcome }

pub type Session {
  pub readonly game: Game,
  pub readonly moves: List<Move> = [],
  pub readonly has_overruled_warning: Bool = false,
  held_back: Preview? = none,
}
  // Home never freezes unless the player has said yes to a warning.
  claim if @game.is_frozen() { @has_overruled_warning }

  // Nothing but a yes brings on a freeze, or brings one nearer.
  claim every method except [confirm] { not is_worse(old @game, @game) }

  // The game is just what its moves give in a new one, so nothing that was taken back is left in
  // it.
  claim replayed(@moves) == @game
  claim if @held_back is some(preview) { replayed(preview.moves) == preview.game }

pub fn Session.new() -> Session { Session { game: Game.new() } }

pub fn Session.awaits_answer(self) -> Bool { @held_back is not none }

// The game as it will be, if the player says yes to any warning that's waiting.
spec fn Session.proposed(self) -> Game {
  if @held_back is some(preview) { preview.game } else { @game }
}

spec fn Session.proposed_moves(self) -> [Move] {
  if @held_back is some(preview) { preview.moves } else { @moves }
}

// The ring that takes the most of home's light in the decade whose freeze is being warned of.
pub fn Session.darkest_ring(self) -> Ring {
  require @awaits_answer()

  preview = @held_back else never
  var future = preview.game
  if preview.outcome is :advanced(_) { future = with_no_more_launches(future) }

  // A decade runs under the light that it begins with. The one that's held back may be the last.
  var sunlight = @game.sunlight()
  while future.ending() is none {
    sunlight = future.sunlight()
    _ = future.advance()
  }

  if not future.is_frozen() {
    sunlight = (future.aftermath().freeze() else panic("a freeze was warned of")).sunlight
  }

  solar.rings.max_by(ring => sunlight.shade_on_home(ring)) else panic("there are rings")
}

// Takes the action, unless it draws a warning. Either way, it drops one that was held back earlier.
// allow(slow-guard): the forecast judges the ending of every decade anyway.
pub fn Session.attempt(edit self, action: Action, cue: Cue = :command) -> Outcome {
  proved require cue != :yes
  proved require @game.decade < last_decade and @game.ending() is none
  require @game.ending() is none  // This one runs, which tells the prover that `ending` returns.
  claim @has_overruled_warning == old @has_overruled_warning
  claim @awaits_answer() == (succeeds and result is :warned(_))
  claim if fails or result is :warned(_) { identical(@game, old @game) and @moves == old @moves }

  // It adds this one move, and leaves the earlier ones as they were.
  claim if succeeds {
    @proposed_moves().last() is some(move)
      and move.action == action
      and @proposed_moves() == old @moves + [move]
  }

  // However many warnings were overruled before, the step that freezes home needs its own yes.
  claim if @game.is_frozen() { (old @game).is_frozen() }

  // So does the one that ends the game with home doomed.
  claim @game.ending() is not some(:doomed(_))

  // What's taken or held back is the action that was asked for.
  claim if succeeds {
    match action {
      :order(order) => after_order(old @game, order) == @proposed()
      :next_decade => decade_later(old @game) == @proposed()
    }
  }

  // Every dangerous action draws a warning, and no other does.
  claim if succeeds {
    (result is :warned(_)) == match action {
      :order(_) => is_worse(old @game, @proposed())
      :next_decade => is_past_stopping(@proposed())
    }
  }

  claim if succeeds and result is :warned(warning) { is_true(warning, old @game, @proposed()) }

  // Whatever a warning says will save home does so, from the game as it now stands.
  claim if succeeds and result is :warned(:past_stopping(_, remedy)) {
    remedy == :too_late or saves_home(remedy, @game)
  }

  @held_back = none
  var after = copy @game
  (outcome, warning) = match action {
    :order(order) => {
      after.obey(order)
      (Outcome.obeyed(order), order_warning(@game, after))
    }
    :next_decade => {
      record = after.advance()
      (Outcome.advanced(record), decade_warning(@game, after))
    }
  }

  if warning is some(danger) {
    @held_back = Preview { game: after, moves: @moves + [Move { action, cue: :yes }], outcome }
    return :warned(danger)
  }

  @game = after
  @moves.push(Move { action, cue })
  outcome
}

// Returns to the game as it was after the first `kept` moves, unless that draws a warning. Either
// way, it drops an action that was held back earlier.
pub fn Session.go_back(edit self, kept: Size) -> Outcome {
  require kept < @moves.size
  claim @has_overruled_warning == old @has_overruled_warning
  claim @awaits_answer() == (result is :warned(_))
  claim if result is :warned(_) { identical(@game, old @game) and @moves == old @moves }

  // Play resumes after the moves that are kept, and the rest are the ones said to be removed.
  claim @proposed_moves() == (old @moves)[..kept] and @proposed().ending() is none
  claim result is :warned(_) or (result is :went_back(removed) and @moves + removed == old @moves)

  // It's warned of just as an order is.
  claim (result is :warned(_)) == is_worse(old @game, @proposed())
  claim if result is :warned(warning) {
    warning is not :past_stopping(_, _) and is_true(warning, old @game, @proposed())
  }

  proof replays_as_far_as(@moves, kept)
  @held_back = none
  earlier = replay(@moves[..kept])
  outcome = Outcome.went_back(copy @moves[kept..])
  if order_warning(@game, earlier) is some(danger) {
    @held_back = Preview { game: earlier, moves: copy @moves[..kept], outcome }
    return :warned(danger)
  }

  @game = earlier
  @moves.truncate(kept)
  outcome
}

// Takes the action that was held back, if there is one.
pub fn Session.confirm(edit self) -> Outcome? {
  claim (result is not none) == (old self).awaits_answer()
  claim if result is none { identical(self, old self) }
  claim identical(@game, (old self).proposed()) and not @awaits_answer()
  claim @moves == (old self).proposed_moves()

  Preview { game, moves, outcome } = try @held_back.take()
  @game = game
  @moves = moves
  @has_overruled_warning = true
  outcome
}

pub fn Session.cancel(edit self) {
  claim identical(@game, old @game) and @moves == old @moves and not @awaits_answer()

  @held_back = none
}
