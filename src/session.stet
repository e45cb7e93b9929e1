// Stands between the player and the game, and holds back whatever would freeze the home world until
// the player has been warned. The game can't be changed except through this module.
import ./depletion
import ./forecast { after_order, decade_later }
import ./game { Game, Order, Record }
import ./moves { Action, Move, replay, replayed, replays_as_far_as }
import ./remedies { saves_home }
import ./warnings { Warning, is_past_stopping, is_true, is_worse }

pub type Outcome =
  | warned(Warning)
  | obeyed(Order)
  | advanced(Record)
  | went_back(removed: List<Move>)

// The game and its moves as an action would leave them.
data Preview { game: Game, moves: List<Move>, outcome: Outcome }

pub type Session {
  pub readonly game: Game,
  pub readonly moves: List<Move> = [],
  held_back: Preview? = none,
}
  // Nothing but a yes freezes home, however many warnings were overruled before.
  claim every method except [confirm] {
    if @game.is_frozen() { (old @game).is_frozen() }
  }

  // Nothing but a yes brings on a freeze, or brings one nearer.
  claim every method except [confirm] { not is_worse(old @game, @game) }

  // The game is just what its moves give in a new one, so nothing that was taken back is left in
  // it.
  claim replayed(@moves) == @game
  claim if @held_back is some(preview) { replayed(preview.moves) == preview.game }

pub fn Session.new() -> Session {
  claim not result.game.is_frozen()

  Session { game: Game.new() }
}

pub fn Session.awaits_answer(self) -> Bool { @held_back is not none }

// The game as it will be, if the player says yes to any warning that's waiting.
spec fn Session.proposed(self) -> Game {
  if @held_back is some(preview) { preview.game } else { @game }
}

spec fn Session.proposed_moves(self) -> [Move] {
  if @held_back is some(preview) { preview.moves } else { @moves }
}

// Takes the action, unless it draws a warning. Either way, it drops one that was held back earlier.
// allow(slow-guard): the forecast judges the ending of every decade anyway.
pub fn Session.attempt(edit self, action: Action, continues_step: Bool = false) -> Outcome {
  proved require @game.is_in_play()
  require @game.ending() is none  // This one runs, which tells the prover that `ending` returns.
  claim @awaits_answer() == (succeeds and result is :warned(_))
  claim if fails or result is :warned(_) { identical(@game, old @game) and @moves == old @moves }

  // It adds this one move, and leaves the earlier ones as they were.
  claim if succeeds {
    @proposed_moves().last() is some(move)
      and move.action == action
      and @proposed_moves() == old @moves + [move]
  }

  // The step that ends the game with home doomed needs its own yes.
  claim @game.ending() is not some(:doomed(_))

  // What's taken or held back is the action that was asked for.
  claim if succeeds {
    match action {
      :order(order) => after_order(old @game, order) == @proposed()
      :next_decade => decade_later(old @game) == @proposed()
    }
  }

  // Every dangerous action draws a warning, and no other does.
  claim if succeeds {
    (result is :warned(_)) == match action {
      :order(_) => is_worse(old @game, @proposed())
      :next_decade => is_past_stopping(@proposed())
    }
  }

  claim if succeeds and result is :warned(warning) { is_true(warning, old @game, @proposed()) }

  // Whatever a warning says will save home does so, from the game as it now stands.
  claim if succeeds and result is :warned(warning) and warning.danger is :past_stopping(_, remedy) {
    remedy == :too_late or saves_home(remedy, @game)
  }

  @held_back = none
  var after = copy @game
  (outcome, drawn) = match action {
    :order(order) => {
      after.obey(order)
      (Outcome.obeyed(order), warnings.for_order(@game, after))
    }
    :next_decade => {
      record = after.advance()
      (Outcome.advanced(record), warnings.for_decade(@game, after))
    }
  }

  // A decade that's held back becomes a step of its own.
  move = Move {
    action,
    needed_yes: drawn is not none,
    continues_step: continues_step and drawn is none,
    calls_for_pause: depletion.calls_for_pause(@game, after),
  }

  if drawn is some(warning) {
    @held_back = Preview { game: after, moves: @moves + [move], outcome }
    return :warned(warning)
  }

  @game = after
  @moves.push(move)
  outcome
}

// Returns to the game as it was after the first `kept` moves, unless that draws a warning. Either
// way, it drops an action that was held back earlier.
pub fn Session.go_back(edit self, kept: Size) -> Outcome {
  require kept < @moves.size
  claim @awaits_answer() == (result is :warned(_))
  claim if result is :warned(_) { identical(@game, old @game) and @moves == old @moves }

  // Play resumes after the moves that are kept, and the rest are the ones said to be removed.
  claim @proposed_moves() == (old @moves)[..kept] and @proposed().ending() is none
  claim result is :warned(_) or (result is :went_back(removed) and @moves + removed == old @moves)

  // It's warned of just as an order is.
  claim (result is :warned(_)) == is_worse(old @game, @proposed())
  claim if result is :warned(warning) {
    warning.danger is not :past_stopping(_, _) and is_true(warning, old @game, @proposed())
  }

  proof replays_as_far_as(@moves, kept)
  @held_back = none
  earlier = replay(@moves[..kept])
  outcome = Outcome.went_back(copy @moves[kept..])
  if warnings.for_order(@game, earlier) is some(warning) {
    @held_back = Preview { game: earlier, moves: copy @moves[..kept], outcome }
    return :warned(warning)
  }

  @game = earlier
  @moves.truncate(kept)
  outcome
}

// Takes the action that was held back, if there is one.
pub fn Session.confirm(edit self) -> Outcome? {
  claim (result is not none) == (old self).awaits_answer()
  claim if result is none { identical(self, old self) }
  claim identical(@game, (old self).proposed()) and not @awaits_answer()
  claim @moves == (old self).proposed_moves()

  Preview { game, moves, outcome } = try @held_back.take()
  @game = game
  @moves = moves
  outcome
}

pub fn Session.cancel(edit self) {
  claim identical(@game, old @game) and @moves == old @moves and not @awaits_answer()

  @held_back = none
}
