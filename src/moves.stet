// The moves that a game is made of, and the game that they give when they're played again.
import ./forecast { after_order, decade_later }
import ./game { Game, Order }
import ./warnings { is_past_stopping, is_worse }

pub type Action = order(Order) | next_decade

// An order that was carried out, or one decade that was played.
pub data Move {
  action: Action,
  // It drew a warning, which the player overruled.
  needed_yes: Bool,
  // It's a later decade of a `next` or an `until`, so it's in the same step as the move before it.
  continues_step: Bool,
  // A planet ran low in this decade, so `next` pauses after it.
  calls_for_pause: Bool,
}

// The game after a move, unless a player couldn't make it there just so: the game is over, the
// order is refused, or it has a `yes` that it doesn't need or lacks one that it does.
spec fn after_move(game: Game, move: Move) -> Game? {
  if game.ending() is not none { return none }
  match move.action {
    :order(order) => {
      after = try after_order(game, order)
      if move.needed_yes == is_worse(game, after) { after } else { none }
    }
    :next_decade => {
      after = try decade_later(game)
      if move.needed_yes == is_past_stopping(after) { after } else { none }
    }
  }
}

// The game that these moves give, if they're made in a new one.
pub spec fn replayed(moves: [Move]) -> Game? {
  claim if result is some(game) { game.decade == decades_in(moves) }

  last = moves.last() else return Game.new()
  after_move(try replayed(moves[..moves.size - 1]), last)
}

pub spec fn decades_in(moves: [Move]) -> Int { moves.count(move => move.action == :next_decade) }

// Moves that can be replayed can be as far as any one of them, where the game isn't over yet.
pub proof fn replays_as_far_as(moves: [Move], index: Int) {
  require replayed(moves) is not none, 0 <= index < moves.size
  claim replayed(moves[..index]) is some(game)
    and game.ending() is none
    and after_move(game, moves[index]) is some(after)
    and replayed(moves[..index + 1]) == after

  if index < moves.size - 1 { replays_as_far_as(moves[..moves.size - 1], index) }
}

// Playing the moves again is quick, and saves keeping a copy of the game for each.
pub fn replay(moves: [Move]) -> Game {
  proved require replayed(moves) is not none
  claim replayed(moves) == result

  var game = Game.new()
  for done, move in moves {
    invariant replayed(moves[..done]) == game

    proof replays_as_far_as(moves, done)
    match move.action {
      :order(order) => game.obey(order) catch _ { panic("it was carried out before") }
      :next_decade => _ = game.advance()
    }
  }

  game
}
