// Answers each of the player's commands with text. It uses no ports.
import ./commands { Command, Count, Mistake, Report }
import ./game { Decade, Game, Order }
import ./history
import ./reports
import ./session { Outcome, Session }
import ./story

pub type Dialog { session: Session }

pub fn Dialog.new() -> Dialog { Dialog { session: Session.new() } }

pub fn Dialog.greeting(self) -> Text { "{story.opening}\n\n{reports.status(@session.game)}" }

pub fn Dialog.answer(edit self, command: Command) -> Text {
  // Nothing but `yes` overrules a warning.
  claim if command is not :yes { Session.confirm never called }

  // An order, a wait or an undo that's held back is answered with a warning.
  claim if command is :order(_) | :next(_) | :undo and @session.awaits_answer() {
    result.contains("WARNING: ")
  }

  // Otherwise an undo returns to an earlier game, if there is one.
  claim if command is :undo
      and not (old @session).awaits_answer()
      and not @session.awaits_answer() {
    @session.moves.is_prefix_of(old @session.moves)
      and (@session.moves.is_empty() or @session.moves.size < (old @session.moves).size)
  }

  // `until` plays just what one decade at a time would. It never passes its year, and if it stops
  // short with the game still on, that's for a warning.
  claim if command is :until(decade) and decade > (old @session.game).decade {
    @session.game == session.played_until(old @session.game, decade)
      and @session.game.decade <= decade
      and @session.awaits_answer()
        == (@session.game.decade < decade and @session.game.ending() is none)
      and (not @session.awaits_answer() or result.contains("WARNING: "))
  }

  // A year that has come already is a typing mistake, unless the game is over.
  claim if command is :until(decade) and decade <= (old @session.game).decade {
    if (old @session.game).ending() is none {
      identical(self, old self)
    } else {
      @session.game == old @session.game and not @session.awaits_answer()
    }
  }

  // Going back to a year that's been reached draws a warning, or else returns to its start.
  claim if command is :back(decade) and decade <= (old @session.game).decade {
    if @session.awaits_answer() {
      result.contains("WARNING: ")
    } else {
      @session.game.decade == decade
        and @session.moves.is_prefix_of(old @session.moves)
        and @session.moves.last()?.action is not some(:order(_))
    }
  }

  // A report changes nothing, so a warning waits through it.
  claim if command is :show(_) | :ahead(_) { identical(self, old self) }
  claim if command is :back(decade) and decade > (old @session.game).decade {
    identical(self, old self)
  }

  claim if command is :no or (command is :undo and (old @session).awaits_answer()) {
    identical(@session.game, old @session.game) and not @session.awaits_answer()
  }

  match command {
    :order(_) | :next(_) | :until(_) if @session.game.ending() is not none => @refuse_after_ending()
    :order(order) => @give(order)
    :next(decades) => @next(decades)
    :until(decade) => @until(decade)
    :show(report) => @show(report)
    :ahead(decades) => reports.ahead(@session.game, decades)
    :yes => {
      before = @session.game
      outcome = @session.confirm() else return nothing_asked
      @describe(outcome, before) + @closing(outcome)
    }
    :back(decade) => {
      if decade > @session.game.decade { return Mistake.back_usage.message }
      @go_back(history.before_decade(@session.moves, decade))
    }
    :undo if not @session.awaits_answer() => @go_back(history.before_last_step(@session.moves))
    :no | :undo => {
      if not @session.awaits_answer() { return nothing_asked }
      @session.cancel()
      "Dropped. Nothing has changed."
    }
    :quit => "Goodbye."
  }
}

const nothing_asked = "There's no warning to answer."

// Like any other refusal, this drops a warning. One on going back may be waiting.
fn Dialog.refuse_after_ending(edit self) -> Text {
  @session.cancel()
  "The game is over. You can still read the reports, go `back`, or `quit`."
}

fn Dialog.give(edit self, order: Order) -> Text {
  proved require @session.game.ending() is none
  claim if @session.awaits_answer() { result.contains("WARNING: ") }

  before = @session.game
  outcome = @session.attempt(:order(order)) catch refusal { return refusal.message }
  @describe(outcome, before) + @closing(outcome)
}

// Plays this many decades, but pauses when a planet is running out.
fn Dialog.next(edit self, decades: Count) -> Text {
  proved require @session.game.ending() is none
  claim if @session.awaits_answer() { result.contains("WARNING: ") }

  var chronicle = List<Text>()
  loop {
    invariant @session.game.ending() is none

    if @play_decade(edit chronicle) is some(reply) { return reply }
    if chronicle.size == decades { return @sum_up(chronicle) }
    if @session.moves.last() is some(move) and move.calls_for_pause {
      return @sum_up(chronicle + ["Paused early, in case you have new orders."])
    }
  }
}

// Plays until this decade begins, with no pauses.
fn Dialog.until(edit self, decade: Decade) -> Text {
  proved require @session.game.ending() is none

  if decade <= @session.game.decade { return Mistake.until_usage.message }
  var chronicle = List<Text>()
  loop {
    invariant @session.game.ending() is none and @session.game.decade < decade
    invariant session.played_until(@session.game, decade)
      == session.played_until(old @session.game, decade)

    if @play_decade(edit chronicle) is some(reply) { return reply }
    if @session.game.decade == decade { return @sum_up(chronicle) }
  }
}

// Plays one more decade of a wait, and adds it to the wait's chronicle. If a warning or the end of
// the game stops the wait, this returns the whole reply.
fn Dialog.play_decade(edit self, edit chronicle: List<Text>) -> Text? {
  proved require @session.game.ending() is none

  before = copy @session.game
  outcome = @session.attempt(:next_decade, continues_step: not chronicle.is_empty()) catch _ {
    panic("only an order can be refused")
  }

  text = @describe(outcome, before)
  if outcome is :warned(_) {
    return if chronicle.is_empty() { text } else { "{@sum_up(chronicle)}\n\n{text}" }
  }

  chronicle.push(text)
  ending = try @session.game.ending()
  "{@sum_up(chronicle)}\n\n{story.epilogue(ending, @session.game)}"
}

fn Dialog.sum_up(self, chronicle: [Text]) -> Text {
  "{chronicle.join("\n")}\n\n{reports.status(@session.game)}"
}

// Takes back all but the first `kept` moves.
fn Dialog.go_back(edit self, kept: Size) -> Text {
  claim if @session.awaits_answer() {
    result.contains("WARNING: ")
  } else {
    @session.moves == (old @session.moves)[..kept]
  }

  if kept == @session.moves.size {
    @session.cancel()
    return "There's nothing to take back."
  }

  before = @session.game
  outcome = @session.go_back(kept)
  @describe(outcome, before) + @closing(outcome)
}

fn Dialog.describe(self, outcome: Outcome, before: Game) -> Text {
  claim if outcome is :warned(_) { result.starts_with("WARNING: ") }

  match outcome {
    :warned(warning) => story.warning_text(warning)
    :obeyed(order) => story.acknowledgment(order, @session.game)
    :advanced(record) => story.chronicle(record, before, @session.game)
    :went_back(removed) => "Taken back:\n{history.transcript(removed, @session.game.decade)}"
  }
}

// What follows the last outcome of a command: how things stand, and the ending if it has come.
fn Dialog.closing(self, outcome: Outcome) -> Text {
  game = @session.game
  standing = match outcome {
    :warned(_) => return ""
    :obeyed(_) => reports.freeze_notice(game).map(notice => "\n{notice}") else ""
    :advanced(_) | :went_back(_) => "\n\n{reports.status(game)}"
  }

  ending = game.ending() else return standing
  "{standing}\n\n{story.epilogue(ending, game)}"
}

fn Dialog.show(self, report: Report) -> Text {
  match report {
    :status => reports.status(@session.game)
    :light => reports.light_path(@session.game)
    :home => reports.home(@session.game)
    :transit => reports.transit(@session.game)
    :energy => reports.energy(@session.game)
    :mass => reports.mass_ledger(@session.game)
    :history => history.transcript(@session.moves, 0)
    :atlas => reports.atlas()
    :help => story.help
  }
}
