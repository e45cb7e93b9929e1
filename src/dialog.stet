// Answers each of the player's commands with text. It uses no ports.
import ./commands { Command, Count, Mistake, Report }
import ./forecast { decade_later }
import ./game { Decade, Game, Order, last_decade }
import ./history
import ./reports
import ./session { Outcome, Session }
import ./story
import ./warnings { is_past_stopping }

pub type Dialog { session: Session }

pub fn Dialog.new() -> Dialog { Dialog { session: Session.new() } }

pub fn Dialog.greeting(self) -> Text { "{story.opening}\n\n{reports.status(@session.game)}" }

pub fn Dialog.answer(edit self, command: Command) -> Text {
  // Nothing but `yes` overrules a warning.
  claim if command is not :yes { Session.confirm never called }

  // Each rule is defined beside the method that carries out its command.
  claim match command {
    :order(_) | :next(_) => shows_any_warning(@session, result)
    :until(decade) => is_until(decade, old @session, @session, result)
    :no => is_no(old @session, @session)
    :undo => is_undo(old @session, @session, result)
    :back(decade) => is_back(decade, old @session, @session, result)
    // A report changes nothing, so a warning waits through it.
    :show(_) | :ahead(_) => identical(self, old self)
    :yes | :quit => true
  }

  match command {
    :order(_) | :next(_) | :until(_) if @session.game.ending() is not none => @refuse_after_ending()
    :order(order) => @give(order)
    :next(decades) => @next(decades)
    :until(decade) => @until(decade)
    :yes => @yes()
    :no => @no()
    :undo => @undo()
    :back(decade) => @back(decade)
    :show(report) => @show(report)
    :ahead(decades) => reports.ahead(@session.game, decades)
    :quit => "Goodbye."
  }
}

// Whatever is held back is answered with a warning.
spec fn shows_any_warning(after: Session, reply: Str) -> Bool {
  not after.awaits_answer() or reply.contains("WARNING: ")
}

// Like any other refusal, this drops a warning. One on going back may be waiting.
fn Dialog.refuse_after_ending(edit self) -> Text {
  @session.cancel()
  "The game is over. You can still read the reports, go `back`, or `quit`."
}

fn Dialog.give(edit self, order: Order) -> Text {
  proved require @session.game.is_in_play()
  claim shows_any_warning(@session, result)

  before = @session.game
  outcome = @session.attempt(:order(order)) catch refusal { return refusal.message }
  @describe(outcome, before) + @closing(outcome)
}

// Plays this many decades, but pauses when a planet is running out.
fn Dialog.next(edit self, decades: Count) -> Text {
  proved require @session.game.is_in_play()
  claim shows_any_warning(@session, result)

  var chronicle = List<Text>()
  loop {
    if @play_decade(edit chronicle) is some(reply) { return reply }
    if chronicle.size == decades { return @sum_up(chronicle) }
    if @session.moves.last() is some(move) and move.calls_for_pause {
      return @sum_up(chronicle + ["Paused early, in case you have new orders."])
    }
  }
}

// The game after its decades are played one at a time, until this one begins, or the game is over,
// or the next needs a warning.
spec fn played_until(game: Game, decade: Int) -> Game {
  decreases last_decade - game.decade

  if game.decade >= decade { return game }
  later = decade_later(game) else return game
  if is_past_stopping(later) { game } else { played_until(later, decade) }
}

// `until` plays just what one decade at a time would. It never passes its year, and if it stops
// short with the game still on, that's for a warning.
spec fn is_until(decade: Int, before: Session, after: Session, reply: Str) -> Bool {
  if decade > before.game.decade {
    after.game == played_until(before.game, decade)
      and after.game.decade <= decade
      and after.awaits_answer() == (after.game.decade < decade and after.game.ending() is none)
      and shows_any_warning(after, reply)
  } else if before.game.ending() is none {
    // A year that has come already is a typing mistake, unless the game is over.
    identical(after, before)
  } else {
    after.game == before.game and not after.awaits_answer()
  }
}

// Plays until this decade begins, with no pauses.
fn Dialog.until(edit self, decade: Decade) -> Text {
  proved require @session.game.is_in_play()
  claim is_until(decade, old @session, @session, result)

  if decade <= @session.game.decade { return Mistake.until_usage.message }
  var chronicle = List<Text>()
  loop {
    invariant @session.game.is_in_play() and @session.game.decade < decade
    invariant played_until(@session.game, decade) == played_until(old @session.game, decade)

    spec before = @session.game
    last_reply = @play_decade(edit chronicle)
    prove played_until(before, decade) == played_until(@session.game, decade)
    prove if last_reply is not none or @session.game.decade == decade {
      played_until(@session.game, decade) == @session.game
    }

    if last_reply is some(reply) { return reply }
    if @session.game.decade == decade { return @sum_up(chronicle) }
  }
}

// Plays one more decade of a wait, and adds it to the wait's chronicle. If a warning or the end of
// the game stops the wait, this returns the whole reply.
fn Dialog.play_decade(edit self, edit chronicle: List<Text>) -> Text? {
  proved require @session.game.is_in_play()
  claim @session.awaits_answer()
    == (decade_later(old @session.game) is some(later) and is_past_stopping(later))
  claim if @session.awaits_answer() {
    identical(@session.game, old @session.game)
      and result is some(reply)
      and reply.contains("WARNING: ")
  } else {
    decade_later(old @session.game) == @session.game
      and (result is none) == @session.game.is_in_play()
  }

  before = copy @session.game
  outcome = @session.attempt(:next_decade, continues_step: not chronicle.is_empty()) catch _ {
    panic("only an order can be refused")
  }

  text = @describe(outcome, before)
  if outcome is :warned(_) {
    return if chronicle.is_empty() { text } else { "{@sum_up(chronicle)}\n\n{text}" }
  }

  chronicle.push(text)
  ending = try @session.game.ending()
  "{@sum_up(chronicle)}\n\n{story.epilogue(ending, @session.game)}"
}

fn Dialog.sum_up(self, chronicle: [Text]) -> Text {
  "{chronicle.join("\n")}\n\n{reports.status(@session.game)}"
}

const nothing_asked = "There's no warning to answer."

fn Dialog.yes(edit self) -> Text {
  before = @session.game
  outcome = @session.confirm() else return nothing_asked
  @describe(outcome, before) + @closing(outcome)
}

// `no` drops any warning, and leaves the game as it was.
spec fn is_no(before: Session, after: Session) -> Bool {
  identical(after.game, before.game) and not after.awaits_answer()
}

fn Dialog.no(edit self) -> Text {
  claim is_no(old @session, @session)

  if not @session.awaits_answer() { return nothing_asked }
  @session.cancel()
  "Dropped. Nothing has changed."
}

// While a warning waits, `undo` is just `no`. Otherwise it draws a warning, or else returns to an
// earlier game, if there is one.
spec fn is_undo(before: Session, after: Session, reply: Str) -> Bool {
  if before.awaits_answer() { return is_no(before, after) }
  if after.awaits_answer() { return reply.contains("WARNING: ") }
  after.moves.is_prefix_of(before.moves)
    and (after.moves.is_empty() or after.moves.size < before.moves.size)
}

fn Dialog.undo(edit self) -> Text {
  claim is_undo(old @session, @session, result)

  if @session.awaits_answer() { @no() } else { @go_back(history.before_last_step(@session.moves)) }
}

// Going back to a year that's been reached draws a warning, or else returns to its start. A later
// year is a typing mistake.
spec fn is_back(decade: Int, before: Session, after: Session, reply: Str) -> Bool {
  if decade > before.game.decade { return identical(after, before) }
  if after.awaits_answer() { return reply.contains("WARNING: ") }
  after.game.decade == decade
    and after.moves.is_prefix_of(before.moves)
    and after.moves.last()?.action is not some(:order(_))
}

fn Dialog.back(edit self, decade: Decade) -> Text {
  claim is_back(decade, old @session, @session, result)

  if decade > @session.game.decade { return Mistake.back_usage.message }
  @go_back(history.before_decade(@session.moves, decade))
}

// Takes back all but the first `kept` moves.
fn Dialog.go_back(edit self, kept: Size) -> Text {
  claim if @session.awaits_answer() {
    result.contains("WARNING: ")
  } else {
    @session.moves == (old @session.moves)[..kept]
  }

  if kept == @session.moves.size {
    @session.cancel()
    return "There's nothing to take back."
  }

  before = @session.game
  outcome = @session.go_back(kept)
  @describe(outcome, before) + @closing(outcome)
}

fn Dialog.describe(self, outcome: Outcome, before: Game) -> Text {
  claim if outcome is :warned(_) { result.starts_with("WARNING: ") }

  match outcome {
    :warned(warning) => story.warning_text(warning)
    :obeyed(order) => story.acknowledgment(order, @session.game)
    :advanced(record) => story.chronicle(record, before, @session.game)
    :went_back(removed) => "Taken back:\n{history.transcript(removed, @session.game.decade)}"
  }
}

// What follows the last outcome of a command: how things stand, and the ending if it has come.
fn Dialog.closing(self, outcome: Outcome) -> Text {
  game = @session.game
  standing = match outcome {
    :warned(_) => return ""
    :obeyed(_) => reports.freeze_notice(game).map(notice => "\n{notice}") else ""
    :advanced(_) | :went_back(_) => "\n\n{reports.status(game)}"
  }

  ending = game.ending() else return standing
  "{standing}\n\n{story.epilogue(ending, game)}"
}

fn Dialog.show(self, report: Report) -> Text {
  match report {
    :status => reports.status(@session.game)
    :light => reports.light_path(@session.game)
    :home => reports.home(@session.game)
    :transit => reports.transit(@session.game)
    :energy => reports.energy(@session.game)
    :mass => reports.mass_ledger(@session.game)
    :history => history.transcript(@session.moves, 0)
    :atlas => reports.atlas()
    :help => story.help
  }
}
