import ./commands
import ./fixtures { balanced, build, flat, polar, ring_at }
import ./forecast
import ./jobs { Plan }
import ./solar { Ring }

fn Dialog.decade(self) -> Int { @session.game.decade }

// What a player might type next.
type Whim = order(Order) | shade_home | stop_all | wait(u8) | until(u8) | yes | no | undo | back(u8)

// `now` is the game's decade. Some of the years are out of reach, which is a typing mistake.
fn Whim.command(self, now: Int) -> Command {
  match self {
    :order(order) => :order(order)
    :shade_home => :order(build(flat))
    :stop_all => :order(:stop_all)
    :wait(decades) => :next(Int(decades % 50) + 1)
    :until(decades) => :until((now + Int(decades)) % 51)
    :yes => :yes
    :no => :no
    :undo => :undo
    :back(decades) => :back(Int(decades) % min(now + 2, 51))
  }
}

// Most of what can go wrong needs a large swarm, so this begins where Mercury is running out.
fn midgame() -> Dialog {
  var dialog = Dialog.new()
  _ = dialog.answer(:order(:split(balanced)))
  _ = dialog.answer(:order(build(polar, 30)))
  _ = dialog.answer(:order(:send(:mercury, :venus, 50)))
  _ = dialog.answer(:next(14))
  dialog
}

// Answers a command, and checks that warnings are shown and that a freeze comes only through one.
fn Dialog.check_answer(edit self, command: Command, edit last_reply: Text) {
  before = copy self
  reply = @answer(command)
  if reply == Mistake.until_usage.message or reply == Mistake.back_usage.message {
    expect self == before
    return
  }

  expect reply.contains("WARNING") == @session.awaits_answer()
  if @session.game.is_frozen() and not before.session.game.is_frozen() {
    expect command == :yes and last_reply.contains("even if you launch no more")
  }

  last_reply = reply
}

type Whims = List<Whim> where it.size <= 18

test "in any game, a freeze follows a warning, and reports change nothing" (
  whims: Whims,
  is_reckless: Bool,
) {
  var dialog = midgame(), last_reply = ""
  for whim in whims {
    dialog.check_answer(whim.command(dialog.decade()), edit last_reply)
  }

  if is_reckless {
    dialog.check_answer(:order(build(flat)), edit last_reply)
    while dialog.session.game.ending() is none {
      dialog.check_answer(:yes, edit last_reply)
      dialog.check_answer(:next(50), edit last_reply)
    }
  }

  before = dialog.session
  for report in Report.all { expect not dialog.answer(:show(report)).is_empty() }
  expect not dialog.answer(:ahead(3)).is_empty()
  expect dialog.session == before
}

// Gives the order, whether or not it's warned of or refused.
fn Dialog.insist(edit self, order: Order) {
  _ = @answer(:order(order))
  _ = @answer(:yes)
}

// Launches no more and plays to the end, scrapping these rings whenever they have collectors.
fn is_saved(take dialog: Dialog, scrapped: [Ring]) -> Bool {
  dialog.insist(:stop_all)
  while dialog.session.game.ending() is none {
    for ring in scrapped { dialog.insist(:scrap_ring(ring)) }
    _ = dialog.answer(:next(1))
    _ = dialog.answer(:yes)
  }

  not dialog.session.game.is_frozen()
}

test "a warning advises stopping just when that saves home, and scrapping always does" {
  ring = Ring { orbit: each(solar.Orbit.all[..4]), tilt: each(solar.Tilt.flat, :by_30) }
  var dialog = midgame(), warnings = 0
  dialog.insist(:send(:venus, each(solar.Body.mars, :saturn), 50))
  dialog.insist(build(ring))
  while dialog.session.game.ending() is none {
    reply = dialog.answer(:next(1))
    if not dialog.session.awaits_answer() { continue }
    expect reply.contains("`scrap`") != is_saved(dialog, [])
    expect reply.contains("To save home, `stop ") and is_saved(dialog, [ring])
    warnings += 1
    _ = dialog.answer(:yes)
  }

  expect warnings > 1
}

// Gives an order, which mustn't be refused or warned of.
fn Dialog.carry_out(edit self, command: Command) {
  moves = @session.moves.size
  _ = @answer(command)
  expect @session.moves.size == moves + 1
}

// Scraps the rings that `home` lists, until it lists none.
fn Dialog.scrap_shade(edit self) {
  while @session.game.ending() is none {
    sunlight = @session.game.sunlight()
    ring = solar.rings.first_where(each => sunlight.shade_on_home(each) > 0) else return
    @carry_out(:order(:scrap_ring(ring)))
  }
}

// Gives the orders that a warning's advice quotes, as often as it says, and no others.
fn Dialog.follow(edit self, advice: Str) {
  for index, words in advice.split('`').list() {
    if index % 2 == 0 { continue }
    if words == "scrap" { @scrap_shade() } else { @carry_out(commands.parse(words)) }
  }

  if not advice.contains("every decade") { return }
  while @session.game.ending() is none
      and @session.game.matter.shipments.any(shipment => shipment.to is :collectors(_)) {
    _ = @answer(:next(1))
    _ = @answer(:yes)
    @scrap_shade()
  }
}

type Plans = List<Plan> where it.size <= 3

test "doing just what any warning advises saves home, whatever is planned" (
  plans: Plans,
  body: solar.Body,
  orbit: u8,
) {
  var dialog = midgame()
  dialog.insist(:send(:venus, body, 50))
  for plan in plans { dialog.insist(:build(plan)) }
  dialog.insist(build(ring_at(solar.Orbit.all[Int(orbit % 4)], :flat)))

  while dialog.session.game.ending() is none {
    reply = dialog.answer(:until(50))
    if reply.contains("To save home, ") {
      var heedful = copy dialog
      heedful.follow(between(reply, "To save home, ", " Type `yes`"))
      expect forecast.coming_freeze(heedful.session.game) is none
    }

    _ = dialog.answer(:yes)
  }
}

fn between(text: Str, start: Str, end: Str) -> Str {
  (text.cut_text(start).1 else panic("there's no {start}")).cut_text(end).0
}

// What `ahead 50` should say, word by word, gathered from the replies as the game is played out.
fn words_ahead(take dialog: Dialog) -> List<Text> {
  var rows = "Year Caught Spent Home", planets = "", reply = ""
  while dialog.session.game.ending() is none {
    reply = dialog.answer(:next(1))
    if dialog.session.awaits_answer() { reply = dialog.answer(:yes) }
    year = between(reply, "=== ", ",")
    spent = between(dialog.answer(:show(:energy)), "and spent ", ".\n")
    rows.add(" {year} {between(reply, "] ", " ")} {spent} {between(reply, "Home    ", " and")}")
    for name in ["Mercury", "Venus", "Mars", "Jupiter", "Saturn"] {
      if reply.contains("* {name} is gone.") { planets.add(" {name} runs out in {year}.") }
    }
  }

  ending = if reply.contains("YOU WIN") {
    "you win in {between(reply, "YOU WIN. In ", " ")}"
  } else if reply.contains("YOU LOSE") {
    "home freezes in {between(reply, "YOU LOSE. In ", " ")}"
  } else if reply.contains("Home freezes in ") {
    "home freezes in {between(reply, "Home freezes in ", ",")}"
  } else {
    "time is up in 2600 with {between(reply, "the rings catch ", " ")} caught"
  }

  reason = if reply.contains("that's no win") {
    "That's no win, since home would freeze if that light lasted."
  } else {
    ""
  }

  "{rows}{planets} Left to run, {ending}. {reason}".words().map(word => copy word)
}

fn Dialog.check_ahead(edit self) {
  expect @answer(:ahead(50)).words().map(word => copy word) == words_ahead(self)
}

type Orders = List<Order> where it.size <= 4

test "what ahead shows is what then happens, whatever the orders" (orders: Orders) {
  var dialog = midgame()
  for order in orders { dialog.insist(order) }
  dialog.check_ahead()
}

// What `until` should say, gathered from the replies as its decades are played one at a time.
fn Dialog.step_until(edit self, decade: Int) -> Text {
  var lines = List<Text>(), closing = List<Text>()
  while @decade() < decade and @session.game.ending() is none {
    reply = @answer(:next(1))
    if @session.awaits_answer() {
      closing.push(reply)
      break
    }

    (chronicle, standing) = reply.cut_text("\n\n")
    lines.push(chronicle)
    closing = [standing else panic("the status follows")]
  }

  (if lines.is_empty() { closing } else { [lines.join("\n")] + closing }).join("\n\n")
}

fn Dialog.check_until(edit self, decade: Int) {
  var stepped = copy self
  expect @answer(:until(decade)) == stepped.step_until(decade)
  expect @session.game == stepped.session.game
  expect @answer(:yes) == stepped.answer(:yes)
  expect @session.game == stepped.session.game
}

test "until says and does what its decades would one at a time, whatever the orders" (
  orders: Orders,
  decades: u8,
) {
  var dialog = midgame()
  for order in orders { dialog.insist(order) }
  dialog.check_until(50 - Int(decades) % (50 - dialog.decade()))
}

test "until matches single decades for every year, through pauses and warnings, and replays" {
  opening = each("", "build 0.3 0\nyes")
  var dialog = typed_into_a_new_game("build 0.3 90\nnext 10\nsend mercury venus 30\n{opening}")
  dialog.check_until(each(11..=50))
  typed_into_a_new_game(dialog.answer(:show(:history))).check_same_game(dialog)
}

// A plain way to go back: a copy of the whole dialog from before each step, and one from now.
type Diary { pages: List<Dialog> = [Dialog.new()] }

fn Diary.at_start_of(take self, decade: Int) -> Diary {
  reached = @pages.find_where(page => page.decade() >= decade) else panic("it was reached")
  @pages.truncate(reached + 1)
  if @pages[reached].decade() > decade {
    var page = copy @pages[reached - 1]
    _ = page.answer(:until(decade))
    @pages[reached] = page
  }

  self
}

fn Diary.without_last_step(take self) -> Diary {
  if @pages.size > 1 { _ = @pages.pop() }
  self
}

// A dialog, and the diary that it has to agree with.
type Diarist { dialog: Dialog = Dialog.new(), diary: Diary = Diary {}, destination: Diary? = none }

fn Diarist.answer(edit self, command: Command) {
  match command {
    :undo if not @dialog.session.awaits_answer() => @destination = @diary.without_last_step()
    :back(decade) if decade <= @dialog.decade() => @destination = @diary.at_start_of(decade)
    :until(decade) if decade <= @dialog.decade() and @dialog.session.game.ending() is none => {}
    :back(_) | :yes => {}
    else => @destination = none
  }

  (moves, reply) = (@dialog.session.moves.size, @dialog.answer(command))
  if not @dialog.session.awaits_answer() and @destination.take() is some(earlier) {
    expect reply.starts_with("Taken back:\n") or reply == "There's nothing to take back."
    @diary = earlier
  } else if @dialog.session.moves.size != moves {
    var page = copy @dialog
    page.session.cancel()
    @diary.pages.push(page)
  }

  @dialog.check_same_game(@diary.pages[@diary.pages.size - 1])
}

// Every report, and all of play, depends on just these.
fn Dialog.check_same_game(self, other: Dialog) {
  expect @session.game == other.session.game and @session.moves == other.session.moves
}

fn typed_into_a_new_game(lines: Str) -> Dialog {
  var dialog = Dialog.new()
  for line in lines.lines() {
    if not commands.is_ignored(line) { _ = dialog.answer(commands.parse(line)) }
  }

  dialog
}

// A share of 0% is refused as a typing mistake.
fn can_be_typed(order: Order) -> Bool {
  order is not :build(Plan { percent: 0, .. }) | :scrap_factories(_, 0) | :send(_, _, 0)
}

// Each says whether a `yes` follows it.
type InsistentWhims = List<(Whim, Bool)> where it.size <= 8

test "going back restores the game as it was, and its history replays it" (whims: InsistentWhims) {
  var diarist = Diarist {}
  for line in ["build 0.3 90 30", "send mercury venus 50", "next 14"] {
    diarist.answer(commands.parse(line))
  }

  for (whim, insists) in whims {
    if whim is :order(order) and not can_be_typed(order) { continue }
    diarist.answer(whim.command(diarist.dialog.decade()))
    if insists { diarist.answer(:yes) }
  }

  replayed = typed_into_a_new_game(diarist.dialog.answer(:show(:history)))
  replayed.check_same_game(diarist.dialog)
  expect not replayed.session.awaits_answer()
}
