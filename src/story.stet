// What the game says of its own accord: its opening, its replies and its endings.
import ./game { Ending, Game, Order, Record, year_of }
import ./history
import ./news
import ./remedies { Remedy }
import ./transport
import ./units
import ./warnings { Warning }

pub const opening = """
  A SHELL FOR THE SUN

  It's 2100, and your first self-copying factories have landed on Mercury. You
  have 50 decades to take the planets apart and catch 90% of the sun's light.
  Close rings give the most power, but they wear fast and shade everything
  behind them. If home freezes, you lose.

  To begin, type `build 0.3 90` and then `next`. `help` lists the commands.
  """

pub const help = """
  Orders
    split MINE COPY LAUNCH    divide the energy, in percent     split 30 30 40
    build ORBIT TILT [FULL%]  fill a ring, and keep it filled   build 0.3 90
    stop ORBIT TILT           stop launching into a ring        stop all
    scrap ORBIT TILT          take a ring down for salvage      scrap 0.3 90
    scrap PLANET SHARE%       melt factories down for ore       scrap mars 50
    send FROM TO [SHARE%]     move factories to another planet  send mars venus
    next [DECADES]            let time pass                     next 3
    until YEAR                play on to the start of a year    until 2570
    undo                      take back your last step
    back YEAR                 return to the start of a year     back 2200
    quit

  Reports
    status   how things stand
    light    where the sunlight goes
    home     how the home climate is holding up
    transit  what's on its way, and when it arrives
    energy   what the last decade's energy was spent on
    mass     where every mined ton is now
    ahead    where your orders lead, for ten decades or as in `ahead 3`
    history  your steps so far, as lines that replay them in a new game
    atlas    the orbits, tilts and planets, and what each costs

  Mining turns rock into ore. Copying turns ore into factories, which let you use
  more power. Launching turns ore into collectors, which make more power.
  Rings are filled in the order that you asked for them.
  A line that begins with # is ignored.
  Units go up in thousands: M, G, T, P, E, Z, Y. The sun gives 382 YW.
  """

// `game` has the order carried out already.
pub fn acknowledgment(order: Order, game: Game) -> Text {
  match order {
    :split(_) => "Energy now goes {units.split(game.split)}."
    :build(plan) => {
      place = game.plans.find(plan) else panic("the plan was just made")
      "Building {units.ring(plan.ring)} to {plan.percent}% full, which takes "
        + "{units.mass(plan.target())}. It's number {place + 1} in line."
    }
    :stop(ring) => "No more launches to {units.ring(ring)}. What's in transit will still arrive."
    :stop_all => "No more launches. What's in transit will still arrive."
    :scrap_ring(ring) => {
      yard = transport.salvage_yard(game.matter)
      "The ring at {units.ring(ring)} is down, and on its way to {yard.title} as salvage."
    }
    :scrap_factories(body, percent) => "{percent}% of the factories on {body.title} are now ore."
    :send(from, to, percent) => {
      year = year_of(game.decade + transport.travel_decades(from.distance, to.distance))
      "{percent}% of the factories on {from.title} have left for {to.title}, to land in {year}."
    }
  }
}

// One line on a decade's work, and then its news.
pub fn chronicle(record: Record, before: Game, after: Game) -> Text {
  mined = units.mass(record.shifts.sum(shift => shift.mined.mass))
  copied = units.mass(record.shifts.sum(shift => shift.copied.mass))
  launched = units.mass(record.shifts.sum(shift => shift.launched.mass))
  var text = "{year_of(before.decade)}s: mined {mined}, copied {copied}, launched {launched}."
  for headline in news.headlines(before, after) { text.add("\n  * {headline}") }
  text
}

fn remedy_text(remedy: Remedy) -> Text {
  match remedy {
    :stop(ring) => "To save home, `{history.order_line(:stop(ring))}`."
    :stop_all => "To save home, `stop all`."
    :scrap_once => "To save home, `stop all` and `scrap` what shades it."
    :keep_scrapping => """
      To save home, `stop all`, and `scrap` what shades it now and every decade,
      since collectors can't be scrapped until they land.
      """
    :too_late => "It's too late to save home."
  }
}

pub fn warning_text(warning: Warning) -> Text {
  claim result.starts_with("WARNING: ")

  // It names the year of the freeze.
  claim match warning.danger {
    :brings_freeze(decade) | :hastens_freeze(_, decade) | :past_stopping(decade, _) => {
      result.contains("{2100 + 10 * decade}")
    }
  }

  forecast = match warning.danger {
    :brings_freeze(decade) => "Left to run, that order freezes home in {year_of(decade)}."
    :hastens_freeze(from, to) => {
      "Left to run, that order freezes home in {year_of(to)} instead of {year_of(from)}."
    }
    :past_stopping(decade, _) => {
      "After this decade, home freezes in {year_of(decade)} even if you launch no more."
    }
  }

  choice = if warning.danger is :past_stopping(_, remedy) {
    "{remedy_text(remedy)} Type `yes` to go on anyway."
  } else {
    "Type `yes` to give the order anyway, or `no` to drop it."
  }

  blame = "The worst shade comes from the ring at {units.ring(warning.blamed)}."
  "WARNING: {forecast}\n{blame}\n{choice}"
}

pub fn epilogue(ending: Ending, game: Game) -> Text {
  year = year_of(game.decade)
  captured = units.share_of_sun(game.sunlight().captured())
  match ending {
    :won => """
      YOU WIN. In {year} the shell catches {captured} of the sun's light, and seen from the
      nearest stars, the sun goes out. It took {game.decade} decades, and at its coldest
      home was {units.temperature(game.coldest)}. A better game is quicker, or kinder.
      """
    :frozen => """
      YOU LOSE. In {year} the last open water on Earth freezes over. The rings go on
      catching {captured} of the sun's light, with nobody left to use it.
      """
    :doomed(freeze) => """
      TIME IS UP. In {year} the rings catch {captured} of the sun's light.
      Home freezes in {year_of(freeze)}, in the shade that you left behind.
      """
    :too_dark => """
      TIME IS UP. In {year} the rings catch {captured} of the sun's light, but that's no win,
      since home would freeze in their shade.
      """
    :short_of_goal => """
      TIME IS UP. In {year} the rings catch {captured} of the sun's light, short of the goal.
      Home is still alive, and somebody else will finish the shell.
      """
  }
}
