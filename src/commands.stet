// Reads a line that the player typed.
import ./game { Decade, Order, first_year }
import ./jobs { Plan }
import ./solar { Body, Orbit, Percent, Ring, Tilt }
import ./works { Split }

pub type Report = status | light | home | transit | energy | mass | history | atlas | help

pub type Count = Int where it >= 1

pub type Command =
  | order(Order)
  | next(decades: Count)
  | until(Decade)
  | show(Report)
  | ahead(decades: Count)
  | undo
  | back(Decade)
  | yes
  | no
  | quit

pub table Mistake | message: Str {
  unknown_command | "That isn't a command. Type `help` to see them."
  split_usage     | "Give three shares that add up to 100, as in `split 30 30 40`."
  build_usage     | "Give an orbit, a tilt and maybe how full, as in `build 0.3 90 50`."
  stop_usage      | "Name a ring, as in `stop 0.3 90`, or type `stop all`."
  scrap_usage     | "Name a ring, as in `scrap 0.3 90`, or factories, as in `scrap mars 50`."
  send_usage      | "Give two planets and maybe a share, as in `send mercury venus 50`."
  next_usage      | "Give a whole number of decades from 1 up, as in `next 3`."
  until_usage     | "Give a year that's still to come, as in `until 2600`."
  ahead_usage     | "Give a whole number of decades from 1 up, as in `ahead 3`."
  back_usage      | "Give a year that you've reached, as in `back 2100`."
  bad_orbit       | "The orbits are 0.2, 0.3, 0.5, 0.8 and 1.2 AU."
  bad_tilt        | "The tilts are 0, 30, 60, 90, 120 and 150 degrees."
  bad_planet      | "The planets to mine are Mercury, Venus, Mars, Jupiter and Saturn."
  bad_percent     | "Give a whole percentage from 1 to 100."
  home_planet     | "Earth is home. Nobody is going to take it apart."
}

// A line that's blank, or a comment, gets no reply.
pub fn is_ignored(line: Str) -> Bool { line.cut('#').0.is_blank() }

pub fn parse(line: Str) -> Command {
  // The reports write a ring as "0.3 AU, 90°", so it can be typed that way too.
  plain = line.lower_ascii().replace(",", " ")
  words = plain.words().filter(word => word != "au")
  match words {
    ["split", ..] => :order(:split(parse_split(words[1..]) else fail Mistake.split_usage))
    ["build", orbit, tilt] => :order(:build(Plan { ring: parse_ring(orbit, tilt), percent: 100 }))
    ["build", orbit, tilt, percent] => {
      :order(:build(Plan { ring: parse_ring(orbit, tilt), percent: parse_part(percent) }))
    }
    ["build", ..] => fail Mistake.build_usage
    ["stop", "all"] => :order(:stop_all)
    ["stop", orbit, tilt] => :order(:stop(parse_ring(orbit, tilt)))
    ["stop", ..] => fail Mistake.stop_usage
    ["scrap", orbit, tilt] if orbit.to_float() is not none => {
      :order(:scrap_ring(parse_ring(orbit, tilt)))
    }
    ["scrap", body, percent] => :order(:scrap_factories(parse_body(body), parse_part(percent)))
    ["scrap", ..] => fail Mistake.scrap_usage
    ["send", from, to] => :order(:send(parse_body(from), parse_body(to), 100))
    ["send", from, to, percent] => {
      :order(:send(parse_body(from), parse_body(to), parse_part(percent)))
    }
    ["send", ..] => fail Mistake.send_usage
    ["next"] => :next(1)
    ["next", count] if count.to_int() is some(decades) and decades >= 1 => :next(decades)
    ["next", ..] => fail Mistake.next_usage
    ["until", year] => :until(parse_year(year) else fail Mistake.until_usage)
    ["until", ..] => fail Mistake.until_usage
    ["ahead"] => :ahead(10)
    ["ahead", count] if count.to_int() is some(decades) and decades >= 1 => :ahead(decades)
    ["ahead", ..] => fail Mistake.ahead_usage
    ["undo"] => :undo
    ["back", year] => :back(parse_year(year) else fail Mistake.back_usage)
    ["back", ..] => fail Mistake.back_usage
    ["yes" | "y"] => :yes
    ["no" | "n"] => :no
    ["quit" | "exit"] => :quit
    [word] => :show(Report.from_name(word) else fail Mistake.unknown_command)
    else => fail Mistake.unknown_command
  }
}

// The decade that begins in this year.
fn parse_year(word: Str) -> Decade? {
  year = try word.to_int()
  if year < first_year or year % 10 != 0 { return none }
  Decade.of((year - first_year) / 10)
}

fn parse_percent(word: Str) -> Percent? { Percent.of(try word.trim_suffix("%").to_int()) }

// A percentage that isn't 0.
fn parse_part(word: Str) -> Percent {
  if parse_percent(word) is some(percent) and percent > 0 { return percent }
  fail Mistake.bad_percent
}

fn parse_split(words: [Str]) -> Split? {
  [first, second, third] = words else return none
  (mining, copying) = (try parse_percent(first), try parse_percent(second))
  if mining + copying + (try parse_percent(third)) != 100 { return none }
  Split { mining, copying }
}

fn parse_ring(orbit_word: Str, tilt_word: Str) -> Ring {
  radius = orbit_word.to_float()
  degrees = tilt_word.trim_suffix("°").to_int()
  Ring {
    orbit: Orbit.all.first_where(orbit => orbit.label.to_float() == radius)
      else fail Mistake.bad_orbit,
    tilt: Tilt.all.first_where(tilt => tilt.degrees == degrees) else fail Mistake.bad_tilt,
  }
}

fn parse_body(word: Str) -> Body {
  if word is "earth" | "home" { fail Mistake.home_planet }
  Body.from_name(word) else fail Mistake.bad_planet
}
