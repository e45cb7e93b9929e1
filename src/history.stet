// Groups a game's moves into the steps that the player took, and writes them as lines that replay
// them.
import ./game { Order, year_of }
import ./moves { Move, decades_in }
import ./solar { Ring }

// The first of the moves was made in the decade numbered `start`.
pub fn transcript(moves: [Move], start: Int) -> Text {
  var lines: List<Text> = ["# {year_of(start)}"], decade = start
  for step in steps(moves) {
    lines.push(match step[0].action {
      :order(order) => order_line(order)
      :next_decade => wait_line(step, decade)
    })

    if step[0].needed_yes { lines.push("yes") }
    if step[0].action == :next_decade {
      decade += step.size
      lines.push("# {year_of(decade)}")
    }
  }

  lines.join("\n")
}

// How many of the moves came before the last step.
pub fn before_last_step(moves: [Move]) -> Size { moves.find_last_where(begins_step) else 0 }

// How many of the moves came before this decade began, which the game has reached.
pub fn before_decade(moves: [Move], decade: Int) -> Size {
  proved require 0 <= decade <= decades_in(moves)

  // It keeps every earlier decade, and none of the orders given in this one.
  claim result <= moves.size and decades_in(moves[..result]) == decade
  claim result == 0 or moves[result - 1].action == :next_decade

  var kept = 0, passed = 0
  while passed < decade {
    // `passed` counts the decades among the moves that are kept so far.
    invariant 0 <= kept <= moves.size and passed == decades_in(moves[..kept])
    invariant passed < decade
      or (passed == decade and (kept == 0 or moves[kept - 1].action == :next_decade))

    if moves[kept].action == :next_decade { passed += 1 }
    kept += 1
  }

  kept
}

fn begins_step(move: Move) -> Bool { not move.continues_step }

fn steps(moves: [Move]) -> List<[Move]> {
  var found = List<[Move]>(), start = 0
  for end in 1..=moves.size {
    if end < moves.size and not begins_step(moves[end]) { continue }
    found.push(moves[start..end])
    start = end
  }

  found
}

// `next` would stop short at a pause, so only `until` replays a wait that went through one. A pause
// after its last decade doesn't count, since the wait ends there anyway.
fn wait_line(step: [Move], start: Int) -> Text {
  if step[..step.size - 1].any(move => move.calls_for_pause) {
    "until {year_of(start + step.size)}"
  } else {
    "next {step.size}"
  }
}

pub fn order_line(order: Order) -> Text {
  match order {
    :split(split) => "split {split.mining} {split.copying} {split.launching()}"
    :build(plan) => "build {ring_words(plan.ring)} {plan.percent}"
    :stop(ring) => "stop {ring_words(ring)}"
    :stop_all => "stop all"
    :scrap_ring(ring) => "scrap {ring_words(ring)}"
    :scrap_factories(body, percent) => "scrap {body.name} {percent}"
    :send(from, to, percent) => "send {from.name} {to.name} {percent}"
  }
}

fn ring_words(ring: Ring) -> Text { "{ring.orbit.label} {ring.tilt.degrees}" }
