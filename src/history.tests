import ./commands
import ./jobs { Plan }
import ./solar { Body }
import ./works { Split }

fn check_round_trip(order: Order) { expect commands.parse(order_line(order)) == :order(order) }

test "every order that can be typed is written as a line that gives the same order" {
  check_round_trip(:stop_all)
  for mining in 0..=100 {
    for copying in 0..=100 - mining { check_round_trip(:split(Split { mining, copying })) }
  }

  for ring in solar.rings {
    check_round_trip(:stop(ring))
    check_round_trip(:scrap_ring(ring))
    for percent in 1..=100 { check_round_trip(:build(Plan { ring, percent })) }
  }

  for from in Body.all {
    for percent in 1..=100 {
      check_round_trip(:scrap_factories(from, percent))
      for to in Body.all { check_round_trip(:send(from, to, percent)) }
    }
  }
}
