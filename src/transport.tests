import ./fixtures { add_collectors, add_factories }

test travel_decades {
  39, 30   => 1
  520, 120 => 3
  72, 950  => 5
}

test "close rings wear faster, and half of what fails comes back as salvage" {
  (close, far) = (Ring { orbit: :au_0_2, tilt: :flat }, Ring { orbit: :au_1_2, tilt: :flat })
  var matter = Matter.new()
  add_factories(edit matter, :venus, 1)
  add_collectors(edit matter, close, 1000)
  add_collectors(edit matter, far, 1000)
  expect wear_rings(edit matter, 0) == 610
  expect matter.at(:collectors(close)) == 400
  expect matter.at(:collectors(far)) == 990
  expect matter.at(:dust) == 305

  matter.deliver(1)
  expect inbound(matter, :ore(:venus)) == 305
  matter.deliver(2)
  expect matter.at(:ore(:venus)) == 305
}

test "of two planets with as many factories, salvage goes to the one nearer the sun" {
  var matter = Matter.new()
  for body in [Body.saturn, :venus] { add_factories(edit matter, body, 10) }
  expect salvage_yard(matter) == :venus
}

test "salvage follows the factories, and avoids a planet that's mined out" {
  var matter = Matter.new()
  add_factories(edit matter, :mercury, 100)
  add_factories(edit matter, :mars, 10)
  expect salvage_yard(matter) == :mercury

  matter.move(:rock(:mercury), :ore(:mercury), matter.at(:rock(:mercury)))
  expect salvage_yard(matter) == :mars

  send_factories(edit matter, :mercury, :jupiter, 50, 0)
  expect salvage_yard(matter) == :jupiter
}
