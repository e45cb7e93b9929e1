test "no two places share an account" (first: Place, second: Place) {
  expect (first.index() == second.index()) == (first == second)
}

test "a shipment is in neither place until it's due" {
  ring = Ring { orbit: :au_0_3, tilt: :by_90 }
  var matter = Matter.new()
  matter.move(:rock(:mars), :ore(:mars), 10)
  matter.ship(Shipment { from: :ore(:mars), to: :collectors(ring), mass: 7, due: 2 })
  matter.deliver(1)
  expect matter.at(:rock(:mars)) == Body.mars.rock - 10
  expect matter.at(:ore(:mars)) == 3
  expect matter.at(:collectors(ring)) == 0

  matter.deliver(2)
  expect matter.collectors()[ring.index()] == 7
  expect matter.shipments.is_empty()
}
