import ./fixtures { polar }

test "no two places share an account" (first: Place, second: Place) {
  expect (first.index() == second.index()) == (first == second)
}

test "a shipment is in neither place until it's due" {
  var matter = Matter.new()
  matter.move(:rock(:mars), :ore(:mars), 10)
  matter.ship(Shipment { from: :ore(:mars), to: :collectors(polar), mass: 7, due: 2 })
  matter.deliver(1)
  expect matter.at(:rock(:mars)) == Body.mars.rock - 10
  expect matter.at(:ore(:mars)) == 3
  expect matter.at(:collectors(polar)) == 0

  matter.deliver(2)
  expect matter.collectors()[polar.index()] == 7
  expect matter.shipments.is_empty()
}

test may_move {
  :rock(:mars), :ore(:mars)             => true
  :rock(:mars), :ore(:venus)            => false
  :ore(:mars), :factories(:mars)        => true
  :ore(:mars), :factories(:venus)       => false
  :factories(:mars), :ore(:mars)        => true
  :factories(:mars), :ore(:venus)       => false
  :factories(:mars), :factories(:venus) => false
  :ore(:mars), :collectors(polar)       => false
  :collectors(polar), :ore(:mars)       => false
  :collectors(polar), :dust             => true
}

test may_ship {
  :ore(:mars), :collectors(polar)       => true
  :collectors(polar), :ore(:mars)       => true
  :factories(:mars), :factories(:venus) => true
  :ore(:mars), :ore(:venus)             => false
  :ore(:mars), :factories(:venus)       => false
  :rock(:mars), :ore(:venus)            => false
}
