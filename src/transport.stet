// What crosses space apart from new collectors: salvage, and factories that move.
import ./matter { Matter, Place, Shipment }
import ./solar { Body, Distance, Mass, Ring, portion }

// A trip takes a decade, and one more for every 2 AU.
pub fn travel_decades(from: Distance, to: Distance) -> Int { 1 + (from - to).abs() / 200 }

// The mass that's on its way to a place.
pub fn inbound(matter: Matter, place: Place) -> Int {
  matter.shipments.filter(shipment => shipment.to == place).sum(shipment => shipment.mass)
}

// Salvage goes to the planet with the most factories, counting those on their way. One that still
// has rock comes first, so that salvage doesn't keep a mined-out planet drawing power.
pub fn salvage_yard(matter: Matter) -> Body {
  Body.all.max_by(body => {
    factories = matter.at(:factories(body)) + inbound(matter, :factories(body))
    (factories > 0 and matter.at(:rock(body)) > 0, factories)
  }) else never
}

// Ships collectors from a ring to the salvage yard, leaving as the decade `departs` begins.
pub fn salvage(edit matter: Matter, ring: Ring, mass: Mass, departs: Int) {
  proved require mass <= matter.at(:collectors(ring))

  yard = salvage_yard(matter)
  due = departs + travel_decades(ring.orbit.distance, yard.distance)
  matter.ship(Shipment { from: :collectors(ring), to: :ore(yard), mass, due })
}

// The part of a ring's collectors that still works after a decade.
pub fn surviving(ring: Ring, collectors: Int) -> Int {
  portion(collectors, 100 - ring.orbit.wear, 100)
}

// Takes a decade's failed panels out of every ring, and returns their mass. Half of it is salvaged,
// and the rest is lost as dust.
pub fn wear_rings(edit matter: Matter, decade: Int) -> Int {
  claim every body: Body {
    matter.at(:factories(body)) == (old matter).at(:factories(body))
  }

  claim every body: Body { matter.at(:rock(body)) == (old matter).at(:rock(body)) }
  claim matter.factory_mass() == (old matter).factory_mass()
  claim (old matter).shipments.is_prefix_of(matter.shipments)
  claim every shipment in matter.shipments[(old matter).shipments.size..] {
    shipment.from is :collectors(_)
  }

  var total = 0
  for ring in solar.rings {
    invariant matter.factory_mass() == (old matter).factory_mass()

    collectors = matter.at(:collectors(ring))
    worn = collectors - surviving(ring, collectors)
    if worn == 0 { continue }
    matter.move(:collectors(ring), :dust, worn - worn / 2)
    salvage(edit matter, ring, worn / 2, decade + 1)
    total += worn
  }

  total
}

pub fn send_factories(edit matter: Matter, from: Body, to: Body, mass: Mass, departs: Int) {
  proved require from != to and mass <= matter.at(:factories(from))

  due = departs + travel_decades(from.distance, to.distance)
  matter.ship(Shipment { from: :factories(from), to: :factories(to), mass, due })
}
