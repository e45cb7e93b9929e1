// What crosses space apart from new collectors: salvage, and factories that move.
import ./matter { Matter, Place, Shipment }
import ./solar { Body, Distance, Mass, Ring, portion }

// A trip takes a decade, and one more for every 2 AU.
pub fn travel_decades(from: Distance, to: Distance) -> Int {
  claim 200 * (result - 1) <= max(from, to) - min(from, to) < 200 * result

  1 + (from - to).abs() / 200
}

// The mass that's on its way to a place.
pub fn inbound(matter: Matter, place: Place) -> Int {
  matter.shipments.filter(shipment => shipment.to == place).sum(shipment => shipment.mass)
}

// Salvage goes to the planet with the most factories, counting those on their way. One that still
// has rock comes first, so that salvage doesn't keep a mined-out planet drawing power.
pub fn salvage_yard(matter: Matter) -> Body {
  Body.all.max_by(body => {
    factories = matter.at(:factories(body)) + inbound(matter, :factories(body))
    (factories > 0 and matter.at(:rock(body)) > 0, factories)
  }) else never
}

// The shipment takes collectors from their ring to a planet's ore, and is neither early nor late.
pub spec fn is_salvage(shipment: Shipment, departs: Int) -> Bool {
  shipment.from is :collectors(ring)
    and shipment.to is :ore(yard)
    and shipment.due == departs + travel_decades(ring.orbit.distance, yard.distance)
}

// Ships collectors from a ring to the salvage yard, leaving as the decade `departs` begins.
pub fn salvage(edit matter: Matter, ring: Ring, mass: Mass, departs: Int) {
  proved require mass <= matter.at(:collectors(ring))

  yard = salvage_yard(matter)
  due = departs + travel_decades(ring.orbit.distance, yard.distance)
  matter.ship(Shipment { from: :collectors(ring), to: :ore(yard), mass, due })
}

// The part of a ring's collectors that still works after a decade.
pub fn surviving(ring: Ring, collectors: Int) -> Int {
  portion(collectors, 100 - ring.orbit.wear, 100)
}

// The most collectors of which no more than `left` still work after a decade.
pub fn most_that_wears_to(ring: Ring, left: Int) -> Int {
  require left >= 0
  claim surviving(ring, result) <= left < surviving(ring, result + 1)

  (100 * left + 99) / (100 - ring.orbit.wear)
}

// Takes a decade's failed panels out of every ring, and returns their mass. Half of it is salvaged,
// and the rest is lost as dust.
pub fn wear_rings(edit matter: Matter, decade: Int) -> Int {
  // Each ring loses its orbit's percentage, rounded up, and the planets are left alone.
  claim every ring: Ring {
    matter.at(:collectors(ring))
      == (old matter).at(:collectors(ring)) * (100 - ring.orbit.wear) / 100
  }

  claim every place: Place {
    if place is :rock(_) | :ore(_) | :factories(_) { matter.at(place) == (old matter).at(place) }
  }

  claim matter.factory_mass() == (old matter).factory_mass()

  // The salvage leaves as the decade ends.
  claim (old matter).shipments.is_prefix_of(matter.shipments)
  claim every shipment in matter.shipments[(old matter).shipments.size..] {
    is_salvage(shipment, decade + 1)
  }

  var total = 0
  for done, ring in solar.rings {
    invariant every each: Ring {
      matter.at(:collectors(each))
        == if each.index() < done {
          (old matter).at(:collectors(each)) * (100 - each.orbit.wear) / 100
        } else {
          (old matter).at(:collectors(each))
        }
    }

    invariant matter.factory_mass() == (old matter).factory_mass()

    collectors = matter.at(:collectors(ring))
    worn = collectors - surviving(ring, collectors)
    if worn == 0 { continue }
    matter.move(:collectors(ring), :dust, worn - worn / 2)
    salvage(edit matter, ring, worn / 2, decade + 1)
    total += worn
  }

  total
}

pub fn send_factories(edit matter: Matter, from: Body, to: Body, mass: Mass, departs: Int) {
  proved require from != to and mass <= matter.at(:factories(from))

  due = departs + travel_decades(from.distance, to.distance)
  matter.ship(Shipment { from: :factories(from), to: :factories(to), mass, due })
}
