// Keeps the books on every ton in the solar system. Other modules can only move matter from one
// place to another, along the routes that `may_move` and `may_ship` list.
import ./solar { Body, Mass, Ring, all_matter, ring_count }

pub type Place =
  | rock(Body)  // not mined yet
  | ore(Body)   // mined or salvaged, and ready to use
  | factories(Body)
  | collectors(Ring)
  | dust  // worn away for good

const place_count = 46

fn Place.index(self) -> Int {
  claim 0 <= result < place_count

  match self {
    :rock(body) => Int(body)
    :ore(body) => 5 + Int(body)
    :factories(body) => 10 + Int(body)
    :collectors(ring) => 15 + ring.index()
    :dust => 45
  }
}

// What can happen on the spot, and so at once.
pub fn may_move(from: Place, to: Place) -> Bool {
  match (from, to) {
    (:rock(here), :ore(there)) => here == there
    (:ore(here), :factories(there)) => here == there
    (:factories(here), :ore(there)) => here == there
    (:collectors(_), :dust) => true
    else => false
  }
}

// What can cross space, which takes time.
pub fn may_ship(from: Place, to: Place) -> Bool {
  match (from, to) {
    (:ore(_), :collectors(_)) | (:collectors(_), :ore(_)) => true
    (:factories(here), :factories(there)) => here != there
    else => false
  }
}

spec fn planet_of(place: Place) -> Body? {
  match place {
    :rock(body) | :ore(body) | :factories(body) => body
    :collectors(_) | :dust => none
  }
}

// What no route may ever do, whichever ones are added.
pub proof fn routes_are_honest(from: Place, to: Place) {
  require may_move(from, to) or may_ship(from, to)

  // Nothing turns back into rock, and dust is lost for good.
  claim to is not :rock(_) and from is not :dust

  // Rock only becomes ore, and things are built only from ore.
  claim if from is :rock(_) { to is :ore(_) }
  claim if to is :collectors(_) { from is :ore(_) }
  claim if to is :factories(_) { from is :ore(_) | :factories(_) }

  // Nothing reaches or leaves a planet at once, and only factories go from one planet to another.
  claim if may_move(from, to) { planet_of(from) == planet_of(to) }
  claim if planet_of(from) is some(here) and planet_of(to) is some(there) and here != there {
    from is :factories(_) and to is :factories(_)
  }
}

// It arrives as the decade numbered `due` begins.
pub data Shipment { from: Place, to: Place, mass: Mass, due: Int }

pub type Matter { held: [Mass; place_count], pub readonly shipments: List<Shipment> }
  // No ton appears from nowhere, and none goes missing.
  claim @held.sum() + @shipments.sum(shipment => shipment.mass) == all_matter
  claim every shipment in @shipments { may_ship(shipment.from, shipment.to) }

  // A planet never grows back.
  claim every method {
    every body: Body { @at(:rock(body)) <= (old self).at(:rock(body)) }
  }

// The planets, before anything is mined.
pub fn Matter.new() -> Matter {
  claim every body: Body { result.at(:rock(body)) == body.rock }

  var held: [Mass; place_count] = [0; place_count]
  for body in Body.all { held[Place.rock(body).index()] = body.rock }
  Matter { held, shipments: [] }
}

pub fn Matter.at(self, place: Place) -> Mass { @held[place.index()] }

// All the factories, counting those in transit.
pub spec fn Matter.factory_mass(self) -> Int {
  Body.all.sum(body => @at(:factories(body))) + factories_among(@shipments)
}

spec fn factories_among(shipments: [Shipment]) -> Int {
  shipments.sum(shipment => if shipment.to is :factories(_) { shipment.mass } else { 0 })
}

// The mass in each ring, by the ring's index.
pub fn Matter.collectors(self) -> [Mass; ring_count] {
  claim every ring: Ring { result[ring.index()] == @at(:collectors(ring)) }

  var masses: [Mass; ring_count] = [0; ring_count]
  for ring in solar.rings { masses[ring.index()] = @at(:collectors(ring)) }
  masses
}

// This mass has gone from one place to the other since `before`, and nothing else has changed.
pub spec fn Matter.has_moved(self, before: Matter, from: Place, to: Place, mass: Int) -> Bool {
  @shipments == before.shipments and every place: Place {
    @at(place) - before.at(place)
      == if place == to { mass } else if place == from { -mass } else { 0 }
  }
}

pub fn Matter.move(edit self, from: Place, to: Place, mass: Mass) {
  proved require may_move(from, to)
  proved require mass <= @at(from)
  claim @has_moved(old self, from, to, mass)

  @held[from.index()] -= mass
  @held[to.index()] += mass
}

// This shipment has left since `before`, and nothing else has changed.
pub spec fn Matter.has_shipped(self, before: Matter, shipment: Shipment) -> Bool {
  @shipments == before.shipments + [shipment] and every place: Place {
    before.at(place) - @at(place) == if place == shipment.from { shipment.mass } else { 0 }
  }
}

pub fn Matter.ship(edit self, shipment: Shipment) {
  proved require may_ship(shipment.from, shipment.to)
  proved require shipment.mass <= @at(shipment.from)
  claim if shipment.mass == 0 { self == old self } else { @has_shipped(old self, shipment) }

  if shipment.mass == 0 { return }
  @held[shipment.from.index()] -= shipment.mass
  @shipments.push(shipment)
}

spec fn arriving(shipments: [Shipment], index: Int, decade: Int) -> Int {
  shipments.sum(each => if each.due <= decade and each.to.index() == index { each.mass } else { 0 })
}

// Unloads the shipments that are due by this decade.
pub fn Matter.deliver(edit self, decade: Int) {
  claim @shipments == (old @shipments).filter(shipment => shipment.due > decade)
  claim every body: Body { @at(:rock(body)) == (old self).at(:rock(body)) }
  claim @factory_mass() == (old self).factory_mass()

  // Each place gains just what was shipped to it.
  claim every index in 0..place_count {
    @held[index] == (old @held)[index] + arriving(old @shipments, index, decade)
  }

  var still_flying = List<Shipment>()
  for done, shipment in @shipments {
    invariant @held.sum()
        + still_flying.sum(each => each.mass)
        + @shipments[done..].sum(each => each.mass)
      == all_matter
    invariant every index in 0..place_count {
      @held[index] == (old @held)[index] + arriving(@shipments[..done], index, decade)
    }

    invariant Body.all.sum(body => @held[Place.factories(body).index()])
        + factories_among(still_flying)
      == Body.all.sum(body => (old @held)[Place.factories(body).index()])
        + factories_among(@shipments[..done])

    if shipment.due > decade {
      still_flying.push(shipment)
    } else {
      @held[shipment.to.index()] += shipment.mass
    }
  }

  @shipments = still_flying
}
