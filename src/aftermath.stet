// What becomes of home when nothing more is launched or scrapped. Collectors in transit land,
// panels wear and home's temperature follows, all as in play.
import ./climate { Temperature }
import ./light { Sunlight }
import ./matter { Matter }
import ./solar
import ./transport

// By then everything has landed, and home has been as cold as it will get.
const decades = 20

pub data Aftermath { matter: Matter, temperature: Temperature, decade: Int }

// Home is frozen as this decade begins, after one under this sunlight.
pub data Freeze { decade: Int, sunlight: Sunlight }

// Lets a decade pass, and returns the sunlight that it ran under.
fn Aftermath.advance(edit self) -> Sunlight {
  claim @decade == old @decade + 1
  claim @temperature == climate.after_decade(
    old @temperature,
    light.daylight_at((old @matter).collectors(), solar.home_distance),
  )

  sunlight = Sunlight.through(@matter.collectors())
  _ = transport.wear_rings(edit @matter, @decade)
  @temperature = climate.after_decade(@temperature, sunlight.at_home())
  @decade += 1
  @matter.deliver(@decade)
  sunlight
}

// Only claims use this.
fn Aftermath.decade_later(take self) -> Aftermath {
  _ = @advance()
  self
}

spec fn Aftermath.after(self, passed: Int) -> Aftermath {
  if passed <= 0 { self } else { @after(passed - 1).decade_later() }
}

spec fn Aftermath.is_unfrozen_for(self, passed: Int) -> Bool {
  every each in 1..passed + 1 { @after(each).temperature >= 0 }
}

pub fn Aftermath.freeze(self) -> Freeze? {
  // It's the first decade in which home is below 0 °C, and it's none only if all twenty are warm.
  claim match result {
    some(freeze) => freeze.decade > @decade
      and @after(freeze.decade - @decade).temperature < 0
      and @is_unfrozen_for(freeze.decade - @decade - 1)
    none => @is_unfrozen_for(20)
  }

  var future = copy self
  for passed in 0..decades {
    invariant identical(future, @after(passed)) and future.decade == @decade + passed
    invariant @is_unfrozen_for(passed)

    sunlight = future.advance()
    if climate.is_frozen(future.temperature) { return Freeze { decade: future.decade, sunlight } }
  }

  none
}
