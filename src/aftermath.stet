// What becomes of home when nothing more is launched or scrapped. Collectors in transit land,
// panels wear and home's temperature follows, all as in play.
import ./climate { Temperature }
import ./light { Sunlight }
import ./matter { Matter }
import ./transport

// By then everything has landed, and home has been as cold as it will get.
const decades = 20

pub data Aftermath { matter: Matter, temperature: Temperature, decade: Int }

// Home is frozen as this decade begins, after one under this sunlight.
pub data Freeze { decade: Int, sunlight: Sunlight }

// Lets a decade pass, and returns the sunlight that it ran under.
fn Aftermath.advance(edit self) -> Sunlight {
  sunlight = Sunlight.through(@matter.collectors())
  _ = transport.wear_rings(edit @matter, @decade)
  @temperature = climate.after_decade(@temperature, sunlight.at_home())
  @decade += 1
  @matter.deliver(@decade)
  sunlight
}

pub fn Aftermath.freeze(self) -> Freeze? {
  var future = copy self
  for _ in 0..decades {
    sunlight = future.advance()
    if climate.is_frozen(future.temperature) { return Freeze { decade: future.decade, sunlight } }
  }

  none
}
