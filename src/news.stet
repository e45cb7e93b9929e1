// Notices what a decade changed.
import ./climate { climate_at }
import ./depletion
import ./game { Game }
import ./solar { Body, sun_output }

table Milestone | captured: Int          | headline: Str {
  first_light   | 1                      | "First light: your collectors have begun to send power."
  millionth     | sun_output / 1_000_000 | "A millionth of the sun is yours: 2,000 times what falls on Earth."
  thousandth    | sun_output / 1000      | "At dawn and dusk, people can see a glittering thread by the sun."
  tenth         | sun_output / 10        | "A tenth of the sun is yours. The rings can be seen at noon."
  half          | sun_output / 2         | "Half of the sun is yours. Far-off astronomers will wonder what happened."
}

pub fn headlines(before: Game, after: Game) -> List<Text> {
  var lines = List<Text>()
  for milestone in Milestone.all {
    if before.most_captured < milestone.captured <= after.most_captured {
      lines.push(milestone.headline)
    }
  }

  for body in Body.all {
    if planet_headline(before, after, body) is some(line) { lines.push(line) }
    if has_landing(before, after, body) { lines.push("Factories have landed on {body.title}.") }
  }

  climate = climate_at(after.temperature)
  if climate != climate_at(before.temperature) {
    lines.push("Home is now {climate.name}. {climate.description}")
  }

  lines
}

fn has_landing(before: Game, after: Game, body: Body) -> Bool {
  before.matter.shipments.any(each => each.to == :factories(body) and each.due <= after.decade)
}

fn planet_headline(before: Game, after: Game, body: Body) -> Text? {
  match try depletion.between(before, after, body) {
    :half_gone => "More than half of {body.title} is gone."
    :gone => "{body.title} is gone."
  }
}
