import ./fixtures {
  balanced, build, flat, nearly_a_shell, play, play_to_the_end, played, polar, ring_at,
}
import ./game { staged }
import ./jobs { Plan }
import ./story
import ./works { Split }

// Half of a polar ring at 0.3 AU, and a tenth of another behind it, both held steady.
fn settled_game() -> Game {
  played(
    [
      build(polar, 50),
      build(ring_at(:au_0_8, :by_90), 10),
      :send(:mercury, :venus, 50),
      :split(Split { mining: 35, copying: 15 }),
    ],
    28,
  )
}

test "the light report accounts for the sun's whole output" {
  expect light_path(settled_game()) == """
    How full each ring is, going outward from the sun:

    Tilt      0°   30°   60°   90°  120°  150°  Caught
    0.2 AU     .     .     .     .     .     .      0%
    0.3 AU     .     .     .   50%     .     .     11%
       o  Mercury: 90.9% daylight
    0.5 AU     .     .     .     .     .     .      0%
       o  Venus: 90.9% daylight
    0.8 AU     .     .     .   10%     .     .    1.1%
       o  HOME: 90% daylight
    1.2 AU     .     .     .     .     .     .      0%
       o  Mars, Jupiter, Saturn: 90% daylight

    Ring         Catches  Of the sun  Lost to shade
    0.3 AU, 90°  42.1 YW         11%             0%
    0.8 AU, 90°  4.21 YW        1.1%            50%

    Captured           46,318,800,000,000,000 GW  12.1%
    Escaping          336,481,200,000,000,000 GW  87.9%
    The sun's output  382,800,000,000,000,000 GW   100%
    """
}

test "the home report says which rings take its light" {
  expect home(settled_game()) == """
    Home is 7.5 °C and harsh, in 90% of its daylight.
    Northern harvests fail, and ports ice over.
    In this light it settles at 7.5 °C, going half way there each decade.
    It freezes below 0 °C, and needs about 81% of its daylight to stay above that.

    Shaded by    Daylight taken
    0.3 AU, 90°           9.09%
    0.8 AU, 90°          0.909%

    On your present orders, the game ends with home unfrozen.
    """
}

test "the transit report lists shipments as they'll arrive" {
  var game = Game.new()
  expect transit(game) == "Nothing is in transit."

  play(edit game, [:send(:mercury, :saturn, 50), build(polar, 50)], 1)
  expect transit(game) == """
    Cargo                                     Mass  Arrives
    Collectors from Mercury to 0.3 AU, 90°   40 Tt     2120
    Factories from Mercury to Saturn        500 Gt     2150
    """
}

test "the energy report shows a share that went unspent" {
  var game = Game.new()
  expect energy(game) == "No decade has passed yet."

  play(edit game, decades: 1)
  expect energy(game) == """
    In the 2100s you had 1 EW. Factories could take 100%, and spent 59.9%.
    Collectors that wore out: 0. Half of their mass is salvaged.

    Job                  Share  Spent     Made
    Mercury, given 1 EW
      mining               35%    35%   116 Tt
      copying              25%    25%  2.08 Tt
      launching            40%     0%        0
    """
}

test "the energy report's total counts all three jobs" {
  var game = played([build(polar, 50)], 1)
  expect energy(game).contains("Factories could take 100%, and spent 99.9%.")
}

test "a new game's reports leave out their empty tables" {
  game = Game.new()
  expect not status(game).contains("Catches") and not light_path(game).contains("Catches")
  expect not home(game).contains("Shaded by")
}

test "a ring that was stopped is listed while its first collectors are on their way" {
  var game = played([build(polar, 50)], 1)
  game.obey(:stop_all)
  expect status(game).contains("0.3 AU, 90°  stopped    0%        0     80 Tt")
}

test "the mass report's two totals agree" {
  totals = mass_ledger(settled_game())
    .lines()
    .filter(line => line.starts_with("Total"))
    .map(line => copy line[20..])
  expect totals.size == 2 and totals[0] == totals[1]
}

// One ring stopped, another begun, and salvage, collectors and factories all in transit.
fn unsettled_game() -> Game {
  var game = played([:split(balanced), build(polar), build(ring_at(:au_0_5, :by_60), 10)], 4)
  play(edit game, [:stop(polar), :send(:mercury, :saturn, 25)], 1)
  game
}

test "the status report shows what's on its way, and a ring that was stopped" {
  expect status(unsettled_game()) == """
    === 2150, with 45 decades left ===
    Sun     [....................] 0.0000975% caught, of a goal of 90%
    Energy  374 EW: 26% to mining, 32% to copying and 42% to launching
    Home    14.9 °C and mild, in 99.9% of its daylight

    Planet   Rock left      Ore  Factories  Arriving  Daylight
    Mercury      99.9%  15.1 Tt     234 Tt         0     99.9%
    Saturn        100%        0          0   21.2 Tt     99.9%

    Ring            Plan       Full  Catches  Arriving
    0.5 AU, 60°      10%         0%        0   5.37 Pt
    0.3 AU, 90°  stopped  0.000443%   373 EW         0

    Hint: 35.8% of your energy went unused for want of factories. Copy more.
    """
}

test "the status report gives each planet its own daylight" {
  var game = settled_game()
  game.obey(:send(:venus, :mars, 10))
  rows = status(game).lines().map(line => copy line)
  (planet, daylight) = each(("Venus", " 90.9%"), ("Mars", " 90%"))
  expect rows.any(row => row.starts_with(planet) and row.ends_with(daylight))
}

test "the mass report puts each ton in its own row" {
  expect mass_ledger(unsettled_game()) == """
    Mined from Mercury   8,270,424,104 Mt  8.27 Pt
    Total mined          8,270,424,104 Mt  8.27 Pt

    Ore                     15,120,000 Mt  15.1 Tt
    Factories              234,156,818 Mt   234 Tt
    Collectors           2,473,030,056 Mt  2.47 Pt
    In transit           5,459,301,300 Mt  5.45 Pt
    Worn to dust            88,815,930 Mt  88.8 Tt
    Total accounted for  8,270,424,104 Mt  8.27 Pt
    """
}

test "the atlas gives the costs that the game charges" {
  expect atlas().contains("""
    Planet     AU     Rock  Mining  Launch to  0.2  0.3  0.5  0.8  1.2
    Mercury  0.39   330 Et       3               9    5    4    7    9
    Venus    0.72  4.87 Zt       6              17   13    9    7    9
    Mars     1.52   642 Et       3              17   13    9    6    4
    Jupiter  5.20    60 Zt      12              41   37   33   30   28
    Saturn   9.50    50 Zt       9              33   29   25   22   20
    Costs are the GW that handle 1 Mt in a decade. Copying costs 120, and 1 Mt of
    factories can use 1000 GW in full daylight.
    """)
}

test "the atlas shows that close orbits yield more and wear faster" {
  expect atlas().starts_with("""
    Orbit   GW per Mt  Wear per decade  A full ring
    0.2 AU        339              60%       248 Et
    0.3 AU        150              20%       558 Et
    0.5 AU         54               5%      1.55 Zt
    0.8 AU         21               2%      3.96 Zt
    1.2 AU          9               1%      8.92 Zt
    """)
}

test "the home report forecasts just what happens to home, however late a ring is begun" {
  var game = Game.new()
  play(edit game, decades: each(0..last_decade))
  game.obey(build(flat, each(15, 100)))
  report = home(game)
  play_to_the_end(edit game)

  if game.is_frozen() {
    expect report.ends_with("home freezes in {2100 + 10 * game.decade}.")
  } else if game.ending() is some(:doomed(decade)) {
    expect report.ends_with("home freezes in {2100 + 10 * decade}.")
  } else {
    expect report.ends_with("the game ends with home unfrozen.")
  }
}

test "ahead gives a reason for no win just when the ending will" {
  ring = Ring { orbit: each(Orbit.au_0_2, :au_0_5), tilt: each(Tilt.flat, :by_90) }
  mass = Plan { ring, percent: each(30..=40) }.target()

  // The inner ring lands as time is up, so home hasn't felt its shade yet.
  var matter = nearly_a_shell(Plan { ring, percent: 0 })
  matter.move(:rock(:saturn), :ore(:saturn), mass)
  matter.ship(Shipment { from: :ore(:saturn), to: :collectors(ring), mass, due: last_decade })

  var game = staged(matter, last_decade - 1)
  report = ahead(game, 1)
  _ = game.advance()
  epilogue = story.epilogue(game.ending() else panic("it's the last decade"), game)
  expect report.ends_with("\nThat's no win, since home would freeze if that light lasted.")
    == epilogue.contains("that's no win")
}
