import ./jobs { Plan }
import ./works

fn Game.wait(edit self, decades: Int) {
  for _ in 0..decades { _ = @advance() }
}

// Half of a polar ring at 0.3 AU, and a tenth of another behind it, both held steady.
fn settled_game() -> Game {
  var game = Game.new()
  game.obey(:build(Plan { ring: Ring { orbit: :au_0_3, tilt: :by_90 }, percent: 50 }))
  game.obey(:build(Plan { ring: Ring { orbit: :au_0_8, tilt: :by_90 }, percent: 10 }))
  game.obey(:send(:mercury, :venus, 50))
  game.obey(:split(works.Split { mining: 35, copying: 15 }))
  game.wait(28)
  game
}

test "the light report accounts for the sun's whole output" {
  expect light_path(settled_game()) == """
    How full each ring is, going outward from the sun:

    Tilt      0°   30°   60°   90°  120°  150°  Caught
    0.2 AU     .     .     .     .     .     .      0%
    0.3 AU     .     .     .   50%     .     .     11%
       o  Mercury: 90.9% daylight
    0.5 AU     .     .     .     .     .     .      0%
       o  Venus: 90.9% daylight
    0.8 AU     .     .     .   10%     .     .    1.1%
       o  HOME: 90% daylight
    1.2 AU     .     .     .     .     .     .      0%
       o  Mars, Jupiter, Saturn: 90% daylight

    Ring         Catches  Of the sun  Lost to shade
    0.3 AU, 90°  42.1 YW         11%             0%
    0.8 AU, 90°  4.21 YW        1.1%            50%

    Captured           46,318,800,000,000,000 GW  12.1%
    Escaping          336,481,200,000,000,000 GW  87.9%
    The sun's output  382,800,000,000,000,000 GW   100%
    """
}

test "the home report says which rings take its light" {
  expect home(settled_game()) == """
    Home is 7.5 °C and harsh, in 90% of its daylight.
    Northern harvests fail, and ports ice over.
    In this light it settles at 7.5 °C, going half way there each decade.
    It freezes below 0 °C, and needs about 81% of its daylight to stay above that.

    Shaded by    Daylight taken
    0.3 AU, 90°           9.09%
    0.8 AU, 90°          0.909%

    On your present orders, home never freezes.
    """
}

test "the transit report lists shipments as they'll arrive" {
  var game = Game.new()
  expect transit(game) == "Nothing is in transit."

  game.obey(:send(:mercury, :saturn, 50))
  game.obey(:build(Plan { ring: Ring { orbit: :au_0_3, tilt: :by_90 }, percent: 50 }))
  game.wait(1)
  expect transit(game) == """
    Cargo                                     Mass  Arrives
    Collectors from Mercury to 0.3 AU, 90°   40 Tt     2120
    Factories from Mercury to Saturn        500 Gt     2150
    """
}

test "the energy report shows a share that went unspent" {
  var game = Game.new()
  expect energy(game) == "No decade has passed yet."

  game.wait(1)
  expect energy(game) == """
    In the 2100s you had 1 EW. Factories could take 100%, and spent 59.9%.
    Collectors that wore out: 0. Half of their mass is salvaged.

    Job                  Share  Spent     Made
    Mercury, given 1 EW
      mining               35%    35%   116 Tt
      copying              25%    25%  2.08 Tt
      launching            40%     0%        0
    """
}

test "the mass report's two totals agree" {
  totals = mass_ledger(settled_game())
    .lines()
    .filter(line => line.starts_with("Total"))
    .map(line => copy line[20..])
  expect totals.size == 2 and totals[0] == totals[1]
}

test "the atlas shows that close orbits yield more and wear faster" {
  expect atlas().starts_with("""
    Orbit   GW per Mt  Wear per decade  A full ring
    0.2 AU        339              60%       248 Et
    0.3 AU        150              20%       558 Et
    0.5 AU         54               5%      1.55 Zt
    0.8 AU         21               2%      3.96 Zt
    1.2 AU          9               1%      8.92 Zt
    """)
}
