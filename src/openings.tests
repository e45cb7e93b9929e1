// The games that the end-to-end tests start from, as the lines that are typed.
import server/scenarios
import ./main { reply_to, with_tool }

const quick_file: [u8] = embed "../test/games/quick.txt"
const kind_file: [u8] = embed "../test/games/kind.txt"

// The two recorded wins, in 2420 and in 2570.
pub const quick_win: Text = quick_file.utf8_lossy()
pub const kind_win: Text = kind_file.utf8_lossy()

// The quick win in 2220, with one ring begun and all of Mercury's factories sent on to Venus.
pub const leaving_mercury: List<Str> = [
  "split 26 32 42",
  "build 0.3 90",
  "next 10",
  "send mercury venus 30",
  "next 2",
  "send mercury venus",
]

// The quick win in 2250, with three inner rings planned and factories bound for the giants.
pub const leaving_venus: List<Str> = leaving_mercury
  + ["build 0.3 60", "build 0.3 120", "next 3", "send venus jupiter 30", "send venus saturn 30"]

// The quick win in 2280. Its three inner rings leave home almost no daylight to spare.
const inner_rings_full: List<Str> = leaving_venus + ["next 2", "split 26 9 65", "next 2"]

// That game in 2350, with a warning waiting on a ring whose shade is more than home can spare.
pub const one_ring_too_many: List<Str> =
  inner_rings_full + ["until 2340", "build 0.5 0 5", "yes", "next 9"]

// The quick win in 2280, once it has planned the three outer rings that finish the shell.
pub const outer_rings_planned: List<Str> =
  inner_rings_full + ["build 1.2 30", "build 1.2 150", "build 1.2 0"]

// The quick win in 2400, two decades before it's won.
pub const nearly_won: List<Str> = outer_rings_planned + ["next 3", "next 3", "next 3", "next 3"]

// That game in 2420, when it would have been won, but with a deadly ring on its way.
pub const win_put_off: List<Str> =
  nearly_won + ["build 0.5 0", "yes", "next", "yes", "stop 0.5 0", "next", "yes"]

// The kind win in 2220, with factories bound for the giants and all but the flat outer ring
// planned.
pub const five_outer_rings: List<Str> = [
  "split 28 31 41",
  "build 0.3 90 25",
  "next 10",
  "send mercury venus 20",
  "send mercury jupiter 20",
  "send mercury saturn 20",
  "next 2",
  "build 1.2 90",
  "build 1.2 30",
  "build 1.2 150",
  "build 1.2 60",
  "build 1.2 120",
]

pub const six_outer_rings: List<Str> = five_outer_rings + ["build 1.2 0"]

// The kind win in 2220, with nothing left to do but wait.
pub const last_kind_orders: List<Str> = six_outer_rings + ["split 28 15 57"]

// A small swarm in 2220, with its factories on Venus and nearly all of its energy for launching.
pub const ready_to_launch: List<Str> = [
  "build 0.3 90 10", "next 10", "send mercury venus", "next 2", "split 5 5 90",
]

// That game in 2580, when its factories can fill a close ring in one decade.
pub const two_decades_left: List<Str> = ready_to_launch + ["next 36"]

// A new game, with a ring planned that will freeze home in 2270.
pub const freeze_accepted: List<Str> = ["build 0.3 0", "yes"]

// That game in 2260, with every warning overruled.
pub const about_to_freeze: List<Str> =
  freeze_accepted + ["next 50", "next 50", "yes", "next", "yes"]

pub const frozen_in_2270: List<Str> = about_to_freeze + ["next", "yes"]

test "the openings that are taken from the recorded wins still match them" {
  expect quick_win.starts_with(nearly_won.join("\n"))
  expect kind_win.starts_with(last_kind_orders.join("\n"))
}

test "each opening reaches the year that it's said to" with scenarios {
  with_tool(() => {
    (opening, year) = each(
      (leaving_mercury, 2220),
      (leaving_venus, 2250),
      (inner_rings_full, 2280),
      (one_ring_too_many, 2350),
      (nearly_won, 2400),
      (win_put_off, 2420),
      (last_kind_orders, 2220),
      (ready_to_launch, 2220),
      (two_decades_left, 2580),
      (about_to_freeze, 2260),
      (frozen_in_2270, 2270),
    )

    expect reply_to(opening, "status").starts_with("=== {year}, ")
  })
}
