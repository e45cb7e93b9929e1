import ./fixtures { nearly_a_shell, ring_at }
import ./game { last_decade, staged }
import ./jobs { Plan }
import ./reports
import ./solar { Orbit, Ring, Tilt }

test "a game that isn't won says so for the right reason, while it runs and when time is up" {
  ring = Ring { orbit: each(Orbit.au_0_2, :au_0_5), tilt: each(Tilt.all) }
  inner = Plan { ring, percent: each(0, 20, 28, 29, 70, 75, 100) }
  matter = nearly_a_shell(inner)
  (running, over) = (staged(matter, last_decade - 1), staged(matter, last_decade))
  ending = over.ending() else panic("it's the last decade")
  is_short = 8600 + 14 * inner.percent < 9000
  is_too_dark = not is_short and ending != :won
  is_doomed = over.aftermath().freeze() is not none

  expect epilogue(ending, over).contains("Home freezes in") == is_doomed
  expect epilogue(ending, over).contains("short of the goal") == (is_short and not is_doomed)
  expect epilogue(ending, over).contains("home would freeze") == (is_too_dark and not is_doomed)
  expect reports.status(running).contains("home would freeze") == is_too_dark
}

test "the ending says why it's no win, when the shade is too dark" {
  matter = nearly_a_shell(Plan { ring: ring_at(:au_0_2, :flat), percent: 29 })
  expect epilogue(:too_dark, staged(matter, 50)) == """
    TIME IS UP. In 2600 the rings catch 90% of the sun's light, but that's no win,
    since home would freeze in their shade.
    """
}
