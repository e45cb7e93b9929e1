// Winning, running out of time, and what works after the end.
import server/scenarios
import ./main { output_of, with_tool }
import ./openings { kind_win, quick_win, two_decades_left, win_put_off }

test "the game can be won quickly at home's expense, or slowly and kindly" with scenarios {
  with_tool(() => {
    quick = output_of([quick_win])
    expect quick.contains("YOU WIN") and not quick.contains("WARNING")
    expect quick.contains("It took 32 decades, and at its coldest\nhome was 0.9 °C.")

    kind = output_of([kind_win])
    expect kind.contains("YOU WIN") and not kind.contains("WARNING")
    expect kind.contains("It took 47 decades, and at its coldest\nhome was 11.6 °C.")
  })
}

test "a win waits until the collectors that would freeze home are scrapped" with scenarios {
  with_tool(() => {
    expect output_of(win_put_off).ends_with("""
      0.5 AU, 0°    stopped     0%        0    1.7 Zt

      Hint: You catch enough, but collectors in transit would freeze home.
      Hint: Factories on Venus have nothing left to mine. `send` them on.
      Hint: 60.4% of your energy went unused as every plan is met. `build` another.
      DANGER: On your present orders, home freezes in 2450.


      """)

    two_decades: List<Str> = ["next", "yes", "next", "yes"]
    expect output_of(win_put_off + two_decades + ["scrap 0.5 0"] + two_decades + ["scrap 0.5 0"])
      .ends_with("""
        Hint: You catch enough, but it's no win while home would freeze in this light.
        Hint: Factories on Venus have nothing left to mine. `send` them on.
        DANGER: On your present orders, home freezes in 2470.

        The ring at 0.5 AU, 0° is down, and on its way to Jupiter as salvage.

        YOU WIN. In 2460 the shell catches 100% of the sun's light, and seen from the
        nearest stars, the sun goes out. It took 36 decades, and at its coldest
        home was 0.9 °C. A better game is quicker, or kinder.


        """)
  })
}

test "when time is up, a home that's left to freeze isn't said to be alive" with scenarios {
  with_tool(() => {
    expect output_of(two_decades_left + ["build 0.3 0", "yes", "next", "yes", "next", "yes"])
      .ends_with("""
        TIME IS UP. In 2600 the rings catch 23.8% of the sun's light.
        Home freezes in 2610, in the shade that you left behind.


        """)
  })
}

test "rings that catch over 90% aren't said to be short of the goal" with scenarios {
  with_tool(() => {
    // The quick win, begun late and with one more ring in front of home.
    orders = quick_win.replace("build 1.2 0", "build 0.3 30\nyes\nbuild 1.2 0")
    expect output_of(["next 18", orders, "next\nyes\n".repeat(6)]).ends_with("""
      TIME IS UP. In 2600 the rings catch 97.5% of the sun's light.
      Home freezes in 2610, in the shade that you left behind.


      """)
  })
}

test "after the game ends, reports work and orders don't" with scenarios {
  with_tool(() => {
    expect output_of(["next 50", "build 0.3 90", "transit"]).ends_with("""
      The game is over. You can still read the reports, go `back`, or `quit`.

      Nothing is in transit.


      """)
  })
}
