// When a warning is given, what it says, and how it's answered.
import server/scenarios
import ./main { output_of, with_tool }
import ./openings { nearly_won, two_decades_left }

test "an order that would freeze home is warned of, and no drops it" with scenarios {
  with_tool(() => {
    output = output_of(["build 0.3 0", "no", "yes", "next 50"])
    expect output.starts_with("WARNING: Left to run, that order freezes home in ")
    expect output.contains("Dropped. Nothing has changed.\n\nThere's no warning to answer.")
    expect output.contains("TIME IS UP. In 2600 the rings catch 0% ")
  })
}

test "an order that brings a freeze nearer says by how much" with scenarios {
  with_tool(() => {
    expect output_of(["build 0.3 0", "yes", "split 26 32 42"]).ends_with("""
      WARNING: Left to run, that order freezes home in 2250 instead of 2270.
      The worst shade comes from the ring at 0.3 AU, 0°.
      Type `yes` to give the order anyway, or `no` to drop it.


      """)
  })
}

test "an order whose collectors would land after the win, and freeze home, is warned of"
    with scenarios {
  with_tool(() => {
    output = output_of(nearly_won + ["build 0.5 0", "no", "next 5"])
    expect output.contains("""
      WARNING: Left to run, that order freezes home in 2450.
      The worst shade comes from the ring at 0.5 AU, 0°.
      Type `yes` to give the order anyway, or `no` to drop it.

      Dropped. Nothing has changed.
      """)
    expect output.contains("YOU WIN. In 2420 the shell catches 94.8% ")
  })
}

test "an order that would freeze home after 2600 is warned of, and can still be stopped"
    with scenarios {
  with_tool(() => {
    output =
      output_of(two_decades_left + ["build 0.3 0", "yes", "home", "next", "stop 0.3 0", "next 2"])
    expect output.contains("""
      WARNING: Left to run, that order freezes home in 2610.
      The worst shade comes from the ring at 0.3 AU, 0°.
      Type `yes` to give the order anyway, or `no` to drop it.

      Building 0.3 AU, 0° to 100% full, which takes 558 Et. It's number 2 in line.
      DANGER: On your present orders, home freezes in 2610.
      """)
    expect output.contains("""
      0.3 AU, 90°           1.81%

      DANGER: On your present orders, home freezes in 2610.

      WARNING: After this decade, home freezes in 2610 even if you launch no more.
      The worst shade comes from the ring at 0.3 AU, 0°.
      To save home, `stop 0.3 0`. Type `yes` to go on anyway.

      No more launches to 0.3 AU, 0°. What's in transit will still arrive.

      2580s:
      """)
    expect output.ends_with("""
      TIME IS UP. In 2600 the rings catch 2.2% of the sun's light, short of the goal.
      Home is still alive, and somebody else will finish the shell.


      """)
  })
}

test "shade that wears away before home freezes draws no warning" with scenarios {
  with_tool(() => {
    expect output_of(two_decades_left + ["build 0.2 0 25"])
      .contains("WARNING: Left to run, that order freezes home in 2620.")

    output = output_of(two_decades_left + ["build 0.2 0 22", "home", "next 2", "home"])
    expect not output.contains("WARNING") and not output.contains("DANGER")
    expect output.contains("On your present orders, the game ends with home unfrozen.")
    expect output.contains("Home is still alive") and output.contains("it settles at -3.6 °C")
  })
}

test "home gives the year of a freeze that would come after the game has ended" with scenarios {
  with_tool(() => {
    output = output_of(["next 35", "build 0.3 0", "yes", "next 13", "next", "yes", "home"])
    expect output.contains("In this light it settles at -2.1 °C")
    expect not output.contains("never freezes")
    expect output.ends_with("DANGER: On your present orders, home freezes in 2610.\n\n")
  })
}

test "a long wait stops for news and for warnings, and home freezes only after yes" with scenarios {
  with_tool(() => {
    opening: List<Str> = ["build 0.3 0", "status", "yes", "next 50", "next 50"]
    warned = output_of(opening)
    expect warned.contains("More than half of Mercury is gone.\nPaused early")
    expect warned.contains("DANGER: On your present orders")
    expect warned.ends_with("Type `yes` to go on anyway.\n\n")
    expect not warned.contains("YOU LOSE")

    lost = output_of(opening + ["yes", "next", "yes", "next", "yes", "next"])
    expect lost.contains("YOU LOSE")
    expect lost.ends_with(
      "The game is over. You can still read the reports, go `back`, or `quit`.\n\n"
    )
  })
}

test "yes to a long wait plays one decade, and the warning's year comes true" with scenarios {
  with_tool(() => {
    opening: List<Str> = ["build 0.3 0", "yes", "next 50", "next 50"]
    expect output_of(opening).ends_with("""
      WARNING: After this decade, home freezes in 2270 even if you launch no more.
      The worst shade comes from the ring at 0.3 AU, 0°.
      To save home, `stop 0.3 0`. Type `yes` to go on anyway.


      """)

    confirmed = output_of(opening + ["yes"])
    expect confirmed.contains("=== 2250, ") and not confirmed.contains("2250s: ")

    lost = output_of(opening + ["yes", "next", "yes", "next", "yes"])
    expect lost.contains("YOU LOSE. In 2270 ")
  })
}

test "a warning in the middle of a wait comes last, after how things stand" with scenarios {
  with_tool(() => {
    output = output_of(["build 0.3 0", "yes", "split 26 32 42", "yes", "next 50"])
    expect output.contains("launched 62.8 Et.\n\n=== 2220, ")
    expect output.contains("home freezes in 2250.\n\nWARNING: After this decade, ")
    expect output.ends_with("Type `yes` to go on anyway.\n\n")
  })
}

test "a last warning blames the ring that freezes home, not one that's barely begun"
    with scenarios {
  with_tool(() => {
    output = output_of([
      "split 26 32 42",
      "send mercury venus 50",
      "build 0.3 90 10",
      "build 0.5 0 20",
      "yes",
      "build 0.8 0",
      "yes",
      "next 50",
      "next 50",
      "next",
    ])

    expect output.ends_with("""
      WARNING: After this decade, home freezes in 2280 even if you launch no more.
      The worst shade comes from the ring at 0.5 AU, 0°.
      To save home, `stop all`. Type `yes` to go on anyway.


      """)
  })
}

test "a warning waits through reports and typing mistakes" with scenarios {
  with_tool(() => {
    between = each(
      "help",
      "light",
      "fly",
      "build 0.3 45",
      "next 0",
      "yes please",
      "",
      "# no",
      "ahead",
      "ahead 0",
      "history",
      "back",
      "back 2110",
      "until",
      "until 2100",
      "until 2115",
    )
    expect output_of(["build 0.3 0", between, "yes"]).ends_with("""
      Building 0.3 AU, 0° to 100% full, which takes 558 Et. It's number 1 in line.
      DANGER: On your present orders, home freezes in 2270.


      """)
  })
}

test "another order drops a warning, even if it's refused, and so do next, until and back"
    with scenarios {
  with_tool(() => {
    between = each("split 20 30 50", "stop 0.3 90", "next", "until 2110", "back 2100")
    output = output_of(["build 0.3 0", between, "yes"])
    expect output.ends_with("There's no warning to answer.\n\n") and not output.contains("Building")
  })
}
