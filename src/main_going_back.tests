// Going back, by `undo` and `back`.
import server/scenarios
import ./main { output_of, reply_to, with_tool }
import ./openings {
  about_to_freeze, freeze_accepted, frozen_in_2270, nearly_won, two_decades_left, win_put_off,
}

test "undo takes back one step at a time, and shows the status as it was" with scenarios {
  with_tool(() => {
    lines: List<Str> = ["build 0.3 90", "next 50", "next 50", "send mercury venus 30"]
    (undone, removed) = each(
      (1, "# 2250\nsend mercury venus 30"),
      (2, "# 2240\nnext 1\n# 2250"),
      (3, "# 2100\nnext 14\n# 2240"),
      (4, "# 2100\nbuild 0.3 90 100"),
    )

    expect reply_to(lines + ["undo\n".repeat(undone - 1)], "undo")
      == "Taken back:\n{removed}\n\n{reply_to(lines[..4 - undone], "status")}"
  })
}

test "there's nothing to undo in a new game, and an undo isn't undone" with scenarios {
  with_tool(() => {
    opening = each("", "stop 0.3 0", "build 0.3 0\nno", "next 3\nundo")
    expect reply_to([opening], "undo") == "There's nothing to take back.\n\n"
  })
}

test "back returns to a year's start, before its orders, and only to one that's been reached"
    with scenarios {
  with_tool(() => {
    waited: List<Str> = ["build 0.3 90", "split 26 32 42", "next 2", "next"]
    ordered = waited + ["send mercury mars 10", "stop all"]
    expect reply_to(ordered, "back 2130")
      == "Taken back:\n# 2130\nsend mercury mars 10\nstop all\n\n{reply_to(waited, "status")}"
    expect reply_to(ordered + ["back 2130"], "back 2130") == "There's nothing to take back.\n\n"
    expect reply_to(ordered, each("back 2115", "back", "back 2140"))
      == "Give a year that you've reached, as in `back 2100`.\n\n"
    expect reply_to(ordered, "back 2100")
      == "Taken back:\n{reply_to(ordered, "history")}{output_of(["status"])}"
  })
}

test "going back into a wait leaves its earlier decades as one step" with scenarios {
  with_tool(() => {
    opening: List<Str> = ["build 0.3 90", "next 50", "next 50", "undo"]
    expect reply_to(opening, "back 2200")
      == "Taken back:\n# 2200\nnext 4\n# 2240\n\n{reply_to(["build 0.3 90", "next 10"], "status")}"

    resumed = opening + ["back 2200", "send mercury venus 30"]
    expect output_of(resumed + ["ahead 4", "history"]).ends_with("""
      Year   Caught  Spent     Home
      2210  0.0582%  40.8%  14.9 °C
      2220   0.139%  46.4%  14.9 °C
      2230   0.414%  59.6%  14.9 °C
      2240    1.26%  61.9%  14.8 °C

      Mercury runs out in 2250.
      Venus runs out in 2300.
      Left to run, time is up in 2600 with 1.51% caught.

      # 2100
      build 0.3 90 100
      next 10
      # 2200
      send mercury venus 30


      """)
    expect reply_to(resumed + ["undo"], "undo")
      .starts_with("Taken back:\n# 2100\nnext 10\n# 2200\n\n=== 2100, ")
  })
}

test "going back into an until leaves its earlier decades as one step" with scenarios {
  with_tool(() => {
    expect reply_to(
      ["build 0.3 0", "until 2110", "yes", "build 0.3 90", "until 2150", "back 2130"],
      "history",
    ) == "# 2100\nnext 1\n# 2110\nbuild 0.3 90 100\nnext 2\n# 2130\n\n"
  })
}

test "an until that went through pauses is taken back whole, or from any year in it"
    with scenarios {
  with_tool(() => {
    waited: List<Str> = ["build 0.3 90", "until 2270"]
    expect reply_to(waited, "undo")
      == "Taken back:\n# 2100\nuntil 2270\n# 2270\n\n{reply_to(["build 0.3 90"], "status")}"
    expect reply_to(waited, "back 2240").starts_with("Taken back:\n# 2240\nuntil 2270\n# 2270\n\n")
    expect reply_to(waited, "back 2250").starts_with("Taken back:\n# 2250\nnext 2\n# 2270\n\n")
  })
}

test "play resumes after a win, or when time was up" with scenarios {
  with_tool(() => {
    won = nearly_won + ["next 5"]
    expect reply_to(won, "back 2410").starts_with("Taken back:\n# 2410\nnext 1\n# 2420\n\n===")
    expect reply_to(won + ["back 2410"], "next") == reply_to(nearly_won + ["next"], "next")

    doomed = two_decades_left + ["build 0.3 0", "yes", "next", "yes", "next", "yes"]
    expect reply_to(doomed, "back 2590").starts_with("Taken back:\n# 2590\nnext 1\nyes\n# 2600\n")
    expect reply_to(doomed + ["back 2590", "back 2580"], "next 2")
      == reply_to(two_decades_left, "next 2")
    expect reply_to(["next 50", "back 2590"], "next").contains("TIME IS UP. In 2600 ")
  })
}

test "a lost game can be undone with no warning, and its last decade needs a new yes"
    with scenarios {
  with_tool(() => {
    expect reply_to(frozen_in_2270, "undo")
      == "Taken back:\n# 2260\nnext 1\nyes\n# 2270\n\n{reply_to(about_to_freeze, "status")}"
    expect reply_to(frozen_in_2270 + ["undo"], "next").starts_with("WARNING: After this decade, ")
  })
}

test "an undo that brings a freeze back is warned of, and another undo is no" with scenarios {
  with_tool(() => {
    expect output_of([
      "build 0.3 0", "yes", "next 5", "stop 0.3 0", "undo", "undo", "yes", "history",
    ])
      .ends_with("""
        WARNING: Left to run, that order freezes home in 2270.
        The worst shade comes from the ring at 0.3 AU, 0°.
        Type `yes` to give the order anyway, or `no` to drop it.

        Dropped. Nothing has changed.

        There's no warning to answer.

        # 2100
        build 0.3 0 100
        yes
        next 5
        # 2150
        stop 0.3 0


        """)
  })
}

test "an undo that brings a freeze nearer waits for yes, which isn't a step" with scenarios {
  with_tool(() => {
    opening: List<Str> = ["build 0.3 0", "yes", "next 5"]
    warned = opening + ["split 30 20 50", "undo"]
    expect output_of(warned).contains("that order freezes home in 2270 instead of 2280.\n")
    expect reply_to(warned, "yes")
      == "Taken back:\n# 2150\nsplit 30 20 50\n\n{reply_to(opening, "status")}"
    expect reply_to(warned + ["yes"], "history") == reply_to(opening, "history")
  })
}

test "undoing the order that won a game is warned of, and a refused order drops that warning"
    with scenarios {
  with_tool(() => {
    won = win_put_off + ["next\nyes\nnext\nyes\nscrap 0.5 0\n".repeat(2)]
    expect reply_to(won, "undo") == """
      WARNING: Left to run, that order freezes home in 2470.
      The worst shade comes from the ring at 0.3 AU, 60°.
      Type `yes` to give the order anyway, or `no` to drop it.


      """
    expect reply_to(won + ["undo"], "yes").starts_with("Taken back:\n# 2460\nscrap 0.5 0\n\n===")
    expect reply_to(won + ["undo", each("next", "until 2100", "until 2600", "stop all")], "yes")
      == "There's no warning to answer.\n\n"
  })
}

test "back is warned of like an order, and drops a warning that's waiting" with scenarios {
  with_tool(() => {
    opening: List<Str> = ["build 0.3 0", "yes", "next 5"]
    waiting = opening + ["stop 0.3 0", "undo"]
    warned = waiting + ["back 2150"]
    expect reply_to(waiting, "back 2150") == reply_to([], "build 0.3 0")
    expect reply_to(warned, "yes")
      == "Taken back:\n# 2150\nstop 0.3 0\n\n{reply_to(opening, "status")}"
    expect reply_to(warned + ["back 2100"], "yes") == "There's no warning to answer.\n\n"
  })
}

test "a frozen home counts with its year, so going back to an earlier freeze is warned of"
    with scenarios {
  with_tool(() => {
    expect reply_to(frozen_in_2270, "back 2200").starts_with(
      "Taken back:\n# 2200\nnext 4\n# 2240\nnext 1\nyes\n# 2250\nnext 1\nyes\n# 2260\nnext 1\nyes\n"
    )

    lost = freeze_accepted + ["next 5", "split 30 20 50", "next 50\nyes\n".repeat(6)]
    expect output_of(lost).contains("YOU LOSE. In 2280 ")
    expect reply_to(lost, "back 2150") == """
      WARNING: Left to run, that order freezes home in 2270 instead of 2280.
      The worst shade comes from the ring at 0.3 AU, 0°.
      Type `yes` to give the order anyway, or `no` to drop it.


      """
  })
}
