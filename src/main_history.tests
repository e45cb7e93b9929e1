// The lines that `history` prints, and replaying them.
import server/scenarios
import ./main { output_of, reply_to, with_tool }
import ./openings { frozen_in_2270, kind_win, quick_win }

test "history has the steps that were taken, in plain form" with scenarios {
  with_tool(() => {
    output = output_of([
      "history",
      "  # an opening",
      "BUILD 0.3 AU, 90°",
      "stop 0.5 0",
      "Split 26% 32% 42%",
      "next 2",
      "next",
      "send Mercury Mars 10%",
      "stop all",
      "history",
    ])

    expect output.starts_with("# 2100\n\nBuilding ") and output.ends_with("""
      still arrive.

      # 2100
      build 0.3 90 100
      split 26 32 42
      next 2
      # 2120
      next 1
      # 2130
      send mercury mars 10
      stop all


      """)
  })
}

test "history has the decades really played, and each yes that was needed" with scenarios {
  with_tool(() => {
    expect output_of(frozen_in_2270 + ["next", "yes", "history"]).ends_with("""
      There's no warning to answer.

      # 2100
      build 0.3 0 100
      yes
      next 14
      # 2240
      next 1
      yes
      # 2250
      next 1
      yes
      # 2260
      next 1
      yes
      # 2270


      """)
  })
}

test "a decade that's held back in the middle of a wait is a step of its own" with scenarios {
  with_tool(() => {
    warned: List<Str> = ["build 0.3 0", "yes", "split 26 32 42", "yes", "next 50"]
    expect output_of(warned + ["history"]).ends_with("\nyes\nnext 12\n# 2220\n\n")
    expect output_of(warned + ["yes", "history"])
      .ends_with("\nyes\nnext 12\n# 2220\nnext 1\nyes\n# 2230\n\n")
  })
}

// Mercury is half gone in 2240, and gone in 2250.
test "a wait is written as until just when next would pause short of its year" with scenarios {
  with_tool(() => {
    (lines, written) = each(
      ("until 2240", "next 14\n# 2240"),
      ("until 2250", "until 2250\n# 2250"),
      ("until 2600", "until 2600\n# 2600"),
      ("until 2250\nuntil 2270", "until 2250\n# 2250\nnext 2\n# 2270"),
      ("until 2270\nback 2260", "until 2260\n# 2260"),
      ("until 2270\nback 2240", "next 14\n# 2240"),
    )

    history = reply_to(["build 0.3 90", lines], "history")
    expect history == "# 2100\nbuild 0.3 90 100\n{written}\n\n"
    expect reply_to([history], "history") == history
  })
}

test "an until that a warning stopped is written with the year that it reached" with scenarios {
  with_tool(() => {
    opening: List<Str> = ["build 0.3 90", "next 10", "send mercury venus 30", "build 0.3 0", "yes"]
    expect reply_to(opening + ["until 2600", "yes"], "history")
      .ends_with("\nyes\nuntil 2280\n# 2280\nnext 1\nyes\n# 2290\n\n")
  })
}

test "a history, typed into a new game, gives the same game" with scenarios {
  with_tool(() => {
    reports = ["history", "status", "light", "home", "transit", "energy", "mass"].join("\n")
    game = each(quick_win, kind_win, frozen_in_2270.join("\n"))
    kept =
      output_of([game, reports]).strip_prefix(output_of([game])) else panic("it begins the same")
    expect output_of([kept.cut_text("\n\n").0, reports]).ends_with(kept)
  })
}
