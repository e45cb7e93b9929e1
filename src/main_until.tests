// Playing on to a year.
import server/scenarios
import ./main { output_of, reply_to, with_tool }
import ./openings { last_kind_orders }

const until_usage = "Give a year that's still to come, as in `until 2600`.\n\n"

test "until prints what next would, and is one step that's written as next" with scenarios {
  with_tool(() => {
    opening: List<Str> = ["build 0.3 90"]
    expect reply_to(opening, "until 2130") == reply_to(opening, "next 3")

    waited = opening + ["until 2130"]
    expect reply_to(waited, "history") == "# 2100\nbuild 0.3 90 100\nnext 3\n# 2130\n\n"
    expect reply_to(waited, "undo")
      == "Taken back:\n# 2100\nnext 3\n# 2130\n\n{reply_to(opening, "status")}"
  })
}

test "until prints a planet's news and plays on, where next still pauses" with scenarios {
  with_tool(() => {
    status = reply_to(["build 0.3 90", "next 14", "next", "next 2"], "status")
    expect status.starts_with("=== 2270, ")
    expect reply_to(["build 0.3 90"], "until 2270").ends_with("""
      2230s: mined 143 Et, copied 2.56 Et, launched 98.3 Et.
        * More than half of Mercury is gone.
      2240s: mined 117 Et, copied 7.79 Et, launched 173 Et.
        * Mercury is gone.
      2250s: mined 0, copied 1.4 Et, launched 0.
        * A tenth of the sun is yours. The rings can be seen at noon.
      2260s: mined 0, copied 4.32 Et, launched 0.
        * Home is now cool. Summers are short, and vineyards move south.

      {status}
      """)
    expect reply_to(["build 0.3 90", "until 2110", "until 2200"], "next 10")
      .contains("Mercury is gone.\nPaused early, in case you have new orders.\n\n=== 2240, ")
  })
}

test "until takes only a year that's still to come" with scenarios {
  with_tool(() => {
    year = each("", "2100", "2110", "2120", "2135", "2610", "soon", "2130 2140")
    expect reply_to(["until 2120"], "until {year}") == until_usage
  })
}

test "until stops at a warning as next does, and yes plays one decade" with scenarios {
  with_tool(() => {
    opening: List<Str> = ["split 26 32 42", "build 0.3 0", "yes"]
    expect reply_to(opening, "until 2600").contains("\n\nWARNING: After this decade, ")
    expect output_of(opening + ["until 2600", "until 2230", "yes", "history"])
      == output_of(opening + ["next 50", "next", "yes", "history"])
  })
}

test "until stops at a win, and then refuses any year of the game" with scenarios {
  with_tool(() => {
    won = last_kind_orders + ["until 2600"]
    expect output_of(won).contains("  * Jupiter is gone.\n\n=== 2570, ")
    expect output_of(won).ends_with("home was 11.6 °C. A better game is quicker, or kinder.\n\n")
    expect reply_to(won, each("until 2100", "until 2200", "until 2570", "until 2600"))
      == "The game is over. You can still read the reports, go `back`, or `quit`.\n\n"
    expect reply_to(won, "until 2605") == until_usage
  })
}
