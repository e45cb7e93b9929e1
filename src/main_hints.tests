// The hints that end the status.
import server/scenarios
import ./main { output_of, reply_to, with_tool }
import ./openings { six_outer_rings }

test "copying more isn't advised when the factories are stranded, or it's at 100%" with scenarios {
  with_tool(() => {
    expect output_of(["build 0.3 90", "next 50", "next 50"])
      .ends_with("Hint: 42.6% of your energy went unused for want of factories.\n\n")
    expect output_of(["build 0.3 90", "next 5", "split 0 100 0", "next"])
      .ends_with("Hint: 41.1% of your energy went unused for want of factories.\n\n")
  })
}

test "a hint on unused energy stays dropped for the decade, unless the change is taken back"
    with scenarios {
  with_tool(() => {
    (lines, is_shown) = each(
      ("split 35 25 40\nbuild 0.3 90 1\nstop 0.5 0", true),
      ("scrap 0.3 90\nbuild 0.3 90 1", false),
      ("scrap 0.3 90\nbuild 0.3 90 1\nback 2250", true),
      ("split 30 30 40\nsplit 35 25 40", false),
      ("split 30 30 40\nsplit 35 25 40\nundo", false),
      ("split 30 30 40\nsplit 35 25 40\nundo\nundo", true),
      ("split 30 30 40\nsplit 35 25 40\nnext", true),
    )

    status = reply_to(["build 0.3 90 1", "until 2250", lines], "status")
    expect status.contains("39.3% of your energy went unused as every plan is met.") == is_shown
  })
}

test "factories that are still working off their ore aren't sent on yet" with scenarios {
  with_tool(() => {
    opening = six_outer_rings + ["split 32 20 48", "until 2550"]
    expect output_of(opening).ends_with("""
      Hint: Factories on Mercury have nothing left to mine. `send` them on.
      Hint: Factories on Venus have nothing left to mine. `send` them on.
      Hint: Factories on Jupiter have only ore left. `send` them on when it runs low.


      """)
    expect reply_to(opening, "ahead").ends_with("Left to run, you win in 2590.\n\n")
  })
}
