// Looking ahead.
import server/scenarios
import ./main { output_of, reply_to, with_tool }
import ./openings { five_outer_rings, nearly_won, two_decades_left }

test "ahead shows ten decades, or as many as are asked for, and then looks to the end"
    with scenarios {
  with_tool(() => {
    expect output_of(["ahead 2", "build 0.3 90", "ahead", "ahead 0", "ahead 3"]) == """
      Year  Caught  Spent     Home
      2110      0%  59.9%  15.0 °C
      2120      0%  59.9%  15.0 °C

      Left to run, time is up in 2600 with 0% caught.

      Building 0.3 AU, 90° to 100% full, which takes 558 Et. It's number 1 in line.

      Year       Caught  Spent     Home
      2110           0%  99.9%  15.0 °C
      2120  0.00000315%  99.9%  15.0 °C
      2130  0.00000567%  39.5%  14.9 °C
      2140   0.0000208%    70%  14.9 °C
      2150   0.0000669%  60.8%  14.9 °C
      2160    0.000208%  58.8%  14.9 °C
      2170    0.000644%  58.4%  14.9 °C
      2180     0.00198%  58.3%  14.9 °C
      2190     0.00613%  58.3%  14.9 °C
      2200      0.0189%  58.3%  14.9 °C

      Mercury runs out in 2250.
      Left to run, time is up in 2600 with 0.00559% caught.

      Give a whole number of decades from 1 up, as in `ahead 3`.

      Year       Caught  Spent     Home
      2110           0%  99.9%  15.0 °C
      2120  0.00000315%  99.9%  15.0 °C
      2130  0.00000567%  39.5%  14.9 °C

      Mercury runs out in 2250.
      Left to run, time is up in 2600 with 0.00559% caught.


      """
  })
}

test "ahead stops at a win, and after it there's nothing ahead" with scenarios {
  with_tool(() => {
    expect output_of(nearly_won + [each("ahead", "ahead 9223372036854775807")]).ends_with("""
      Year  Caught  Spent    Home
      2410   86.6%  39.9%  0.9 °C
      2420   94.8%  39.5%  0.9 °C

      Left to run, you win in 2420.


      """)
    expect output_of(nearly_won + ["next 5", "ahead"])
      .ends_with("or kinder.\n\nThe game is over, so there's nothing ahead.\n\n")
  })
}

test "ahead leaves out a held-back order, and looks through warnings to a freeze" with scenarios {
  with_tool(() => {
    expect output_of(["build 0.3 0", "ahead 1"])
      .ends_with("15.0 °C\n\nLeft to run, time is up in 2600 with 0% caught.\n\n")
    expect output_of(["build 0.3 0", "yes", "next 50", "next\nyes\n".repeat(2), "next", "ahead"])
      .ends_with("""
        Year  Caught  Spent      Home
        2270   8.86%  1.21%  -13.7 °C

        Left to run, home freezes in 2270.


        """)
    expect output_of(two_decades_left + ["build 0.3 0", "yes", "ahead"]).ends_with("""
      Year  Caught  Spent     Home
      2590    2.2%  97.8%  13.6 °C
      2600   23.8%  28.9%  13.6 °C

      Left to run, home freezes in 2610.


      """)
  })
}

test "planets run out soonest first, and then nearest the sun" with scenarios {
  with_tool(() => {
    opening: List<Str> = ["split 26 32 42", "build 0.3 90 30"]
    expect output_of(opening + ["send mercury venus 30", "send mercury mars 90", "ahead 1"])
      .contains(
        "\n\nMars runs out in 2270.\nMercury runs out in 2280.\nVenus runs out in 2420.\nLeft"
      )
    expect output_of(opening + ["send mercury venus 10", "send mercury mars 90", "ahead 1"])
      .contains(
        "\n\nMercury runs out in 2270.\nMars runs out in 2270.\nVenus runs out in 2420.\nLeft"
      )
  })
}

test "ahead says why it's no win, when time would be up with enough light caught" with scenarios {
  with_tool(() => {
    opening = five_outer_rings + ["build 1.2 0 13", "split 28 15 57", "until 2540"]
    doomed = opening + ["build 0.2 0 18", "yes"]
    expect not reply_to(doomed, "ahead 1").contains("no win")

    stopped = doomed + ["next", "stop 0.2 0"]
    expect reply_to(stopped, "ahead").ends_with("""
      Left to run, time is up in 2600 with 90% caught.
      That's no win, since home would freeze if that light lasted.


      """)
    expect reply_to(stopped, "until 2600").contains("but that's no win,")
  })
}
