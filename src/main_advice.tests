// What a warning says will save home, and that following it does.
import server/scenarios
import ./main { output_of, reply_to, with_tool }
import ./openings { leaving_mercury, one_ring_too_many, ready_to_launch, two_decades_left }

const keep_scrapping = """
  To save home, `stop all`, and `scrap` what shades it now and every decade,
  since collectors can't be scrapped until they land. Type `yes` to go on anyway.


  """

test "the advice names the plan to stop, even when another ring is blamed" with scenarios {
  with_tool(() => {
    expect output_of(one_ring_too_many).ends_with("""
      WARNING: After this decade, home freezes in 2400 even if you launch no more.
      The worst shade comes from the ring at 0.3 AU, 60°.
      To save home, `stop 0.5 0`. Type `yes` to go on anyway.


      """)
    expect reply_to(one_ring_too_many + ["stop 0.5 0"], "ahead 1")
      .ends_with("Left to run, time is up in 2600 with 54% caught.\n\n")
  })
}

test "if stopping either of two plans would save home, the last in line is named" with scenarios {
  with_tool(() => {
    warned: List<Str> = ["build 0.3 0 12", "build 0.2 150 60", "yes", "until 2600"]
    expect output_of(warned)
      .ends_with("To save home, `stop 0.2 150`. Type `yes` to go on anyway.\n\n")
    expect reply_to(warned + [each("stop 0.3 0", "stop 0.2 150")], "home")
      .ends_with("the game ends with home unfrozen.\n\n")
  })
}

test "if stopping no one plan would save home, the advice is to stop all" with scenarios {
  with_tool(() => {
    warned: List<Str> = ["build 0.3 0", "yes", "build 0.2 0", "until 2600"]
    expect output_of(warned).ends_with("To save home, `stop all`. Type `yes` to go on anyway.\n\n")
    expect reply_to(warned + ["stop 0.3 0"], "next")
      .ends_with("To save home, `stop 0.2 0`. Type `yes` to go on anyway.\n\n")
    expect reply_to(warned + [each("stop all", "stop 0.3 0\nstop 0.2 0")], "home")
      .ends_with("the game ends with home unfrozen.\n\n")
  })
}

test "once it's too late to stop, a warning doesn't say that stopping saves home" with scenarios {
  with_tool(() => {
    output = output_of(["build 0.3 0", "yes", "next 50", "next 50", "yes", "stop all", "next"])
    expect output.ends_with("""
      No more launches. What's in transit will still arrive.
      DANGER: On your present orders, home freezes in 2270.

      WARNING: After this decade, home freezes in 2270 even if you launch no more.
      The worst shade comes from the ring at 0.3 AU, 0°.
      To save home, `stop all`, and `scrap` what shades it now and every decade,
      since collectors can't be scrapped until they land. Type `yes` to go on anyway.


      """)
  })
}

test "the advice is to keep scrapping while the shade is still in transit" with scenarios {
  with_tool(() => {
    warned = leaving_mercury + ["build 0.3 0", "yes", "until 2600", "yes", "next"]
    expect output_of(warned).ends_with("from the ring at 0.3 AU, 0°.\n{keep_scrapping}")
    expect reply_to(warned, "scrap 0.3 0") == "That ring has no collectors to scrap.\n\n"
    expect reply_to(warned + ["stop all"], "next").ends_with(keep_scrapping)

    landed = warned + ["stop all", "next", "yes", "next"]
    expect output_of(landed).ends_with(
      "To save home, `stop all` and `scrap` what shades it. Type `yes` to go on anyway.\n\n"
    )
    expect reply_to(landed + ["scrap 0.3 0"], "ahead 1")
      .ends_with("Left to run, time is up in 2600 with 0.0139% caught.\n\n")
  })
}

test "stopping and scrapping, as a warning advises, saves a home that scrapping alone would lose"
    with scenarios {
  with_tool(() => {
    warned = ready_to_launch + ["next 35", "build 0.2 0", "yes", "next", "yes", "next"]
    expect output_of(warned).ends_with(keep_scrapping)

    scrapping = "scrap 0.2 0\nnext\nyes\n".repeat(2)
    expect output_of(warned + ["stop all", scrapping]).contains("Home is still alive")
    expect output_of(warned + [scrapping]).contains("Home freezes in 2610, ")
  })
}

test "it's too late to save home once the shade would land when nothing can be scrapped"
    with scenarios {
  with_tool(() => {
    expect output_of(two_decades_left + ["build 0.3 0", "yes", "next", "yes", "next"]).ends_with("""
      WARNING: After this decade, home freezes in 2610 even if you launch no more.
      The worst shade comes from the ring at 0.3 AU, 0°.
      It's too late to save home. Type `yes` to go on anyway.


      """)
  })
}
