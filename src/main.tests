// These tests run the real main on a simulated machine. So do those in main_*.tests, by these
// helpers.
import server/scenarios { becomes_true, run_command, start_command }

pub fn with_tool(scene: fn()) { scenarios.run(main, autostart: false, scene) }

// All that's printed after the greeting.
pub fn output_of(lines: [Str]) -> Text {
  run = run_command("", input: lines.join("\n"))
  expect run.exit_code == 0 and run.stderr == ""
  run.stdout.strip_prefix("{Dialog.new().greeting()}\n\n") else panic("it begins by greeting")
}

// What the last of these lines gets, after the others.
pub fn reply_to(opening: [Str], line: Str) -> Text {
  output_of(opening + [line]).strip_prefix(output_of(opening)) else panic("it begins the same")
}

test "it opens with the story, and how things stand" {
  expect Dialog.new().greeting() == """
    A SHELL FOR THE SUN

    It's 2100, and your first self-copying factories have landed on Mercury. You
    have 50 decades to take the planets apart and catch 90% of the sun's light.
    Close rings give the most power, but they wear fast and shade everything
    behind them. If home freezes, you lose.

    To begin, type `build 0.3 90` and then `next`. `help` lists the commands.

    === 2100, with 50 decades left ===
    Sun     [....................] 0% caught, of a goal of 90%
    Energy  1 EW: 35% to mining, 25% to copying and 40% to launching
    Home    15.0 °C and mild, in 100% of its daylight

    Planet   Rock left  Ore  Factories  Arriving  Daylight
    Mercury      99.9%    0       1 Tt         0      100%
    """
}

test "it answers each line as it's typed, until quit" with scenarios {
  with_tool(() => {
    process = start_command("", has_terminal: true)
    process.type_text("build 0.3 90\n")
    expect becomes_true(1s, () => process.terminal_output().contains("Building 0.3 AU, 90°"))
    process.type_text("quit\n")
    expect process.wait_for_exit(1s) == 0
  })
}

test "a mistake gets a reply, and play goes on" with scenarios {
  with_tool(() => {
    expect output_of(["fly", "", "stop 0.3 90", "yes", "split 20 30 50", "quit", "next"]) == """
      That isn't a command. Type `help` to see them.

      You aren't building that ring.

      There's no warning to answer.

      Energy now goes 20% to mining, 30% to copying and 50% to launching.

      Goodbye.


      """
  })
}

test "a comment is ignored, like a blank line" with scenarios {
  with_tool(() => {
    expect output_of(["# 2100", "  # quit", "#next", "transit"]) == "Nothing is in transit.\n\n"
  })
}

test "each order is answered with what it did" with scenarios {
  with_tool(() => {
    output = output_of([
      "split 26 32 42",
      "build 0.3 90",
      "build 0.5 60 10",
      "next 2",
      "stop 0.3 90",
      "send mercury saturn 25",
      "scrap 0.3 90",
      "scrap mercury 10",
      "stop all",
    ])

    expect output.starts_with("""
      Energy now goes 26% to mining, 32% to copying and 42% to launching.

      Building 0.3 AU, 90° to 100% full, which takes 558 Et. It's number 1 in line.

      Building 0.5 AU, 60° to 10% full, which takes 155 Et. It's number 2 in line.

      2100s: mined 86.6 Tt, copied 2.66 Tt, launched 84 Tt.
      2110s: mined 86.6 Tt, copied 2.66 Tt, launched 84 Tt.
        * First light: your collectors have begun to send power.

      === 2120, with 48 decades left ===
      """)
    expect output.ends_with("""
      No more launches to 0.3 AU, 90°. What's in transit will still arrive.

      25% of the factories on Mercury have left for Saturn, to land in 2170.

      The ring at 0.3 AU, 90° is down, and on its way to Mercury as salvage.

      10% of the factories on Mercury are now ore.

      No more launches. What's in transit will still arrive.


      """)
  })
}

test "help lists the commands that look ahead and go back" with scenarios {
  with_tool(() => {
    expect output_of(["help"]).contains("\n  {each("ahead", "history", "undo", "back YEAR")}  ")
  })
}

test "help lists until below next" with scenarios {
  with_tool(() => {
    expect output_of(["help"]).contains(" next 3\n  until YEAR  ")
  })
}
