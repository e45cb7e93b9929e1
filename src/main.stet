// Plays a game on standard input and output, a line at a time.
import cli
import io
import ./commands
import ./dialog { Dialog }

// A Shell for the Sun: take the planets apart to ring the sun with collectors, without freezing
// home. Type `help` in the game for its commands.
data Options {}

Options is cli.Cli

fn main() -> u8 {
  // The game gets only the commands that were typed, and each answer is shown.
  claim before Dialog.answer(_, command) {
    last commands.parse returned parsed and parsed == command
  }

  claim after Dialog.answer returned answer {
    any say(reply) returned _ { reply == answer }
  }

  _ = cli.read<Options>("sunshell") catch e { return cli.report(e) }
  var dialog = Dialog.new(), input = io.stdin()
  say(dialog.greeting())
  loop {
    bytes = input.read_line() catch e { return io.report(2, "sunshell: {e}") }
    line = (bytes else return 0).utf8_lossy()
    if commands.is_ignored(line) { continue }
    command = commands.parse(line) catch mistake {
      say(mistake.message)
      continue
    }

    say(dialog.answer(command))
    if command is :quit { return 0 }
  }
}

// The blank line sets a reply apart from what the player types next.
fn say(reply: Str) {
  claim any Console.print(text) returned _ { text.starts_with(reply) }

  Console.print("{reply}\n")
}
