// Whole replies, byte for byte, as they're kept in test/transcripts/.
import server/scenarios
import ../main { reply_to, with_tool }

// A line that begins with "> " is typed, after the opening, and the others are what's printed.
fn check_transcript(opening: [Str], transcript: [u8]) {
  text = transcript.utf8() else panic("it's text")
  var typed = List<Str>(), printed = ""
  for line in text.lines() {
    if line.strip_prefix("> ") is some(command) {
      typed.push(command)
    } else {
      printed.add("{line}\n")
    }
  }

  expect reply_to(opening, typed.join("\n")) == printed
}

const new_game: [u8] = embed "../../test/transcripts/new_game.txt"

test "a new game's reports, the help and the atlas are printed in full" with scenarios {
  with_tool(() => check_transcript([], new_game))
}

const refusals: [u8] = embed "../../test/transcripts/refusals.txt"

test "each refusal says why, and a game with no factories at work still reports" with scenarios {
  with_tool(() => check_transcript([], refusals))
}

const mistakes: [u8] = embed "../../test/transcripts/mistakes.txt"

test "each typing mistake has its own reply, and a warning waits through them all" with scenarios {
  with_tool(() => check_transcript([], mistakes))
}
