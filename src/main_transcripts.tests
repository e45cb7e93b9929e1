// Whole replies, byte for byte, as they're kept in test/transcripts/.
import server/scenarios
import ./main { reply_to, with_tool }
import ./openings { freeze_accepted, leaving_venus, outer_rings_planned }

// A line that begins with "> " is typed, after the opening, and the others are what's printed.
fn check_transcript(opening: [Str], transcript: [u8]) {
  text = transcript.utf8() else panic("it's text")
  var typed = List<Str>(), printed = ""
  for line in text.lines() {
    if line.strip_prefix("> ") is some(command) {
      typed.push(command)
    } else {
      printed.add("{line}\n")
    }
  }

  expect reply_to(opening, typed.join("\n")) == printed
}

const new_game: [u8] = embed "../test/transcripts/new_game.txt"

test "a new game's reports, the help and the atlas are printed in full" with scenarios {
  with_tool(() => check_transcript([], new_game))
}

const refusals: [u8] = embed "../test/transcripts/refusals.txt"

test "each refusal says why, and a game with no factories at work still reports" with scenarios {
  with_tool(() => check_transcript([], refusals))
}

const mistakes: [u8] = embed "../test/transcripts/mistakes.txt"

test "each typing mistake has its own reply, and a warning waits through them all" with scenarios {
  with_tool(() => check_transcript([], mistakes))
}

const large_swarm: [u8] = embed "../test/transcripts/large_swarm.txt"

test "the reports follow a large swarm, with several rings and planets" with scenarios {
  with_tool(() => check_transcript(outer_rings_planned + ["next 2"], large_swarm))
}

const lost_game: [u8] = embed "../test/transcripts/lost_game.txt"

test "the reports work in a lost game, and after it's undone" with scenarios {
  with_tool(
    () => check_transcript(
      freeze_accepted + ["until 2600", "yes", "next", "yes", "next", "yes"],
      lost_game,
    )
  )
}

const hidden_rings: [u8] = embed "../test/transcripts/hidden_rings.txt"

test "one ring hides another in home, and scrapping until the danger goes saves it" with scenarios {
  with_tool(
    () => check_transcript(
      leaving_venus + ["build 0.8 30", "yes", "until 2600", "yes"],
      hidden_rings,
    )
  )
}
