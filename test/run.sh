#!/bin/sh
# Plays the built program, $PROGRAM. It runs in an empty folder.
set -eu

expect_text() {
  grep -qF -- "$1" out || { echo "expected '$1', but got: $(cat out)"; exit 1; }
}

"$PROGRAM" --help > out
expect_text usage

# Bytes that aren't UTF-8, a line of a megabyte, CR LF, and a last line with no newline.
{ printf '\377\376\n'; head -c 1000000 /dev/zero | tr '\0' x; printf '\nbuild 0.3 90\r\nnext 2'; } |
  "$PROGRAM" > out
expect_text "That isn't a command"
expect_text '=== 2120, with 48 decades left ==='

# The busiest game: all 30 rings, all five planets, and every report in every decade.
{
  echo 'split 30 25 45'
  for orbit in 0.3 0.2 0.5 0.8 1.2; do
    for tilt in 90 60 120 30 150 0; do echo "build $orbit $tilt 1"; done
  done
  for planet in venus mars jupiter saturn; do echo "send mercury $planet 20"; done
  for _ in $(seq 50); do printf '%s\n' next light home transit energy mass atlas help; done
} | "$PROGRAM" > out
expect_text 'TIME IS UP. In 2600'
