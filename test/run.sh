#!/bin/sh
# Plays the built program, $PROGRAM. It runs in an empty folder.
set -eu

expect_text() {
  grep -qF -- "$1" out || { echo "expected '$1', but got: $(cat out)"; exit 1; }
}

"$PROGRAM" --help > out
expect_text usage

# Bytes that aren't UTF-8, a line of a megabyte, CR LF, and a last line with no newline.
{ printf '\377\376\n'; head -c 1000000 /dev/zero | tr '\0' x; printf '\nbuild 0.3 90\r\nnext 2'; } |
  "$PROGRAM" > out
expect_text "That isn't a command"
expect_text '=== 2120, with 48 decades left ==='
