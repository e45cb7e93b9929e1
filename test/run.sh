#!/bin/sh
# Plays the built program, $PROGRAM. It runs in an empty folder.
set -eu

expect_text() {
  grep -qF -- "$1" out || { echo "expected '$1', but got: $(cat out)"; exit 1; }
}

"$PROGRAM" --help > out
expect_text usage

# Bytes that aren't UTF-8, a line of a megabyte, CR LF, and a last line with no newline.
{ printf '\377\376\n'; head -c 1000000 /dev/zero | tr '\0' x; printf '\nbuild 0.3 90\r\nnext 2'; } |
  "$PROGRAM" > out
expect_text "That isn't a command"
expect_text '=== 2120, with 48 decades left ==='

# A kept game goes on as README.md says, even if its file has no final newline.
printf 'build 0.3 90' > kept.txt
echo history | (cat kept.txt; echo; cat) | "$PROGRAM" > out
expect_text 'build 0.3 90 100'

# The busiest game: all 30 rings, all five planets, and every report in every decade.
{
  echo 'split 30 25 45'
  for orbit in 0.3 0.2 0.5 0.8 1.2; do
    for tilt in 90 60 120 30 150 0; do echo "build $orbit $tilt 1"; done
  done
  for planet in venus mars jupiter saturn; do echo "send mercury $planet 20"; done
} > orders
{
  cat orders
  for _ in $(seq 50); do printf '%s\n' next light home transit energy mass atlas help; done
} | "$PROGRAM" > out
expect_text 'TIME IS UP. In 2600'

# Its history, typed into a new game, gives the same reports. So does going back to it from the end.
reports() { printf '%s\n' history status light home transit energy mass; }
last_history_on() { awk '/^# 2100$/ { kept = "" } { kept = kept $0 "\n" } END { printf "%s", kept }'; }
{ cat orders; echo 'next 10'; reports; } | "$PROGRAM" | last_history_on > expected
{ sed '/^$/q' expected; reports; } | "$PROGRAM" | last_history_on | cmp - expected
{
  cat orders
  echo 'next 10'
  for _ in $(seq 40); do printf '%s\n' 'ahead 50' next; done
  for year in $(seq 2590 -10 2200); do echo "back $year"; done
  reports
} | "$PROGRAM" > out
expect_text 'TIME IS UP. In 2600'
last_history_on < out | cmp - expected

# One `until` plays it to the same end, and is replayed and taken back whole.
last_status_on() { awk '/^=== / { kept = "" } { kept = kept $0 "\n" } END { printf "%s", kept }'; }
{ cat orders; seq 50 | sed 's/.*/next/'; } | "$PROGRAM" | last_status_on > expected
{ cat orders; echo 'until 2600'; } | "$PROGRAM" | last_status_on | cmp - expected
{ cat orders; echo 'until 2600'; reports; } | "$PROGRAM" | last_history_on > expected
{ sed '/^$/q' expected; reports; } | "$PROGRAM" | last_history_on | cmp - expected
{ cat orders; echo 'until 2600'; echo undo; } | "$PROGRAM" | last_status_on > out
expect_text '=== 2100, with 50 decades left ==='

# With all 30 rings planned, a warning tries stopping each of them, and its advice saves home.
{ cat orders; printf '%s\n' 'build 0.3 0' yes 'build 0.2 0' yes 'until 2600' 'stop all' 'until 2600'; } |
  "$PROGRAM" > out
expect_text 'To save home, `stop all`.'
expect_text 'Home is still alive'

# A long game is taken back a step at a time.
for _ in $(seq 1000); do printf '%s\n' 'build 0.3 90' 'stop all'; done > many
{ cat many; sed 's/.*/undo/' many; echo history; } | "$PROGRAM" > out
[ "$(grep -c '^Taken back:' out)" = 2000 ]
[ "$(tail -n 2 out)" = '# 2100' ]
