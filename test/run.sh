#!/bin/sh
# Gives the built program, $PROGRAM, odd input and its largest pot. It runs in an empty folder.
set -eu

expect_text() {
  grep -qF -- "$1" out || { echo "expected '$1', but got: $(tail -n 20 out)"; exit 1; }
}

"$PROGRAM" --help > out
expect_text usage
expect_text --gentle

# Bytes that aren't text, and a very long line, are refused like any other mistake.
{ printf '\377\000\n'; head -c 100000 /dev/zero | tr '\000' a; printf '\na\n'; } > in
"$PROGRAM" -n 1 < in > out
expect_text 'You won, 3 to 0.'

# Input that can't be read is an error, unlike its end.
status=0
"$PROGRAM" -n 1 < . > out 2>&1 || status=$?
[ "$status" = 2 ] || { echo "expected exit code 2, but got $status"; exit 1; }
expect_text 'dumpling: '

# Trying every letter in turn always finds a move, and a game has at most 29 turns.
for _ in $(seq 29); do printf '%s\n' a b c d e f g h i j k l m n o p q r s t u v w x y z; done > moves
{ echo hint; cat moves; printf '\377\000\nturns\nagain 9\n'; cat moves; } > in
"$PROGRAM" -n 26 -s 1 < in > out
expect_text 'too large to solve'
expect_text 'The computer won'
expect_text 'The move that decided it'
expect_text 'Who would win after each move'
expect_text 'Who would win after each turn'
expect_text 'Playing again from turn 9.'
[ "$(grep -c 'The computer won' out)" = 2 ] || { echo 'expected two endings'; exit 1; }
