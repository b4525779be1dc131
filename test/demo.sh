#!/bin/sh
set -e
stet build demo/main.stet -o tmp/demo

# It tries each pit in turn, along with lines that aren't moves, until the game is over.
for round in $(seq 500); do printf '1\n2\n3\n4\n5\n0\n6\nx\n\n'; done > tmp/demo-moves.txt
tmp/demo < tmp/demo-moves.txt > tmp/demo-game.txt
tail -n 1 tmp/demo-game.txt | grep '^North wins\.'

# It stops quietly when the input does.
tmp/demo < /dev/null > tmp/demo-game.txt
tail -n 1 tmp/demo-game.txt | grep '^Your move'

# A line that's too long is one wrong answer, and nothing is played from it.
printf '%2001s\n3\n' 1 | tmp/demo > tmp/demo-game.txt
sed '/^North plays/,$d' tmp/demo-game.txt > tmp/demo-turn.txt
test "$(grep -c '^Your move' tmp/demo-turn.txt)" = 2
grep -F '( 2)( 3)( 0)( 6)( 7)' tmp/demo-turn.txt
grep -F '[ 1] South' tmp/demo-turn.txt
