#!/bin/sh
set -e
stet build demo/main.stet -o tmp/demo

# It tries each pit in turn, along with lines that aren't moves, until the game is over.
for round in $(seq 500); do printf '1\n2\n3\n4\n5\n0\n6\nx\n\n'; done > tmp/demo-moves.txt
tmp/demo < tmp/demo-moves.txt > tmp/demo-game.txt
tail -n 1 tmp/demo-game.txt | grep '^North wins\.'

# It stops quietly when the input does.
tmp/demo < /dev/null > tmp/demo-game.txt
tail -n 1 tmp/demo-game.txt | grep '^Your move'

# A line that's too long is one wrong answer, and nothing is played from it.
printf '%2001s\n3\n' 1 | tmp/demo > tmp/demo-game.txt
sed '/^North plays/,$d' tmp/demo-game.txt > tmp/demo-turn.txt
test "$(grep -c '^Your move' tmp/demo-turn.txt)" = 2
grep -F '( 2)( 3)( 0)( 6)( 7)' tmp/demo-turn.txt
grep -F '[ 1] South' tmp/demo-turn.txt

# Fails unless the input in tmp/demo-moves.txt gives just the game that these short lines do.
plays_as() {
  printf "$1" | tmp/demo > tmp/demo-expected.txt
  tmp/demo < tmp/demo-moves.txt > tmp/demo-game.txt && cmp tmp/demo-expected.txt tmp/demo-game.txt ||
    { echo "a line of $size bytes gives the wrong game"; exit 1; }
}

# No line ends the game. One of up to 1,000 bytes is read whole, and a longer one is a wrong answer,
# wherever its number is and however it ends.
for size in 2 998 999 1000 1001 1002 1003 1004 1005 1006 4096 70000; do
  if [ "$size" -le 1000 ]; then answer=2; else answer=x; fi
  for line in "%${size}s" "%-${size}s"; do
    for ending in '\n' '\r\n'; do
      printf "$line$ending$line${ending}3\n" 2 2 > tmp/demo-moves.txt
      plays_as "$answer\n$answer\n3\n"
    done

    printf "$line" 2 > tmp/demo-moves.txt
    plays_as "$answer\n"
  done
done
