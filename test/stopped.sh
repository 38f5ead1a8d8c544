#!/bin/sh
# Stops the built program while it thinks, and checks that the record has just what came before.
# Each of these thoughts takes over half a second, and the record is looked at every hundredth.
set -e

# What two people are shown of a game on $1 dots, if they type the words $2 and then leave.
shown() {
  printf '%s\n' $2 quit | "$PROGRAM" --dots $1 --cocoa human
}

# Plays with the options $2, types the words $1, and stops once the record is as long as the file
# `expected`. The titles aren't compared, since they name the players.
check() {
  printf '%s\n' $1 quit > input
  for output in record pipe; do
    echo "$2, typing '$1', into a $output"
    : > record
    if [ $output = pipe ]; then cat pipe > record & fi
    nice "$PROGRAM" $2 < input > $output &
    game=$!
    while [ "$(wc -l < record)" -lt "$(wc -l < expected)" ] && kill -0 $game; do sleep 0.01; done

    # A background job ignores Ctrl-C's signal, and this one ends it just as abruptly.
    kill -TERM $game || true
    wait
    sed 1d record > got
    sed 1d expected | diff - got
  done
}

mkfifo pipe

# Two masters, before their first move and before their second.
for moves in '' dl; do
  shown 12 "$moves" | grep -v -e ', join two dots' -e '^The cage is' > expected
  check '' '--dots 12 --amber master --cocoa master --seed 1'
done

# A person's move, before a master's reply.
shown 26 ab | sed '/^Cocoa, join two dots/,$d' > expected
check ab '--dots 26 --cocoa master --seed 1'

# The game's last line, before the review.
shown 7 'ab cd ef ag' > expected
check 'ab cd ef ag' '--cocoa human --review'

# The turns before a hint. These lines have all arrived, so the program never waits for one.
shown 7 'ab undo' | sed '$d' > expected
check 'ab undo hint' '--cocoa human'
