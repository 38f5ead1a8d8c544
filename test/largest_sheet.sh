#!/bin/sh
# Plays whole games on the largest sheet through the built program, $PROGRAM, in an empty folder.
set -e

# The longest game: all 300 strands among A to Y, and then two that fix Z.
earlier=
for dot in a b c d e f g h i j k l m n o p q r s t u v w x y z; do
  for other in $earlier; do echo "$other $dot"; done
  earlier="$earlier $dot"
done > moves
"$PROGRAM" --dots 26 --cocoa human < moves > out
test "$(grep -c ' draws ' out)" = 302
tail -n 1 out | grep -q '^The cage is rigid'

# The coach answers at every turn of that game, and reviews it.
awk '{ print "moves"; print "hint"; print "try " $0; print }' moves > asked
"$PROGRAM" --dots 26 --cocoa human --review < asked > out
test "$(grep -c '^What .* would claim' out)" = 302
test "$(grep -c '^Hint: ' out)" = 302
grep -q '^That would end the game' out
test "$(tail -n 1 out)" = '  Turn 277: Amber drew AY, but YZ looked better by 23.'

# It ends the same way, with the same review, if YZ is drawn and taken back before 300 of its moves.
sed -n '/^The cage is/,$p' out > ending
awk 'NR <= 300 { print "yz"; print "undo" } { print }' moves > slips
"$PROGRAM" --dots 26 --cocoa human --review < slips > out
test "$(grep -c ' takes back YZ' out)" = 300
sed -n '/^The cage is/,$p' out | cmp - ending

# The computer finishes a game on the largest sheet, and every strand ends up with one cook.
"$PROGRAM" --dots 26 --amber chef --cocoa apprentice --seed 1 < /dev/null > out
scores=$(sed -n 's/^The cage is rigid: Amber \([0-9]*\), Cocoa \([0-9]*\)\..*/\1 + \2/p' out)
test "$(($scores))" = "$(grep -c ' draws ' out)"
