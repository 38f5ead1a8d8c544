#!/bin/sh
# Amber can force a win by four strands on the default sheet, and a master does, whoever is Cocoa.
set -e

for cocoa in apprentice chef master; do
  for seed in 1 2; do
    "$PROGRAM" --amber master --cocoa $cocoa --seed $seed < /dev/null > out
    lead=$(sed -n 's/^The cage is rigid: Amber \([0-9]*\), Cocoa \([0-9]*\)\..*/\1 - \2/p' out)
    echo "Against $cocoa with seed $seed: $lead"
    test "$(($lead))" -ge 4
  done
done
