#!/bin/sh
# Input that can't be read, here a folder, exits with 1. It mustn't pass for the end of the input.
set -e

code=0
"$PROGRAM" < . > out 2> errors || code=$?
test "$code" = 1
grep -q 'standard input' errors
test "$(tail -n 1 out)" = 'Amber, join two dots from A to G:'
