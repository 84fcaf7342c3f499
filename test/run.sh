#!/bin/sh
# Tries the built program, $PROGRAM. It runs in an empty folder.
set -eu

printf 'Tea: A drink\nZoo bus: A ride\nCat: A pet\n' > list
"$PROGRAM" list > printed
grep -q "^Couldn't place: Zoo bus$" printed
"$PROGRAM" --help | grep -q usage
"$PROGRAM" --help | grep -q -e "--give ANSWER"
