#!/bin/sh
# Tries the built program, $PROGRAM. It runs in an empty folder.
set -eu

printf 'Tea: A drink\nZoo bus: A ride\nCat: A pet\n' > list
"$PROGRAM" list > printed
grep -q "^Couldn't place: Zoo bus$" printed
"$PROGRAM" --help | grep -q usage
"$PROGRAM" --help | grep -q -e "--give ANSWER"

# This is README.md's example.
cat > party.txt <<'END'
# A line that starts like this is a comment.
Gold watch: Traditional parting gift
Pension: The paycheck that comes without the meetings
Garden: Where the tomatoes now get her full attention
Hammock: Her new corner office
Nap: New 2 p.m. appointment
END
"$PROGRAM" party.txt --out party --title "Happy Retirement!" > printed
diff - printed <<'END'
. . . . . G . . . .
G O L D W A T C H .
. . . . . R . . A .
. . . N . D . . M .
. . . A . E . . M .
. . . P E N S I O N
. . . . . . . . C .
. . . . . . . . K .

Placed 5 of 5 answers in 10 by 8 squares, with 5 crossings.
Saved puzzle.svg and key.svg.
END
