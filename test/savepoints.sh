#!/bin/sh
# Plays a draw of 262,144 players to the end, under a savepoint for each of its first results.
# That takes under a second, and over 20 if each savepoint costs a copy of the edits.
set -eu

players=262144
marks=60000
seq 1 $players | sed 's/^/P/' | "$PROGRAM" cup new > /dev/null
awk -v players=$players -v marks=$marks 'BEGIN {
  for (gap = 1; gap < players; gap *= 2)
    for (line = 1; line <= players; line += 2 * gap) {
      if (++count <= marks) print "savepoint mark" count
      print "result P" line " P" line + gap " 6-4 6-3"
    }
}' > edits

{ cat edits; echo commit; } | timeout 10 "$PROGRAM" cup session > /dev/null
[ "$("$PROGRAM" cup show | tail -n 1)" = 'champion: P1' ]
