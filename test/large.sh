#!/bin/sh
# Plays a draw of 262,144 players to the end twice in one transaction, and undoes the first time.
set -eu

players=262144
seq 1 $players | sed 's/^/P/' | "$PROGRAM" cup new > /dev/null
awk -v players=$players 'BEGIN {
  print "savepoint start"
  for (line = 1; line < players; line++) print "withdraw P" line
  print "rollback to start"
  for (gap = 1; gap < players; gap *= 2)
    for (line = 1; line <= players; line += 2 * gap) print "result P" line " P" line + gap " 6-4 6-3"
  print "commit"
}' | "$PROGRAM" cup session > /dev/null

"$PROGRAM" cup show > shown
[ "$(grep -c ' beat ' shown)" -eq $((players - 1)) ]
[ "$(tail -n 1 shown)" = 'champion: P1' ]
