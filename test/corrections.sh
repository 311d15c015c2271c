#!/bin/sh
# Plays a draw of 262,144 players to the end, and then corrects and takes back every entry.
set -eu
. "$(dirname "$0")/helpers.sh"

make_large_draw P
"$PROGRAM" cup show > new

# The first round is all withdrawals, and the later ones are played.
{
  seq -f 'withdraw P%g' 2 2 $players
  results_from_round 2
  echo commit
} | "$PROGRAM" cup session > /dev/null

# All 17 of the champion's results rest on the first walkover.
code=0
"$PROGRAM" cup reinstate P2 2> err || code=$?
[ $code -eq 1 ]
[ "$(tr ';' '\n' < err | grep -c 'P1 beat')" -eq 17 ]

awk -v players=$players 'BEGIN {
  for (gap = players / 2; gap >= 2; gap /= 2)
    for (line = 1; line <= players; line += 2 * gap) {
      print "correct P" line " P" line + gap " 7-5 7-5"
      print "correct P" line + gap " P" line " 6-0 6-0"
      print "erase P" line " P" line + gap
    }
  for (line = 2; line <= players; line += 2) print "reinstate P" line
  print "commit"
}' | "$PROGRAM" cup session > /dev/null

"$PROGRAM" cup show | cmp - new
