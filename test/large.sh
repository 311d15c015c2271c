#!/bin/sh
# Plays a draw of 262,144 players to the end twice in one transaction, and undoes the first time.
set -eu
. "$(dirname "$0")/helpers.sh"

make_large_draw P
{
  echo 'savepoint start'
  seq -f 'withdraw P%g' 1 $((players - 1))
  echo 'rollback to start'
  results_from_round 1
  echo commit
} | "$PROGRAM" cup session > /dev/null

"$PROGRAM" cup show > shown
[ "$(grep -c ' beat ' shown)" -eq $((players - 1)) ]
[ "$(tail -n 1 shown)" = 'champion: P1' ]
