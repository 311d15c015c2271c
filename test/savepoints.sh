#!/bin/sh
# Plays a draw of 262,144 players to the end, under a savepoint for each of its first results.
# That takes under a second, and over 20 if each savepoint costs a copy of the edits.
set -eu
. "$(dirname "$0")/helpers.sh"

marks=60000
make_large_draw P
results_from_round 1 |
  awk -v marks=$marks 'NR <= marks { print "savepoint mark" NR } { print }' > edits

# Runs the edits and then standard input on a copy of the draw, commits, and checks the champion.
expect_champion() {
  rm -rf trial
  cp -R cup trial
  { cat edits -; echo commit; } | timeout 10 "$PROGRAM" trial session > /dev/null
  [ "$("$PROGRAM" trial show | tail -n 1)" = "champion: $1" ]
}

# These are all the ways to get rid of savepoints, at once or one at a time.
expect_champion P1 < /dev/null
echo 'release mark1' | expect_champion P1
seq -f 'release mark%g' $marks -1 1 | expect_champion P1
echo 'rollback' | expect_champion '?'
echo 'rollback to mark1' | expect_champion '?'
seq -f 'rollback to mark%g' $marks -1 1 | expect_champion '?'
