#!/bin/sh
# Renames each of 262,144 players, and undoes more renames one savepoint at a time. That takes a few
# seconds, and hours if a rename or a rollback reads every name again.
set -eu
. "$(dirname "$0")/helpers.sh"

make_large_draw P
{ seq 1 2 $players | awk '{ print "result P" $1 " P" $1 + 1 " 6-4 6-3" }'; echo commit; } |
  "$PROGRAM" cup session > /dev/null
"$PROGRAM" cup show > listed

{ seq 1 $players | awk '{ print "rename P" $1 " O’Hara" $1 }'; echo commit; } |
  timeout 30 "$PROGRAM" cup session > /dev/null
sed 's/P/O’Hara/g' listed > renamed
"$PROGRAM" cup show | cmp - renamed

# Each savepoint holds a copy of the pages that change under it, so there are fewer of those.
marks=20000
{
  seq 1 $marks | awk '{ print "savepoint mark" $1 "\nrename O’Hara" $1 " Q" $1 }'
  seq -f 'rollback to mark%g' $marks -1 1
  seq 1 $players | awk '{ print "rename O’Hara" $1 " P" $1 }'
  echo commit
} | timeout 30 "$PROGRAM" cup session > /dev/null
"$PROGRAM" cup show | cmp - listed

[ "$("$PROGRAM" cup rename p$players Last)" = "P$players is now Last" ]
