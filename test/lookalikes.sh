#!/bin/sh
# Withdraws all but one of 262,144 players, by names that are typed unlike the list's. That takes
# about a second, and hours if each name is compared with every player's.
set -eu
. "$(dirname "$0")/helpers.sh"

make_large_draw 'O’Hara  '
{ seq -f "withdraw \"o'hara %g\"" 2 $players; echo commit; } |
  timeout 30 "$PROGRAM" cup session > /dev/null
[ "$("$PROGRAM" cup show | tail -n 1)" = 'champion: O’Hara  1' ]
