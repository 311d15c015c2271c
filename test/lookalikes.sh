#!/bin/sh
# Withdraws all but one of 262,144 players, by names that are typed unlike the list's. That takes
# about a second, and hours if each name is compared with every player's.
set -eu

players=262144
seq 1 $players | sed 's/^/O’Hara  /' | "$PROGRAM" cup new > /dev/null
{ seq -f "withdraw \"o'hara %g\"" 2 $players; echo commit; } |
  timeout 30 "$PROGRAM" cup session > /dev/null
[ "$("$PROGRAM" cup show | tail -n 1)" = 'champion: O’Hara  1' ]
