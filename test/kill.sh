#!/bin/sh
# Kills the built program in the middle of real commits, and of the recoveries after them.
set -eu

# The layout is spelled out here, so that it doesn't follow a change to the code. Page 0 ends with
# the seal (a tag of 1 byte, a stamp of 16 and a digest of 8), and then a checksum of 4 bytes.
page_size=4096
seal_at=4067

seq -f 'P%g' 1 4096 | "$PROGRAM" start new > /dev/null

# Each transaction decides two matches that are on different pages, and undoes a withdrawal.
seq 1 2 2047 | awk '{
  print "result P" $1 " P" $1 + 1 " 6-4 6-3"
  print "savepoint trial\nwithdraw P" $1 + 2048 "\nrollback to trial"
  print "result P" $1 + 2049 " P" $1 + 2048 " 7-5 7-5\ncommit"
}' > script

run_then_kill() {
  delay=$1
  shift
  "$PROGRAM" "$@" < script &
  sleep "$delay"
  kill -9 $! 2> /dev/null || true
  wait $! 2> /dev/null || true
}

journals=0
for round in $(seq 10 49); do
  rm -rf cup expected
  cp -R start cup
  cp -R start expected
  run_then_kill "0.0$round" cup session > out
  if [ -e cup/journal ]; then journals=$((journals + 1)); fi
  run_then_kill "0.00$((round % 4))" cup show > /dev/null

  # The last commit may have taken effect without being reported.
  "$PROGRAM" cup show > shown
  reported=$(grep -c '^committed' out || true)
  stored=$(grep -c '6-4 6-3' shown || true)
  if [ "$stored" -ne "$reported" ] && [ "$stored" -ne $((reported + 1)) ]; then
    echo "round $round: $reported commits were reported, but $stored are stored"
    exit 1
  fi

  head -n $((stored * 6)) script | "$PROGRAM" expected session > /dev/null

  # The two differ just in the seal at the end of page 0, and so in that page's checksum.
  cmp -n $seal_at cup/pages expected/pages
  cmp -i $page_size cup/pages expected/pages
  [ ! -e cup/journal ]
done

echo "$journals of 40 kills left a journal"
