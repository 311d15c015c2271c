#!/bin/sh
# Moves a draw's folder while the built program has a session open in it.
set -eu

printf 'Ann\nBo\nCy\nDi\n' | "$PROGRAM" backup new > /dev/null
mkfifo commands answers

# Enters a result in a copy of the backup, runs the shell line $1, and commits.
commit_after() {
  echo "after: $1"
  rm -rf cup old
  cp -R backup cup
  "$PROGRAM" cup session < commands > answers 2> err &
  exec 3> commands 4< answers
  echo 'result Ann Bo' >&3
  read -r _ <&4
  sh -ec "$1"
  echo commit >&3
  exec 3>&-
  answer=$(tail -n 1 <&4)
  code=0
  wait $! || code=$?
}

expect_refused() {
  commit_after "$1"
  [ "$code" = 3 ]
  [ "$answer" != committed ]
  [ "$(cat err)" = "draw: the draw was replaced while it was open, so these edits weren't stored" ]
  for folder in cup old; do
    if [ -d $folder ]; then diff -r backup $folder; fi
  done
}

expect_committed() {
  commit_after "$1"
  [ "$code" = 0 ]
  [ "$answer" = committed ]
  "$PROGRAM" cup show | grep -q 'Ann beat Bo'
}

expect_refused 'mv cup old; cp -R backup cup'
expect_refused 'rm -r cup; cp -R backup cup'
expect_refused 'mv cup old'
expect_refused 'mv cup old; touch cup'
expect_refused 'mv cup old; ln -s cup cup'
expect_committed 'mv cup old; mv old cup'
expect_committed 'mv cup old; ln -s old cup'
