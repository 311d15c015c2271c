# What the scripts that try a large draw share. They read it with `.`, and it isn't a test itself.

players=262144

# Makes the draw in the folder cup. Each player's name is $1 and then the number of their line.
make_large_draw() {
  seq 1 $players | sed "s/^/$1/" | "$PROGRAM" cup new > /dev/null
}

# Prints the results of every match from round $1 on, for players who are named P1, P2 and so on.
# The one who's higher in the draw always wins.
results_from_round() {
  awk -v players=$players -v round="$1" 'BEGIN {
    for (gap = 2 ^ (round - 1); gap < players; gap *= 2)
      for (line = 1; line <= players; line += 2 * gap)
        print "result P" line " P" line + gap " 6-4 6-3"
  }'
}
