#!/bin/sh
# Runs four days with few phones on at a time, however long their messages are held up. Each run
# takes under a second, unless a second's work grows with the run so far, or with what's in flight.
set -eu

echo 'place cafe 0 0' > map
echo 'notice news by a0 at 0:00 home cafe radius 10 lifetime 96h says News' > notices

# Prints the walks of pairs who stay for $1 seconds. Another pair comes every $2 seconds.
pairs() {
  awk -v stay="$1" -v every="$2" 'BEGIN {
    for (t = 0; t < 96 * 3600; t += every) {
      start = sprintf("%d:%02d:%02d", t / 3600, t / 60 % 60, t % 60)
      rest = "at " start " speed 1 route cafe wait " stay "s"
      print "walk a" t, rest
      print "walk b" t, rest
    }
  }'
}

pairs 345600 345600 > staying
pairs 60 60 > overlapping
pairs 5 10 > apart

for walks in staying overlapping apart; do
  for delay in 0 1000 1000000; do
    timeout 20 "$PROGRAM" map $walks notices --delay $delay > report || {
      echo "$walks, --delay $delay: it exited with $?, where 124 means that it took over 20 seconds"
      exit 1
    }

    grep -q '^Died out' report
  done
done
