#!/bin/sh
# Runs the built program on a city of 900 corners, with 3,000 walkers over two hours and 100
# overlapping notices, on small phones and a poor radio.
set -eu

awk 'BEGIN {
  for (x = 0; x < 30; x++) for (y = 0; y < 30; y++) print "place p" x "_" y, x * 50, y * 50
  for (a = 0; a < 30; a++) {
    row = column = "street"
    for (b = 0; b < 30; b++) { row = row " p" b "_" a; column = column " p" a "_" b }
    print row
    print column
  }
}' > map

# The random numbers are made here, since those of awk differ from one version to another.
awk '
function below(n) { state = (state * 16807) % 2147483647; return state % n }
function corner(  x) { x = below(30); return "p" x "_" below(30) }
BEGIN {
  state = 1
  for (n = 0; n < 3000; n++) {
    minute = below(120)
    start = sprintf("%d:%02d:%02d", 9 + int(minute / 60), minute % 60, below(60))
    origin = corner(); stop = corner(); end = corner()
    print "walk w" n, "at", start, "speed 1." n % 8, "route", origin, stop,
      "wait " below(300) "s", end > "walks"
    if (n < 100) print "notice n" n, "by w" n, "at", start, "home", origin,
      "radius", 100 + below(300), "lifetime 1h says News" > "notices"
  }
}'

"$PROGRAM" map walks notices --capacity 4 --loss 30 --delay 2 > report

count() { grep -c -- "$1" report || true; }
lasted=$(count 'its lifetime ended')
in_time=$(count ' in time$')
others=$(($(count ' too late$') + $(count ' never told$')))
echo "$lasted notices lasted, and $in_time visitors were told in time, against $others who weren't"

[ "$(count '^Died out')" = 100 ]
[ "$lasted" -gt 50 ]
[ "$in_time" -gt "$others" ]
