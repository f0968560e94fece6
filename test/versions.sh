#!/bin/sh
# Runs the built program on a notice that's updated in every second for over two days, and then
# withdrawn. It's quick, unless a second's work or a section's grows with the versions so far.
set -eu

echo 'place cafe 0 0' > map
for walker in ann bo; do echo "walk $walker at 0:00 speed 1 route cafe wait 60h"; done > walks

awk 'BEGIN {
  print "notice queue by ann at 0:00 home cafe radius 10 lifetime 60h says Now serving 0"
  for (t = 1; t < 200000; t++) {
    time = sprintf("%d:%02d:%02d", t / 3600, t / 60 % 60, t % 60)
    print "update queue by", (t % 2 ? "bo" : "ann"), "at", time, "says Now serving", t
  }
  print "withdraw queue by ann at 59:00"
}' > notices

timeout 60 "$PROGRAM" map walks notices --loss 0 --capacity 1 > report

count() { grep -c -- "$1" report || true; }
[ "$(count '^Replaced at')" = 200000 ]
[ "$(count '^1 visitor: 1 in time')" = 200001 ]
[ "$(count '^An older version')" = 0 ]
[ "$(count '^queue, withdrawn')" = 1 ]
