#!/bin/sh
# Runs the built program on a 10 km street with a place at every centimeter. Whether or not the
# route names all million, the report has to be the one for a street with only its two ends.
set -eu

names() { awk 'BEGIN { for (n = 0; n <= 1000000; n++) printf " p%d", n; print "" }'; }

awk 'BEGIN { for (n = 0; n <= 1000000; n++) print "place p" n, n "e-2 0" }' > fine
{ printf street; names; } >> fine
printf 'place p0 0 0\nplace p1000000 10000 0\nstreet p0 p1000000\n' > plain

guard='walk guard at 0:00 speed 1 route p1000000 wait 1h'
cyclist='walk cyclist at 0:00 speed 5 route'
printf '%s\n%s p0 p1000000\n' "$guard" "$cyclist" > ends
{ printf '%s\n%s' "$guard" "$cyclist"; names; } > named
echo 'notice door by guard at 0:00 home p1000000 radius 50 lifetime 1h says Go round.' > notices

"$PROGRAM" plain ends notices --loss 0 > expected
grep -qx 'cyclist  0:33:10  0:33:16  guard  0:33:20        in time' expected

for walks in ends named; do
  timeout 60 "$PROGRAM" fine $walks notices --loss 0 > report
  diff expected report
done
