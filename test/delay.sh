#!/bin/sh
# Two phones are side by side for four days, and their messages are held up for even longer. That
# takes under a second, unless each second's work grows with the number of messages in flight.
set -eu

echo 'place cafe 0 0' > map
for name in ann bo; do echo "walk $name at 0:00 speed 1 route cafe wait 96h"; done > walks
echo 'notice news by ann at 0:00 home cafe radius 10 lifetime 96h says News' > notices

timeout 20 "$PROGRAM" map walks notices --delay 1000000 > report || {
  echo "it exited with $?, where 124 means that it took over 20 seconds"
  exit 1
}

grep -qF 'Died out at 96:00:00, when its lifetime ended.' report
