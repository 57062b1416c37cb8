#!/bin/sh
# Runs a 10 km line of 51 towers over a survey point every 5 cm. One of those points is a rock that
# comes too near the cable, and it has to be the only thing that's flagged.
set -eu

awk 'BEGIN {
  print "cable 2 kg/m\ntension 120 kN at last\nload 1000 kg\nclearance 4 m"
  for (i = 0; i <= 50; i++) print "tower", i * 200, 14
  for (i = 0; i <= 200000; i++) {
    printf "ground %.2f %.3f\n", i / 20, i / 200 + (i == 102001 ? 7 : 0.2 * sin(i / 70))
  }
}' > site

code=0
"$PROGRAM" site --drawing view.svg > out || code=$?
test "$code" = 1
grep -E '^(TOO LOW|LIFT-OFF)' out > warnings
echo 'TOO LOW: span 26-27, from 5100.0 m to 5100.1 m.' | diff - warnings
grep -qF '</svg>' view.svg

# The empty cable clears that rock, so the line passes if the load stops short of it.
echo 'travel from tower 2 to tower 26' >> site
"$PROGRAM" site --drawing view.svg > out
test "$(grep -c 'not traveled$' out)" = 26
grep -qE '^26-27 .* 5100\.[01] +- +not traveled$' out
