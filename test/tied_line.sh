#!/bin/sh
# Runs a tied-off line of ten towers, which the owner expects in under 30 seconds. The limit is on
# processor time, since other tests run beside this one. A rock comes too near the cable.
set -eu

awk 'BEGIN {
  print "cable 2 kg/m\ntension 120 kN at last\nload 1000 kg\nclearance 4 m"
  print "tied with stiffness 21000 kN\nstrength 420 kN factor 3"
  for (i = 0; i < 10; i++) print "tower", i * 200, 14
  for (i = 0; i <= 36000; i++) {
    printf "ground %.2f %.3f\n", i / 20, i / 200 + (i == 18001 ? 7 : 0.2 * sin(i / 70))
  }
}' > site

code=0
(ulimit -t 30; exec "$PROGRAM" site --drawing view.svg) > out || code=$?
test "$code" = 1
grep -E '^(TOO LOW|LIFT-OFF|OVERLOADED)' out > warnings
echo 'TOO LOW: span 5-6, from 900.0 m to 900.1 m.' | diff - warnings
grep -qF 'at tower 10. Allowed: 140.00 kN.' view.svg
