# Cableway
Works out how a cable hangs across several towers, and shows where a traveling load would bring it
too close to the ground.

    stet build
    tmp/main examples/hillside.txt --drawing tmp/hillside.svg

It prints the worst clearance in each span, the force on each tower and its assumptions, and saves a
side view as an SVG file. That example has two faults:

    FAILS: this line can't be rigged as planned.
    TOO LOW: span 4-5, from 483.8 m to 527.2 m.
    LIFT-OFF: the cable lifts off tower 3 (Gully). The figures assume that it's held down there, against 22.83 kN.

| Exit code | Meaning |
|-|-|
| 0 | The line passes. The strength of the cable and the towers isn't judged. |
| 1 | A stretch is too low, or the cable lifts off a tower. |
| 2 | There's a mistake in the command or the site file, or a file can't be read or written. |
| 3 | There's no answer. Each span that won't solve is named, with the reason. |

Building needs a C compiler. Keep the folder main.foreign beside the program, since it holds the
part that calls the C library's cosh, sinh and asinh.

## The site file
    cable 1.9 kg/m
    tension 90 kN at last   # or at first: the tower where the tension is held
    load 1200 kg            # the heaviest, with its carriage
    clearance 4 m           # from the cable down to the ground

    tower 0 10 Landing      # distance, height above the ground, and a name if you like
    tower 150 12

    ground 0 412            # distance and elevation
    ground 150 440.5

Distances are horizontal, and all lengths are in meters. List the towers, and the ground points, in
order of distance. The survey has to reach both end towers.

## How it's worked out
The tension is held at one end, as by a counterweight. The cable doesn't stretch, and slides over
the towers without friction, and the load rolls on it. **A cable that's tied off at both ends pulls
harder under load than this shows.**

A span is two catenaries that meet at the load, and a search aims them from one tower at the next
(src/span.stet). The shapes for many positions of the load give a floor that the cable stays above,
also between those positions (src/travel.stet). More positions are solved until the floor is within
5 mm of the cable wherever that matters (src/clearance.stet). Its error is on the safe side.

## How far it can be trusted
**Checked on every run,** with a proof that the check can't be skipped:
- Each cosh, sinh and asinh that's used is finite, and consistent with the others.
- In each shape that's solved, the forces at the load balance to one part in a million, and the
  cable reaches both towers with the tension that was carried there.
- In each loading of a tower, the cable has the same tension on both sides, so that no force along
  the saddle is left over.

**Proved:**
- Given the gaps that were measured under a span, the worst clearance is the least of them, and each
  one that's too small is inside a flagged stretch. The gaps are measured at points, and finding
  where a stretch ends between two of them is only tested.
- A plan passes only if each span's worst clearance is enough, and the cable presses down on each
  tower between the ends in every loading that was worked out.
- There's no plan if any span failed to solve.

**Only tested:**
- That the floor is under the cable for every position of the load, and that the gaps are measured
  at every survey point. Random spans, including ones near collapse, are compared with other
  positions of the load, and with a slow model that uses no hyperbolic functions.
- That the search finds a shape when there is one, and that a span with none gets named.
- Carrying the tension, gathering each tower's loadings, reading the site file, the report and the
  drawing.

A 10 km line with 51 towers and 200,000 survey points takes about 4 seconds and 45 MB.
