# Cableway
Works out how a cable hangs across several towers, and shows where a traveling load would bring it
too close to the ground.

    stet build
    tmp/main examples/hillside.txt --drawing tmp/hillside.svg

It prints the worst clearance in each span, the force on each tower and its assumptions, and saves a
side view as an SVG file. That example has two faults:

    FAILS: this line can't be rigged as planned.
    TOO LOW: span 4-5, from 483.8 m to 527.2 m.
    LIFT-OFF: the cable lifts off tower 3 (Gully). The figures assume that it's held down there, against 22.83 kN.

| Exit code | Meaning |
|-|-|
| 0 | The line passes. The strength of the cable and the towers isn't judged. |
| 1 | A stretch is too low, or the cable lifts off a tower. |
| 2 | There's a mistake in the command or the site file, or a file can't be read or written. |
| 3 | There's no answer. Each span that won't solve is named, with the reason. |

Building needs a C compiler. Keep the folder main.foreign beside the program, since it holds the
part that calls the C library's cosh, sinh and asinh.

## The site file
    cable 1.9 kg/m
    tension 90 kN at last   # or at first: the tower where the tension is held
    load 1200 kg            # the heaviest, with its carriage
    clearance 4 m           # from the cable down to the ground

    tower 0 10 Landing      # distance, height above the ground, and a name if you like
    tower 150 12 No. 11     # a numbered tower

    ground 0 412            # distance and elevation
    ground 150 440.5

Distances are horizontal, and all lengths are in meters. List the towers, and the ground points, in
order of distance. The survey has to reach both end towers.

A tower's name can't begin with a digit from 0 to 9, or with `+`, `-` or `.`, so that a stray number
isn't taken for one. Name a numbered tower `T10` or `No. 11`. Don't write `#10`, which is a comment.

## The drawing
A tower's name and force are written over it. Where they'd be crowded, they move to a row above the
side view, and a thin line joins them to their tower. A span's worst clearance is written under its
dot, with its middle inside the span. If it's crowded, or wider than the span, the span is named
beside it, and it moves down until it has room. The page grows to hold every label.

## How it's worked out
The tension is held at one end, as by a counterweight. The cable doesn't stretch, and slides over
the towers without friction, and the load rolls on it. **A cable that's tied off at both ends pulls
harder under load than this shows, and can then lift off a tower that passes here. A load that grips
the cable can hang lower than shown.**

A span is two catenaries that meet at the load, and a search aims them from one tower at the next
(src/span.stet). The shapes for many positions of the load give a floor that the cable stays above,
also between those positions (src/travel.stet). More positions are solved until the floor is within
5 mm of the cable wherever that matters (src/clearance.stet). Its error is on the safe side.

## How far it can be trusted
**Checked on every run,** with a proof that the check can't be skipped or loosened. The claims spell
out each condition and its tolerance apart from the code that checks it.
- Each cosh, sinh and asinh that's used is finite, and consistent with the others.
- In each shape that's solved, the forces at the load balance to one part in a million, and the
  cable reaches both towers with the tension that was carried there.
- In each loading of a tower, the cable has the same tension on both sides, so that no force along
  the saddle is left over.

**Proved of every site file that's accepted:** no tower's name begins with a digit from 0 to 9, `+`,
`-` or `.`. That such a line is refused with its number, that other names are accepted, and that a
number can't hide behind a no-break space, are only tested.

**Proved of every plan,** for the site as it was read:
- Each span is solved between its own two towers, with the site's cable and load, and again empty.
  The tension at each tower is the one that's held, changed only by the difference in elevation.
- A span's floor reaches from tower to tower with no hole. Its gap to the ground is measured at each
  of its corners, and at every survey point under it.
- The worst clearance is the least of those gaps, and each one that's too small is inside a flagged
  stretch. If two neighbors are both too small, all that's between them is flagged. That the floor
  is under the cable, and where a stretch ends between two gaps, are only tested.
- A plan passes exactly when each span's worst clearance is enough, and the cable presses down on
  each tower between the ends in every loading that was worked out. Those include the empty cable.
  Gathering the others is only tested.
- The list of warnings has a line for each flagged stretch, and for each of those towers that isn't
  pressed down. The words and numbers in a line, and printing the list, are only tested.

**Proved of a line that won't solve:**
- Every span is tried, and each one that fails is in the list of problems. Printing that list is
  only tested.
- There's no plan, so no report is printed and no drawing is saved.

**Only tested:**
- That the floor is under the cable for every position of the load, and within 5 mm of it where
  that matters. Random spans, including ones near collapse, are compared with other positions of
  the load, and with a slow model that uses no hyperbolic functions.
- That the curves are catenaries, and that the search finds a shape when there is one. A program
  that solved nothing would meet the claims above.
- That a wrong answer from the C library names its span, whichever call it comes from.
- The report. On random lines, its clearances, warnings and forces are compared with the slow model.
  One with several of each finding is compared word for word, including the assumptions.
- That the report and the drawing both caution against a tied-off cable and a load that grips.
- The drawing, which is read back in meters against its own axes.
- That its labels don't overlap or leave the page, and that each can be traced to its tower or span.
  Random lines have towers as close as a millimeter, and names of up to 200 characters.
- Reading the site file, and the exit codes.
- That a light load, or none, doesn't make a span slow to solve.

A 10 km line with 51 towers and 200,000 survey points takes about 4 seconds and 45 MB.
