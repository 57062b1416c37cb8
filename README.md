# Cableway
Works out how a cable hangs across several towers, and shows where a traveling load would bring it
too close to the ground.

    stet build
    tmp/main examples/hillside.txt --drawing tmp/hillside.svg

It prints the worst clearance in each span, the force on each tower and its assumptions, and saves a
side view as an SVG file. That example has two faults:

    FAILS: this line can't be rigged as planned.
    TOO LOW: span 4-5, from 483.8 m to 527.2 m.
    LIFT-OFF: the cable lifts off tower 3 (Gully). The figures assume that it's held down there, against 22.83 kN.

| Exit code | Meaning |
|-|-|
| 0 | The line passes. The towers' strength isn't judged, and the cable's only if it's given. |
| 1 | A stretch is too low, the cable lifts off a tower, or it's overloaded. |
| 2 | There's a mistake in the command or the site file, or a file can't be read or written. |
| 3 | There's no answer. Each span that won't solve is named, with the reason. |
| 101 | The program stopped unexpectedly, as it does if the part that calculates the curves is killed. There's no plan, so don't rely on an earlier drawing. |

If the site file has a mistake or can't be read, or a span won't solve, any earlier drawing is left
untouched, and the last line says that it's out of date.

Building needs a C compiler. Keep the folder main.foreign beside the program, since it holds the
part that calls the C library's cosh, sinh and asinh.

## The site file
    cable 1.9 kg/m
    tension 90 kN at last   # or at first: the tower where the tension is held
    load 1200 kg            # the heaviest, with its carriage
    clearance 4 m           # from the cable down to the ground

    tower 0 10 Landing      # distance, height above the ground, and a name if you like
    tower 150 12 No. 11     # a numbered tower

    ground 0 412            # distance and elevation
    ground 150 440.5

Distances are horizontal, and all lengths are in meters. List the towers, and the ground points, in
order of distance. The survey has to reach both end towers.

A tower's name can't begin with a digit from 0 to 9, or with `+`, `-` or `.`, so that a stray number
isn't taken for one. Name a numbered tower `T10` or `No. 11`. Don't write `#10`, which is a comment.

A tower's height may be followed by `m`. With or without it, a name's first word can't be one of
these units, in capitals or not:

    ft foot feet in inch inches yd yds yards cm mm meter meters metre metres

The first word is the first run of letters or digits, in any script, whatever signs or spaces stand
around it. So `20 (ft)`, `meters 10` and `Foot of the hill` are refused, as is a lone `'` right after
the height, while `Footbridge`, `Hill foot` and `Yard` are fine. **Anything else is a name, even
`M 10` or a unit that isn't listed, and the height is then read in meters.**

Three more lines are optional, and each can be used without the others:

    tied with stiffness 21000 kN     # at least 20 times the tension
    strength 420 kN factor 3         # the breaking strength, and a safety factor of at least 1
    travel from tower 2 to tower 4   # numbered as in the report, with the lesser first

**Tied off.** The `tension` line then describes the empty cable. A load in any span raises every
tower's tension by the same amount, so the Cable tension column is a range, and each tower's
traveling figures cover loads in every span that's traveled.

There's a limit: **each span must also solve when it's held at the `tension` line's figure.** One
that doesn't is named, and there's no plan, even if tying off would tighten it enough to carry the
load. The reason beside the span is then the held cable's, and a line after the spans tells you of
this limit.

**Strength.** The allowed tension is the strength divided by the factor. If the tension anywhere ever
exceeds it, the plan fails as OVERLOADED.

With either of those two, the report and the drawing give the greatest tension, which is at the
highest tower top:

    Greatest tension: 94.67 kN at tower 1. Allowed: 140.00 kN.

**Travel.** The load goes everywhere from the one tower to the other, onto both, and nowhere else.
The forces, lift-off and the greatest tension follow from those positions. Each other span only has
to hold up the empty cable, though on a tied-off line the load still draws cable from it. Its row
gives the empty cable's clearance, and the drawing shows no load in it:

    Span   From     To  Clearance     At  Load at  Verdict
    1-2     0.0  120.0       6.34   60.0     60.0  ok
    2-3   120.0  360.0      12.73  240.0        -  not traveled

**If even the empty cable is too low there, the stretch is still flagged, and the line fails.**

## The drawing
A tower's name and force are written over it. Where they'd be crowded, they move to a row above the
side view, and a thin line joins them to their tower. A span's worst clearance is written under its
dot, with its middle inside the span. If it's crowded, or wider than the span, the span is named
beside it, and it moves down until it has room. The page grows to hold every label.

A name of spaces, digits and the letters A to Z, in either case, gets the room that it takes in the
DejaVu fonts. Other characters, and other fonts, may be wider, and can then overlap other text or
run off the page.

## How it's worked out
The cable slides over the towers without friction, and the load rolls on it. **A load that grips the
cable can hang lower than shown.**

Without a `tied` line, the tension is held at one end, as by a counterweight, and the cable doesn't
stretch. **A cable that's tied off at both ends pulls harder under load than that plan shows, and can
then lift off a tower that passes.**

With a `tied` line, a hanging meter under tension T holds 1 - T/stiffness meters of unstretched
cable, and still weighs what the `cable` line says. The unstretched length of the whole line never
changes. **Cold, or friction at the towers, can make it pull harder than shown. Heat, or an anchor
that gives, can make it hang lower.**

A span is two catenaries that meet at the load, and a search aims them from one tower at the next
(src/span.stet). The shapes for many positions of the load give a floor that the cable stays above,
also between those positions (src/sweep.stet). More positions are solved until the floor is within
5 mm of the cable wherever that matters (src/clearance.stet). Its error is on the safe side.

On a tied-off line, each position takes another search, for the rise in tension that keeps the
unstretched length (src/tie.stet). That uses Stet's own hyperbolic functions, for speed, and then
every span is hung again with the C library's, and checked. Positions are added until they come near
the greatest tension and each tower's least and greatest forces (src/tied_sweep.stet).

## How far it can be trusted
The load is solved at a limited number of positions, and the proofs are about those. **That they
include the worst ones is only tested.** So are the printed report, the drawing and the exit code:
the proofs cover what's worked out, and not how it's shown.

**Checked on every run,** with a proof that the check can't be skipped or loosened:
- Each cosh, sinh and asinh from the C library is finite, and consistent with the others.
- The forces at the load balance to one part in a million, and the cable reaches both of its towers
  with the right tension.
- The cable has the same tension on both sides of each tower, so the forces along its saddle balance.
- On a tied-off line, the load is in just one span, every tower's tension rises by the same amount,
  and the unstretched length matches the empty cable's to 0.01 mm. The formula for that length is
  only tested.

**Proved of every site file that's accepted:**
- No tower's name begins with a digit from 0 to 9, `+`, `-` or `.`.
- No tower's name has a listed unit as its first word. Picking out that word is only tested.
- Any travel is from a tower that exists to a later one.

The rest of reading the file is only tested, including its numbers, its units and which towers the
`travel` line names. The rules below are about the site as it was read.

**Proved of every plan:**
- Each span is solved between its own two towers, with your cable. It's solved empty, and with your
  load just if it's traveled.
- The tension at each tower is the one that you gave, changed only by the difference in elevation
  and, on a tied-off line, by what the load adds.
- A traveled span is solved as tied off exactly when you say so. Any other is solved at the empty
  cable's tension.
- The load's weight is put on every tower of its travel, and on no other.
- Clearance is measured from the floor, a line of straight pieces that stands for the lowest that
  the cable gets. The floor runs unbroken from tower to tower, and its height above the ground is
  measured at each end of a piece and at every survey point. **That the cable stays above the floor
  is only tested.**
- A span's worst clearance is the least of those heights. Every measured place that's too low is
  flagged, and so is all that's between two such places in a row. Just where a flagged stretch ends
  is only tested.
- A plan passes exactly when every span has enough clearance, traveled or not, the cable presses
  down on every tower between the ends, and no tower's tension is over the allowed one. A tied-off
  line needs 2 N to spare in the last two.
- Every tower is judged with the cable empty. On a tied-off line, it's also judged for each position
  that was solved, however far away. On a held line, that it's judged for the positions in the spans
  beside it is only tested.
- A warning is made for each flagged stretch, for each tower that the cable lifts off, and for an
  overload.

**Proved of a site file that has a mistake or can't be read, and of a line that won't solve:** you're
told that any earlier drawing is out of date. That this comes last, and just once, is only tested.

**Proved of a line that won't solve:**
- Every span is tried, and each one that fails is listed. On a tied-off line, they're all tried held
  first, and the traveled ones are tried tied off only if none has failed.
- No report is printed, and no drawing is saved.

**Only tested:**
- That the cable stays above the floor for every position of the load, and that the floor is within
  5 mm of it where that matters. Random spans, including ones near collapse, are compared with other
  positions of the load, and with a slow model that uses no hyperbolic functions.
- That a tied-off line's search finds the greatest tension, and the least force on a tower that's far
  from the load. The slow model checks a line at the very edge of overload, and of lift-off.
- That a span that isn't traveled is lowest when the line is empty, and is named if its tension
  reaches the stiffness.
- That the printed forces come only from the load's travel, and that travel over the whole line
  changes only the report's first line.
- Where a worst clearance is said to be, and which tower is named for the greatest tension.
- That the curves are catenaries, and that the search finds a shape when there is one. A program
  that solved nothing would meet the rules above.
- That you're told of the limit on a tied-off line just when it wouldn't solve if held.
- That a wrong answer from the C library names its span, whichever call it comes from.
- The report. On random lines, held and tied off, its clearances, warnings and forces are compared
  with the slow model. Several reports are compared word for word, including the assumptions.
- That the report and the drawing both give the cautions that are in bold under "How it's worked
  out".
- The drawing, which is read back in meters against its own axes.
- That its labels don't overlap or leave the page, and that each can be traced to its tower or span.
  Random lines have towers as close as a millimeter, and names of up to 200 characters. All that
  holds a name is also measured by DejaVu Sans's own widths, regular and bold.
- That a light load, or none, doesn't make a span slow to solve.

A 10 km line with 51 towers and 200,000 survey points takes 4 to 7 seconds and 45 MB. Tied off, it
takes about a minute and 110 MB.

Ten towers, tied off, take about 7 seconds. Very long spans, or a load that outweighs the tension,
take longer: with 1,000 m spans, allow about half a minute (26 to 36 seconds on the slowest line that
was timed). The exception is ground that's shaped to the load's own path, so that every place is
within millimeters of the worst clearance. The load then has to be solved every few centimeters,
which takes minutes.
