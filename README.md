# Cableway
Cableway is a command for a rigger who is planning a line across several towers. You give it a
ground survey, the towers, the cable and the heaviest load. It works out how the cable hangs as the
load travels, and tells you where the cable would come too close to the ground, whether it would
lift off a tower, and what force each tower takes.

## Plan a line
Describe the site in a text file, and run the program on it. From the top of this project, these
commands build the program and plan the example site:

    stet build
    tmp/main examples/hillside.txt --drawing tmp/hillside.svg

Building needs a C compiler. If you move the program, keep the folder main.foreign beside it, since
that holds the part that calls the C library's cosh, sinh and asinh.

The program prints a report, and saves a side view as an SVG file. The example has two faults, as
this excerpt of its report shows:

    FAILS: this line can't be rigged as planned.
    TOO LOW: span 4-5, from 483.8 m to 527.2 m.
    LIFT-OFF: the cable lifts off tower 3 (Gully). The figures assume that it's held down there, against 22.83 kN.

The whole report goes on to give the worst clearance in each span, the force on each tower, and the
assumptions behind them. Change the site file and run it again until the line passes, and read the
cautions below before you rig it.

## Describe the site
This is a whole site file, for a line that passes:

    cable 1.9 kg/m          # the cable's weight
    tension 90 kN at last   # or at first: the end tower where the tension is given
    load 1200 kg            # the heaviest, with its carriage
    clearance 4 m           # from the cable down to the ground

    tower 0 12 Landing      # distance, height above the ground, and a name if you like
    tower 150 14 No. 11
    tower 210 8 Tail

    ground 0 412            # distance and elevation
    ground 150 440.5
    ground 210 446

Distances are horizontal, and all lengths are in meters. List the towers, and the ground points, in
order of distance. The survey has to reach both end towers. Whatever follows a `#` is a comment.

You can add any of these three lines, with or without the others:

    tied with stiffness 21000 kN     # at least 20 times the tension
    strength 420 kN factor 3         # the breaking strength, and a safety factor of at least 1
    travel from tower 1 to tower 2   # numbered as in the report, with the lesser first

### Held or tied off
Without a `tied` line, the cable is *held*: its tension is kept up at one end, as by a
counterweight.

With one, the cable is *tied off* at both ends, and the `tension` line describes the empty cable. A
load in any span raises every tower's tension by the same amount. So the report's Cable tension
column is a range, and each tower's traveling figures cover loads in every span that's traveled.

A tied-off line has a limit: **each span must also solve when it's held at the `tension` line's
figure.** One that doesn't is named, and there's no plan, even if tying off would tighten it enough
to carry the load. The reason beside the span is then the held cable's, and a sentence after the
spans tells you of this limit.

### Strength
The allowed tension is the strength divided by the factor. If the tension anywhere ever exceeds it,
the plan fails as OVERLOADED.

With a `strength` or a `tied` line, the report and the drawing give the greatest tension, which is
at the highest tower top. This is an excerpt of the report for the site above, with all three lines
added:

    Greatest tension: 113.89 kN at tower 2 (No. 11). Allowed: 140.00 kN.

### Travel
Without a `travel` line, the load travels the whole line. With one, it goes everywhere from the one
tower to the other, onto both, and nowhere else. The forces, lift-off and the greatest tension
follow from those positions.

Each other span only has to hold up the empty cable, though on a tied-off line the load still draws
cable from it. The drawing shows no load in it, and its row gives the empty cable's clearance, as in
another excerpt of the same report:

    Span   From     To  Clearance     At  Load at  Verdict
    1-2     0.0  150.0       8.48   65.6     65.6  ok
    2-3   150.0  210.0       7.99  210.0        -  not traveled

**If even the empty cable is too low there, the stretch is still flagged, and the line fails.**

### Towers' names
A tower's name can't begin with a digit from 0 to 9, or with `+`, `-` or `.`, so that a stray number
isn't taken for one. Name a numbered tower `T10` or `No. 11`. Don't write `#10`, which is a comment.

A tower's height may be followed by `m`. With or without it, a name's first word can't be one of
these units, in capitals or not:

    ft foot feet in inch inches yd yds yards cm mm meter meters metre metres

The first word is the first run of letters or digits, in any script, whatever signs or spaces stand
around it. So `20 (ft)`, `meters 10` and `Foot of the hill` are refused, as is a lone `'` right
after the height, while `Footbridge`, `Hill foot` and `Yard` are fine. **Anything else is a name,
even `M 10` or a unit that isn't listed, and the height is then read in meters.**

## Cautions
A plan assumes that the cable slides over the towers without friction, and that the load rolls on
it. **A load that grips the cable can hang lower than shown.**

A held cable is taken not to stretch. **A cable that's tied off at both ends pulls harder under load
than a held one's plan shows, and can then lift off a tower that passes.**

A tied-off cable is taken to stretch in proportion to its tension. **Cold, or friction at the
towers, can make it pull harder than shown. Heat, or an anchor that gives, can make it hang lower.**

## Exit codes
| Exit code | Meaning |
|-|-|
| 0 | The line passes. The towers' strength isn't judged, and the cable's only if it's given. |
| 1 | A stretch is too low, the cable lifts off a tower, or it's overloaded. |
| 2 | There's a mistake in the command or the site file, or a file can't be read or written. |
| 3 | There's no answer. Each span that won't solve is named, with the reason. |
| 101 | The program stopped unexpectedly, as it does if the part that calculates the curves is killed. There's no plan, so don't rely on an earlier drawing. |

If the site file has a mistake or can't be read, or a span won't solve, no report is printed. Any
earlier drawing is left untouched, and the last message says that it's out of date.

## The drawing
The drawing has a side view of the line, a graph of the clearance under it, and the report's
findings and assumptions.

A tower's name and force are written over it. Where they'd be crowded, they move to a row above the
side view, and a thin line joins them to their tower. A span's worst clearance is written under its
dot, with its middle inside the span. If it's crowded, or wider than the span, the span is named
beside it, and it moves down until it has room. The page grows to hold every label.

A name of spaces, digits and the letters A to Z, in either case, gets the room that it takes in the
DejaVu fonts. Other characters, and other fonts, may be wider, and can then overlap other text or
run off the page.

## How long it takes
These times were measured on one machine, and another may be slower. The 10 km held line takes about
7 seconds on the owner's.

| Line | Time | Memory |
|-|-|-|
| 10 km with 51 towers and 200,000 survey points, held | 4 to 6 seconds | 45 MB |
| The same, tied off | 30 seconds | 110 MB |
| Ten towers 200 m apart, tied off | 2 seconds | |
| Ten towers 1,000 m apart on a 30% slope, tied off, with a heavy load | 16 to 24 seconds | |

Very long spans take longer, and so does a load that outweighs the tension. The slowest case is
ground that's shaped to the load's own path, so that every place is within millimeters of the worst
clearance. The load then has to be solved every few centimeters, which takes minutes.

## How far it can be trusted
What's *proved* holds for every input, and the compiler checks the proof. What's *only tested* has
held for the sites that were tried. The proofs are about the site as it was read, and about the
limited number of positions at which the load is solved. They cover what's worked out, and not how
it's shown.

Clearance is measured from the *floor*, a chain of straight pieces that stands for the lowest that
the cable gets, wherever the load is.

### Checked on every run
It's proved that these checks can't be skipped or loosened:
- Each cosh, sinh and asinh from the C library is finite, and consistent with the others.
- The forces at the load balance to one part in a million, and the cable reaches both of its towers
  with the right tension.
- The cable has the same tension on both sides of each tower, so the forces along its saddle
  balance.
- On a tied-off line, the load is in just one span, and every tower's tension rises by the same
  amount. By the program's formula, the unstretched length matches the empty cable's to 0.01 mm.

### Proved
These hold for every site file that's accepted:
- No tower's name begins with a digit from 0 to 9, `+`, `-` or `.`.
- The word that's picked out as a name's first is never a listed unit.
- Any travel is from a tower that exists to a later one.

These hold for every plan:
- Each span is solved between its own two towers, with your cable. It's solved empty, and with your
  load just if it's traveled.
- The tension at each tower is the one that you gave, changed only by the difference in elevation
  and, on a tied-off line, by what the load adds.
- A traveled span is solved as tied off exactly when you say so. Any other is solved at the empty
  cable's tension.
- The load's weight is put on every tower of its travel, and on no other.
- The floor runs unbroken from tower to tower, and its height above the ground is measured at each
  end of a piece and at every survey point.
- A span's worst clearance is the least of those heights. Every measured place that's too low is
  flagged, and so is all that's between two such places in a row.
- A plan passes exactly when every span has enough clearance, traveled or not, the cable presses
  down on every tower between the ends, and no tower's tension is over the allowed one. A tied-off
  line needs 2 N to spare in the last two.
- Every tower is judged with the cable empty. On a tied-off line, it's also judged for each position
  that was solved, however far away.
- A warning is made for each flagged stretch, for each tower that the cable lifts off, and for an
  overload.

These hold when there's no plan:
- If the site file has a mistake or can't be read, or the line won't solve, you're told that any
  earlier drawing is out of date.
- If the line won't solve, every span is tried, and each one that fails is listed. On a tied-off
  line, they're all tried held first, and the traveled ones are tried tied off only if none has
  failed.
- No report is printed, and no drawing is saved.

### Only tested
Two of these matter most, since every plan rests on them:
- **The positions that are solved include the worst ones.** On a tied-off line, that includes those
  with the greatest tension, and with the least force on a tower that's far from the load. A slow
  model that uses no hyperbolic functions checks a line at the very edge of overload, and of
  lift-off.
- **The cable stays above the floor for every position of the load,** and the floor is within 5 mm
  of it where that matters. Random spans, including ones near collapse, are compared with other
  positions of the load, and with the slow model.

These parts of the working out are also only tested:
- The site file is read rightly, including its numbers, its units, a name's first word, and the
  towers that the `travel` line names.
- The curves are catenaries, the formula for their unstretched length is right, and the search finds
  a shape when there is one. A program that solved nothing would meet the proved rules.
- On a held line, each tower is judged for the load's positions in the spans beside it.
- A span that isn't traveled is lowest when the line is empty, and is named if its tension reaches
  the stiffness.
- A flagged stretch ends where it should, a worst clearance is where it's said to be, and the right
  tower is named for the greatest tension.
- A wrong answer from the C library names its span, whichever call it comes from.
- A light load, or none, doesn't make a span slow to solve.

What you're shown is only tested too:
- The report's clearances, warnings and forces agree with the slow model on random lines, held and
  tied off. Several reports are compared word for word, including the assumptions.
- The printed forces come only from the load's travel, and travel over the whole line changes only
  the report's first line.
- The report and the drawing both give the cautions that are in bold under "Cautions".
- The exit code is the right one. The warning of an earlier drawing comes last, and just once.
- You're told of the limit on a tied-off line just when it wouldn't solve if held.
- The drawing is right when it's read back in meters against its own axes.
- Its labels don't overlap or leave the page, and each can be traced to its tower or span. Random
  lines have towers as close as a millimeter, and names of up to 200 characters. All that holds a
  name is also measured by DejaVu Sans's own widths, regular and bold.

## For the next programmer
SPEC.md is the owner's brief, and NOTES.md has the rules that must always hold, and the finer ones
that aren't given here. To check a change, run `stet prove --thorough`, and then
`stet test --thorough --scripts`.

### How it's worked out
1. The site file is read into a `Site` (src/site.stet, with src/tower_names.stet).
2. The tension is carried across the towers, and each span is solved in turn (src/solving.stet).
   Those that fail are named (src/unsolved.stet).
3. A span is two catenaries that meet at the load, and a search aims them from one tower at the next
   (src/span.stet). The shapes for many positions of the load give the floor, which also holds
   between those positions (src/sweep.stet). More positions are solved until the floor is within
   5 mm of the cable wherever that matters (src/clearance.stet). Its error is on the safe side.
4. The forces on each tower are gathered (src/support.stet). The result is a `Plan`
   (src/plan.stet), which passes or fails (src/verdict.stet).
5. The plan is printed and drawn (src/report.stet and src/drawing.stet), in the same words
   (src/wording.stet).

On a tied-off line, a hanging meter under tension T holds 1 - T/stiffness meters of unstretched
cable, and still weighs what the `cable` line says. The unstretched length of the whole line never
changes, so each position takes another search, for the rise in tension that keeps it
(src/tie.stet). That uses Stet's own hyperbolic functions, for speed, and then every span is hung
again with the C library's, and checked. Positions are added until they come near the greatest
tension and each tower's least and greatest forces (src/tied_sweep.stet).

### Words in the code
| Word | Meaning |
|-|-|
| line | The whole cable, from the first tower to the last. A line of text is a `text_line`, or an *entry* in the site file. |
| span | The cable between two neighboring towers. |
| travel | The part of the line that the load goes over, as the site file gives it. |
| place | A distance along the line. |
| position | How a span hangs with the load at one place. |
| sweep | All of the positions that were solved in one span. |
| held, tied | The two ways to rig a cable. Either way, the tension is given at the *tensioned* tower. |
| support | A tower, with the forces on it. |

Some code only looks like a copy. The spec functions, src/statics.stet, the slow model in
src/model.tests, src/assumptions.tests, src/dejavu.tests and the measuring in src/legibility.tests
all check other code. Keep them apart from it, or one slip would change both.
