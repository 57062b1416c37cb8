# Notes
These rules are in the owner's voice, so "I" is the rigger.

## Rules that must always hold
1. Every stretch where the cable can come closer to the ground than my clearance is flagged,
   wherever the load is, and even between survey points, whether the cable is held or tied off.
   That includes the empty cable in a span that isn't traveled, which then fails the line.
2. The worst clearance that I'm shown for a span is never more than the real one, held or tied off.
3. I'm never shown an answer unless, in every position that's solved, the forces balance at every
   tower and at the load. On a tied-off line, the unstretched length must also match the empty
   cable's, to 0.01 mm.
4. A span that won't solve is named. On a tied-off line, so is one that wouldn't solve if held, and
   one where the tension reaches the stiffness. A span that isn't traveled needn't hold up the load.
5. If any position of the load would lift the cable off a tower or overload it, however far from the
   load, I'm told, and the line fails.
6. No answer rests on a result from the C library that isn't finite and consistent.
7. Every report and every drawing states what it assumes about stretch and friction, and cautions
   that a load that grips the cable can hang lower than shown. For a held cable, it also cautions
   that a tied-off one can lift off a tower that passes. For a tied-off one, it cautions against
   cold, friction, heat and an anchor that gives.
8. What follows a tower's height is never taken for its name if it's a stray number, or if its first
   word is one of the units that README.md lists.
9. I can read each tower's name and force, and each span's clearance, and tell whose it is, however
   close the towers stand. Names in capitals are as readable as any others.
10. No figure comes from a position of the load outside its travel. Travel from the first tower to
    the last gives the same plan as no `travel` line, apart from the sentence that says so.
11. Whenever my site file has a mistake or can't be read, I'm told that any earlier drawing is out
    of date.

## Other rules
- Clearances are rounded down to the centimeter, so a 9 m tower shows as 8.99. The ends of a low
  stretch are rounded outward to 0.1 m.
- A gap that's enough by less than 5 mm may be flagged. Two low stretches in a span are joined if
  the gap between them stays that close to the clearance.
- The clearance applies right up to the towers, so a tower or a ground anchor that's no taller than
  the clearance is flagged. A line that ends on the ground never passes.
- The cable is fastened at the end towers, so an upward pull on one is a note, and doesn't fail the
  plan.
- A cable that touches a tower without pressing on it counts as lifting off.
- On a tied-off line, a margin under 0.01 kN against overload or lift-off may be judged to fail.
- A tension that equals the allowed one passes, and a stiffness of just 20 times the tension is
  accepted. Two figures count as equal if they differ by under one part in a trillion, since
  decimals aren't exact in binary.
- The greatest tension is named at the highest tower top, or the first if several are level to
  within a millionth of a millimeter.
- On a tied-off line, if a span's worst clearance is at a tower, or on a survey point with the load
  right there, At and Load at both give that distance.
- If it takes the load to bring a tied-off cable's tension up to its stiffness, the span that has
  the load is named. So is a span that isn't traveled, if it ends at the highest tower. Those that
  aren't traveled are named last.
- I'm told of the limit on a tied-off line whatever keeps it from solving when held, even if it
  can't hold up the empty cable. A wrong answer from the C library doesn't count.
- In a span that isn't traveled, At is the first place where the empty cable is closest to the
  ground. Its dot on the drawing's graph is gray, so that it isn't taken for a load.
- A load that's on a tower puts all of its weight straight down on it.
- A tower's least and greatest forces are taken from at least 65 positions of the load in each span
  that's traveled. On a held line, the force along it can pass them in between, by around 0.1% of
  the tension, if the load weighs more than the tension.
- The force on an end tower is the cable's pull and the load's weight. It leaves out guys, a
  backstay and the counterweight itself.
- With a load of 0, the load's worst position means nothing.
- To judge whether labels overlap, a character is taken as 0.6 of the font size wide and one font
  size high. Text that holds a tower's name is taken at its width in DejaVu Sans, if that's more. A
  label is also moved if it's within 2 pixels of another, or of an axis's number, or if another
  tower's thin line would run through it. A curve may still cross a label.
- No number in a site file may be beyond a million either way, not even the stiffness. The cable's
  weight and the tension must be at least 0.001, and the load, the clearance and a tower's height at
  least 0.
- A line of the site file ends at any of Unicode's line breaks, including a lone carriage return.
- In a name's first word, an accented letter is one letter even if its accent was typed apart, so
  `Iñigo` is always a name.
- A name that begins like a number is refused even if a character that doesn't show, such as a
  no-break space, comes first. Other ways of writing a number, such as `１０`, count as names.
- A tower's number in the `travel` line is written in digits alone, so `2.0` and `+2` are refused.
- Two ground points can't be at the same distance, so a cliff needs a small step forward.
- A setting that's given twice is refused, and so is a drawing that would replace the site file.
- If a `tower` line has several mistakes, I'm told of the first of these: a unit after the height, a
  mistake in the distance, one in the height, and a name that begins like a number.
- A mistake in the site file is reported ahead of any trouble with the drawing's path.
