# Reviews

## 2027-01-07, at 17f453a
One bug, in reading the site file. I found none in the figures.

### Bug: a height in feet is taken for meters if a comma follows the unit, and a bad line passes

    cable 1.9 kg/m
    tension 62 kN at first
    load 1200 kg
    clearance 4 m
    tower 0 20 ft, Landing
    tower 100 20 ft, Knoll
    ground 0 0
    ground 100 0

**Right answer:** exit 2, with `line 5: the height must be in meters`, as it gives without the
commas. NOTES.md says that a name that starts with another unit, such as `ft`, is refused.

**What it did:** exit 0 and PASSES, with 14.84 m of clearance, for 20 m towers named `ft, Landing`
and `ft, Knoll`. The real line, with 6.096 m towers, has 0.93 m, and is TOO LOW from 11.4 m to
88.6 m. It does the same with `feet; Landing` and `cm: Landing`, and with a no-break space before or
after `ft`.

### For the owner to decide
1. **Should more ways of writing a unit be refused?** `20 foot`, `20 (ft)`, `20 in` and `20 inches`
   are each read as 20 m and a name, so the line above passes with them too. `foot` is let through on
   purpose, since it could start a name. The report never shows a tower's height, so the odd name is
   the only sign.
2. **Should a span that isn't traveled fail the line?** This is the open question in NOTES.md, and
   it will come up whenever the tail is anchored low. Give the site above two 12 m towers,
   `tower 130 1 Stump`, `ground 130 0` and `travel from tower 1 to tower 2`. The one span that's used
   has 6.84 m, but the line FAILS, TOO LOW from 121.7 m to 130.0 m. No tension can cure that.
3. **Is the limit on a slack, tied-off line still wanted?** You asked for it, but it refuses a line
   that would work, with a reason that's only true of a held one. Take a level 30 m span between 4 m
   towers, with 0.3 kg/m, 120 kg and a stiffness of 3000 kN. Tied off at 0.9 kN, it passes with
   2.87 m, and the load raises the tension to 8.14 kN. At 0.7 kN there's no plan: "the tension is too
   low to hold up the load at 3.3 m".

### What I tried
- **1,160 random lines against a model that I wrote apart from the program:** held and tied off, with
  and without `travel` and `strength`, with spans of 0.5 m to 2 km, steep slopes, and loads from none
  to more than the tension. 160 of them were from 1% under to 30% over the least tension that solves.
  No clearance was overstated, and no low stretch, lift-off, overload or unsolved span was missed.
  The forces agreed, except that on four held lines the range along a tower fell short by up to 0.06%
  of the tension, as NOTES.md allows.
- **Odd sites:** towers a millimeter apart and closer, a near-vertical span, numbers at their limits,
  a tower just as tall as the clearance, bad `travel` lines, and names with markup, control
  characters and other scripts. Nothing panicked, and every drawing that I parsed was well-formed.
  `20 −3` and `20 ,5` give names, as you've settled.
- **Files:** empty, doubled, not UTF-8, and piped in; the report and the drawing given as the site;
  a drawing that's a link to the site; a full disk. Each was read rightly or refused. A file that's
  cut short inside its last number is read as it stands, since nothing could show that.
- **Time:** tied off, 10 uneven towers took 6 s, 30 took 42 s, 50 took 79 s and 100 took 197 s, with
  three runs at once. Held, 100 took 12 s. Two tied-off spans over ground shaped to the load's path
  took 9 s.
- **Not tried:** looking at a drawing, since there was no SVG renderer.
