# Reviews

## 2027-01-07, at 17f453a
One bug, in reading the site file. I found none in the figures.

### Bug: a height in feet is taken for meters if a comma follows the unit, and a bad line passes

    cable 1.9 kg/m
    tension 62 kN at first
    load 1200 kg
    clearance 4 m
    tower 0 20 ft, Landing
    tower 100 20 ft, Knoll
    ground 0 0
    ground 100 0

**Right answer:** exit 2, with `line 5: the height must be in meters`, as it gives without the
commas. NOTES.md says that a name that starts with another unit, such as `ft`, is refused.

**What it did:** exit 0 and PASSES, with 14.84 m of clearance, for 20 m towers named `ft, Landing`
and `ft, Knoll`. The real line, with 6.096 m towers, has 0.93 m, and is TOO LOW from 11.4 m to
88.6 m. It does the same with `feet; Landing` and `cm: Landing`, and with a no-break space before or
after `ft`.

### For the owner to decide
1. **Should more ways of writing a unit be refused?** `20 foot`, `20 (ft)`, `20 in` and `20 inches`
   are each read as 20 m and a name, so the line above passes with them too. `foot` is let through on
   purpose, since it could start a name. The report never shows a tower's height, so the odd name is
   the only sign.
2. **Should a span that isn't traveled fail the line?** This is the open question in NOTES.md, and
   it will come up whenever the tail is anchored low. Give the site above two 12 m towers,
   `tower 130 1 Stump`, `ground 130 0` and `travel from tower 1 to tower 2`. The one span that's used
   has 6.84 m, but the line FAILS, TOO LOW from 121.7 m to 130.0 m. No tension can cure that.
3. **Is the limit on a slack, tied-off line still wanted?** You asked for it, but it refuses a line
   that would work, with a reason that's only true of a held one. Take a level 30 m span between 4 m
   towers, with 0.3 kg/m, 120 kg and a stiffness of 3000 kN. Tied off at 0.9 kN, it passes with
   2.87 m, and the load raises the tension to 8.14 kN. At 0.7 kN there's no plan: "the tension is too
   low to hold up the load at 3.3 m".

### What I tried
- **1,160 random lines against a model that I wrote apart from the program:** held and tied off, with
  and without `travel` and `strength`, with spans of 0.5 m to 2 km, steep slopes, and loads from none
  to more than the tension. 160 of them were from 1% under to 30% over the least tension that solves.
  No clearance was overstated, and no low stretch, lift-off, overload or unsolved span was missed.
  The forces agreed, except that on four held lines the range along a tower fell short by up to 0.06%
  of the tension, as NOTES.md allows.
- **Odd sites:** towers a millimeter apart and closer, a near-vertical span, numbers at their limits,
  a tower just as tall as the clearance, bad `travel` lines, and names with markup, control
  characters and other scripts. Nothing panicked, and every drawing that I parsed was well-formed.
  `20 −3` and `20 ,5` give names, as you've settled.
- **Files:** empty, doubled, not UTF-8, and piped in; the report and the drawing given as the site;
  a drawing that's a link to the site; a full disk. Each was read rightly or refused. A file that's
  cut short inside its last number is read as it stands, since nothing could show that.
- **Time:** tied off, 10 uneven towers took 6 s, 30 took 42 s, 50 took 79 s and 100 took 197 s, with
  three runs at once. Held, 100 took 12 s. Two tied-off spans over ground shaped to the load's path
  took 9 s.
- **Not tried:** looking at a drawing, since there was no SVG renderer.

## 2027-01-07, at c15ff3b
A second review, of what the first left out. I found no new bug. The first one's bug is still there.

### For the owner to decide
1. **Should a stray number be refused after other spellings of `m`?** `tower 0 20 m 10` is refused,
   but `20 meters 10`, `20 M 10`, `20 m. 10` and `20 m, 10` are each read as a 20 m tower with a
   name. Take the cable, tension, load and clearance of the bug above, level ground at elevation 20,
   and two 10 m towers 200 m apart, with the elevation copied in by mistake: `tower 0 20 meters 10`.
   It PASSES with 8.90 m, and the real line is ON THE GROUND, at -1.10 m. That follows your rule on
   names, and `M 10` could be a real one, but it's the slip that rule 8 in NOTES.md is meant to stop.
2. **Should a mistake in the site file warn that the old drawing is out of date?** Plan a line, change
   its load to `load 2400kg`, and run it again. It exits with 2 and names the line, but says nothing
   of the earlier drawing, which stays, with its verdict. A line that won't solve does warn of that.
3. **Is 0.6 of the font size wide enough for a character?** It's your rule, and it's kept, but
   capitals are wider. Name two towers, 10 m apart on a 200 m line, `LOWER MEADOW WORKSHOP` and
   `LOWER MEADOW ROAD HEAD`. In DejaVu Sans, the first name's `)` is written over the second tower's
   number. Chinese and Japanese characters are wider still, but there's no font here to see them in.
4. **Do ten tied-off towers have to take under 30 seconds on a very long line?** You asked for 30,
   and README.md says up to 20. Ten 130 m towers, 1000 m apart on an even 30% slope, took 34 to 36 s
   in four runs, nearly all of it processor time. That's with 0.25 kg/m, 15 kN at last, 1000 kg and a
   stiffness of 5000 kN. Other lines with spans of 600 m to 1000 m took 22 to 29 s of processor time,
   and an ordinary one took 6 s.

### What I tried
- **660 random lines, each also mirrored,** and most moved too, by up to 900 km along and 4,800 m up.
  They were held and tied off, with and without `travel`, and some had a cliff. Each pair gave the
  same exit code, verdicts and unsolved spans, and the same figures to 0.01. Where I added travel over
  the whole line, only the first line changed.
- **Where things are said to be, and false alarms,** on those lines, against a model of my own. With
  the load at Load at, the gap at At was the printed clearance, to 2 cm. Each flagged stretch ended
  where the cable does come within 7 mm of the clearance.
- **The drawing.** I rendered three with librsvg and looked at them, including crowded towers and
  spans that aren't traveled. They agreed with their reports. The 12 MB drawing of a 200,000-point
  survey loads. On 160 of the random lines, the lowest curve was nowhere drawn over 1.5 pixels too
  high at the places that I sampled.
- **A bad C library, in a copy of the built program.** With the wrong function linked in, every span
  was named, with exit 3. With the library's process killed during a run, it stopped with no report
  and no drawing, and with exit 101, which README.md doesn't list. Without main.foreign, it says so.
- **The command:** missing and extra arguments, folders for files, a drawing sent to a pipe or over
  the site on standard input, the program run through a link, and six runs saving one drawing at
  once. Each worked or was refused. If the report is redirected to the drawing's own file, it's lost
  without a word.
- **60 random tied-off lines of ten towers** all solved.
