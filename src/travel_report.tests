// The owner's reports for lines where the load travels only part of the way.
import ./assumptions
import ./hyperbolic { Estimates }
import ./libm { Libm }
import ./whole_report { expect_report }

with Libm = Estimates {}

test "the load stops short of a tail span" {
  text = """
    cable 1.9 kg/m
    tension 62 kN at first
    load 1200 kg
    clearance 6 m
    travel from tower 1 to tower 2
    tower 0 12 Landing
    tower 120 14 Knoll
    tower 360 14 Tail
    ground 0 100
    ground 50 104
    ground 60 109.3
    ground 70 108
    ground 120 118
    ground 220 116
    ground 240 128.099
    ground 260 120
    ground 360 140
    """
  findings = """
    Cable 1.9 kg/m, held at 62 kN at tower 1 (Landing). Load 1200 kg. Clearance 6 m. The load travels from tower 1 (Landing) to tower 2 (Knoll).

    PASSES: the cable keeps its clearance everywhere, and stays on every tower.
    Note: the cable pulls end tower 1 (Landing) upward, by up to 9.09 kN.

    Worst clearance as the load travels, in meters
    Span   From     To  Clearance     At  Load at  Verdict
    1-2     0.0  120.0       6.34   60.0     60.0  ok
    2-3   120.0  360.0      12.73  240.0        -  not traveled

    Force on each tower, in kN (along is toward the last tower)
                   Cable   Empty  Empty         Traveling      Traveling  Greatest
    Tower        tension   along   down             along           down     force  Verdict
    1 (Landing)    62.00   61.33  -9.09    61.33 to 62.00  -9.09 to 2.68     62.00  pulled up
    2 (Knoll)      62.37    0.95   7.89      0.95 to 4.01  7.89 to 19.66     19.68  ok
    3 (Tail)       62.78  -62.28   7.96  -62.28 to -62.28   7.96 to 7.96     62.78  ok
    """
  expect_report(text, findings, assumptions.held)
}

test "a low stretch is flagged between two spans that aren't traveled" {
  text = """
    travel from tower 2 to tower 3
    cable 1.9 kg/m
    tension 71 kN at last
    load 1500 kg
    clearance 5 m
    tower 0 9
    tower 60 14
    tower 220 15
    tower 300 9
    ground 0 200
    ground 25 199
    ground 30 204.493
    ground 35 199
    ground 60 200
    ground 138 190
    ground 140 202.701
    ground 142 190
    ground 220 200
    ground 255 199
    ground 260 204.601
    ground 265 199
    ground 300 200
    """
  findings = """
    Cable 1.9 kg/m, held at 71 kN at tower 4. Load 1500 kg. Clearance 5 m. The load travels from tower 2 to tower 3.

    FAILS: this line can't be rigged as planned.
    TOO LOW: span 2-3, from 139.6 m to 140.4 m.
    Note: the cable pulls end tower 1 upward, by up to 5.34 kN.
    Note: the cable pulls end tower 4 upward, by up to 4.57 kN.

    Worst clearance as the load travels, in meters
    Span   From     To  Clearance     At  Load at  Verdict
    1-2     0.0   60.0       6.88   30.0        -  not traveled
    2-3    60.0  220.0       2.60  140.0    140.0  TOO LOW
    3-4   220.0  300.0       7.18  260.0        -  not traveled

    Force on each tower, in kN (along is toward the last tower)
             Cable   Empty  Empty         Traveling       Traveling  Greatest
    Tower  tension   along   down             along            down     force  Verdict
    1        71.00   70.80  -5.34    70.80 to 70.80  -5.34 to -5.34     71.00  pulled up
    2        71.09    0.29   7.51     -1.43 to 0.29   7.51 to 22.22     22.22  ok
    3        71.11   -0.23   8.00     -0.23 to 1.66   8.00 to 22.71     22.71  ok
    4        71.00  -70.85  -4.57  -70.85 to -70.85  -4.57 to -4.57     71.00  pulled up
    """
  expect_report(text, findings, assumptions.held)
}

test "a tied-off line is strong enough for a load in its short span" {
  text = """
    cable 1.9 kg/m
    tension 51 kN at first
    load 1200 kg
    clearance 4 m
    tied with stiffness 21000 kN
    strength 240 kN factor 3
    travel from tower 1 to tower 2
    tower 0 12
    tower 80 17
    tower 380 12
    ground 0 0
    ground 35 0
    ground 40 4.501
    ground 45 0
    ground 80 0
    ground 220 -5
    ground 230 3.997
    ground 240 -5
    ground 380 0
    """
  findings = """
    Cable 1.9 kg/m, tied off at 51 kN at tower 1. Load 1200 kg. Clearance 4 m. Stiffness 21000 kN. Strength 240 kN, safety factor 3. The load travels from tower 1 to tower 2.

    PASSES: the cable keeps its clearance everywhere, and stays on every tower.
    Note: the cable pulls end tower 1 upward, by up to 2.44 kN.
    Greatest tension: 66.90 kN at tower 2. Allowed: 80.00 kN.

    Worst clearance as the load travels, in meters
    Span  From     To  Clearance     At  Load at  Verdict
    1-2    0.0   80.0       6.22   40.0     40.0  ok
    2-3   80.0  380.0       6.38  230.0        -  not traveled

    Force on each tower, in kN (along is toward the last tower)
                    Cable   Empty  Empty         Traveling      Traveling  Greatest
    Tower         tension   along   down             along           down     force  Verdict
    1      51.00 to 66.81   50.94  -2.44    50.15 to 66.76  -2.44 to 9.33     66.81  pulled up
    2      51.09 to 66.90    0.02   7.58      0.02 to 2.21  7.58 to 19.35     19.35  ok
    3      51.00 to 66.81  -50.96   1.95  -66.79 to -50.96   1.68 to 1.95     66.81  ok
    """
  expect_report(text, findings, assumptions.tied_with_strength)
}

test "a tied-off line is overloaded by a load in its long span" {
  text = """
    cable 1.9 kg/m
    tension 55 kN at first
    load 1200 kg
    clearance 4 m
    tied with stiffness 21000 kN
    strength 240 kN factor 3
    travel from tower 2 to tower 3
    tower 0 12
    tower 80 17
    tower 380 12
    ground 0 0
    ground 35 0
    ground 40 6.5
    ground 45 0
    ground 80 0
    ground 150 -12
    ground 220 -12
    ground 230 -3.003
    ground 240 -12
    ground 310 -12
    ground 380 0
    """
  findings = """
    Cable 1.9 kg/m, tied off at 55 kN at tower 1. Load 1200 kg. Clearance 4 m. Stiffness 21000 kN. Strength 240 kN, safety factor 3. The load travels from tower 2 to tower 3.

    FAILS: this line can't be rigged as planned.
    OVERLOADED: the tension is more than the cable's strength allows.
    Note: the cable pulls end tower 1 upward, by up to 5.25 kN.
    Greatest tension: 96.19 kN at tower 2. Allowed: 80.00 kN.

    Worst clearance as the load travels, in meters
    Span  From     To  Clearance     At  Load at  Verdict
    1-2    0.0   80.0       7.72   40.0        -  not traveled
    2-3   80.0  380.0       6.08  230.0    230.0  ok

    Force on each tower, in kN (along is toward the last tower)
                    Cable   Empty  Empty         Traveling       Traveling  Greatest
    Tower         tension   along   down             along            down     force  Verdict
    1      55.00 to 96.09   54.93  -2.69    54.93 to 95.95  -5.25 to -2.69     96.09  pulled up
    2      55.09 to 96.19    0.03   7.89     -1.96 to 0.04   7.89 to 20.10     20.14  ok
    3      55.00 to 96.09  -54.97   1.88  -95.83 to -53.34   1.88 to 13.65     96.09  ok
    """
  expect_report(text, findings, assumptions.tied_with_strength)
}

test "a tail span needn't be able to hold up the load" {
  text = """
    cable 3 kg/m
    tension 21.4 kN at first
    load 1800 kg
    clearance 3 m
    travel from tower 1 to tower 2
    tower 0 20
    tower 40 20
    tower 840 20
    ground 0 0
    ground 18 0
    ground 20 4.993
    ground 22 0
    ground 40 0
    ground 60 -60
    ground 200 -200
    ground 420 -200
    ground 440 -129.999
    ground 460 -200
    ground 680 -200
    ground 820 -60
    ground 840 0
    """
  findings = """
    Cable 3 kg/m, held at 21.4 kN at tower 1. Load 1800 kg. Clearance 3 m. The load travels from tower 1 to tower 2.

    PASSES: the cable keeps its clearance everywhere, and stays on every tower.

    Worst clearance as the load travels, in meters
    Span  From     To  Clearance     At  Load at  Verdict
    1-2    0.0   40.0       5.46   20.0     20.0  ok
    2-3   40.0  840.0       7.91  440.0        -  not traveled

    Force on each tower, in kN (along is toward the last tower)
             Cable   Empty  Empty         Traveling       Traveling  Greatest
    Tower  tension   along   down             along            down     force  Verdict
    1        21.40   21.39   0.59    14.88 to 21.39   0.59 to 18.24     28.11  ok
    2        21.40   -4.17  13.29     -4.17 to 2.34  13.29 to 30.95     31.23  ok
    3        21.40  -17.22  12.71  -17.22 to -17.22  12.71 to 12.71     21.40  ok
    """
  expect_report(text, findings, assumptions.held)
}

test "a tail anchor that's too low fails the line, though its span isn't traveled" {
  text = """
    cable 1.9 kg/m
    tension 68 kN at first
    load 1200 kg
    clearance 4 m
    travel from tower 1 to tower 2
    tower 0 12
    tower 100 12
    tower 130 2 Stump
    ground 0 0
    ground 45 0
    ground 50 1
    ground 55 0
    ground 130 0
    """
  findings = """
    Cable 1.9 kg/m, held at 68 kN at tower 1. Load 1200 kg. Clearance 4 m. The load travels from tower 1 to tower 2.

    FAILS: this line can't be rigged as planned.
    TOO LOW: span 2-3, from 123.9 m to 130.0 m.
    Note: the cable pulls end tower 3 (Stump) upward, by up to 21.18 kN.

    Worst clearance as the load travels, in meters
    Span   From     To  Clearance     At  Load at  Verdict
    1-2     0.0  100.0       6.30   50.0     50.0  ok
    2-3   100.0  130.0       1.99  130.0        -  not traveled

    Force on each tower, in kN (along is toward the last tower)
                 Cable   Empty   Empty         Traveling         Traveling  Greatest
    Tower      tension   along    down             along              down     force  Verdict
    1            68.00   67.99    0.93    66.83 to 67.99     0.93 to 12.70     69.17  ok
    2            68.00   -3.57   22.70    -3.57 to -2.40    22.70 to 34.47     34.65  ok
    3 (Stump)    67.81  -64.42  -21.18  -64.42 to -64.42  -21.18 to -21.18     67.81  pulled up
    """
  expect_report(text, findings, assumptions.held)
}

test "a tied-off line fails for a rock under a span that isn't traveled" {
  text = """
    cable 1.9 kg/m
    tension 52.1 kN at last
    load 800 kg
    clearance 4 m
    tied with stiffness 21000 kN
    travel from tower 2 to tower 3
    tower 0 10 Tail
    tower 150 16
    tower 240 12
    ground 0 0
    ground 71 0
    ground 75.0 8.595
    ground 79 0
    ground 150 0
    ground 191 0
    ground 195.0 3.997
    ground 199 0
    ground 240 0
    """
  findings = """
    Cable 1.9 kg/m, tied off at 52.1 kN at tower 3. Load 800 kg. Clearance 4 m. Stiffness 21000 kN. The load travels from tower 2 to tower 3.

    FAILS: this line can't be rigged as planned.
    TOO LOW: span 1-2, from 74.7 m to 75.3 m.
    Note: the cable pulls end tower 1 (Tail) upward, by up to 1.30 kN.
    Note: the cable pulls end tower 3 upward, by up to 1.48 kN.
    Greatest tension: 67.54 kN at tower 2.

    Worst clearance as the load travels, in meters
    Span   From     To  Clearance     At  Load at  Verdict
    1-2     0.0  150.0       3.39   75.0        -  not traveled
    2-3   150.0  240.0       7.09  195.0    195.0  ok

    Force on each tower, in kN (along is toward the last tower)
                       Cable   Empty  Empty         Traveling       Traveling  Greatest
    Tower            tension   along   down             along            down     force  Verdict
    1 (Tail)  52.06 to 67.43   52.06  -0.68    52.06 to 67.42  -1.30 to -0.68     67.43  pulled up
    2         52.17 to 67.54    0.02   6.64     -1.03 to 0.02   6.64 to 14.48     14.48  ok
    3         52.10 to 67.47  -52.08  -1.48  -67.44 to -51.71   -1.48 to 6.37     67.47  pulled up
    """
  expect_report(text, findings, assumptions.tied)
}

test "the load travels the whole line, in a file with comments and carriage returns" {
  text = """
    cable 2.2 kg/m
    tension 50 kN at first
    load 600 kg
    clearance 3.5 m
    travel from tower 1 to tower 3
    tower -40 11
    tower 60 15 m Spar  # the big fir
    tower 180 11
    ground -40 20
    ground 5 20  # the road\rground 10.0 23.998
    ground 15 20
    ground 60 20
    ground 115 20
    ground 120.0 24.499
    ground 125 20
    ground 180 20
    """
  findings = """
    Cable 2.2 kg/m, held at 50 kN at tower 1. Load 600 kg. Clearance 3.5 m. The load travels from tower 1 to tower 3.

    PASSES: the cable keeps its clearance everywhere, and stays on every tower.
    Note: the cable pulls end tower 1 upward, by up to 0.92 kN.
    Note: the cable pulls end tower 3 upward, by up to 0.37 kN.

    Worst clearance as the load travels, in meters
    Span   From     To  Clearance     At  Load at  Verdict
    1-2   -40.0   60.0       5.50   10.0     10.0  ok
    2-3    60.0  180.0       4.17  120.0    120.0  ok

    Force on each tower, in kN (along is toward the last tower)
                Cable   Empty  Empty         Traveling      Traveling  Greatest
    Tower     tension   along   down             along           down     force  Verdict
    1           50.00   49.99  -0.92    49.75 to 50.00  -0.92 to 4.96     50.24  pulled up
    2 (Spar)    50.09    0.01   6.04     -0.68 to 0.71  6.04 to 11.93     11.93  ok
    3           50.00  -50.00  -0.37  -50.00 to -49.70  -0.37 to 5.51     50.30  pulled up
    """
  expect_report(text.replace("\n", "\r\n"), findings, assumptions.held)
}
