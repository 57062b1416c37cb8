import ./assumptions
import ./hyperbolic { Estimates }
import ./libm { Libm }
import ./sample_sites
import ./site
import ./whole_report { expect_report }

with Libm = Estimates {}

fn report_of(text: Str) -> Text { write(plan.solve(site.parse(text))) }

test "the report has every finding, and a verdict on each span and tower" {
  // By the handbook's parabola, the load sinks by about 2.07 m over the first rock, which leaves
  // 1.93 m, and by 2.75 m over the third.
  findings = """
    Cable 1 kg/m, held at 50 kN at tower 7 (East). Load 500 kg. Clearance 4 m.

    FAILS: this line can't be rigged as planned.
    TOO LOW: span 1-2, from 23.9 m to 25.9 m.
    TOO LOW: span 1-2, from 74.7 m to 75.3 m.
    TOO LOW: span 4-5, from 347.3 m to 353.2 m.
    LIFT-OFF: the cable lifts off tower 3 (First dip). The figures assume that it's held down there, against 18.61 kN.
    LIFT-OFF: the cable lifts off tower 5 (Second dip). The figures assume that it's held down there, against 16.72 kN.
    Note: the cable pulls end tower 1 (West) upward, by up to 9.31 kN.
    Note: the cable pulls end tower 7 (East) upward, by up to 4.49 kN.

    Worst clearance as the load travels, in meters
    Span   From     To  Clearance     At  Load at  Verdict
    1-2     0.0  100.0       1.93   25.0     25.0  TOO LOW
    2-3   100.0  200.0       9.99  200.0    200.0  ok
    3-4   200.0  300.0       9.99  200.0    200.0  ok
    4-5   300.0  400.0      -1.76  350.0    350.0  ON THE GROUND
    5-6   400.0  500.0      11.99  400.0    400.0  ok
    6-7   500.0  600.0      19.97  596.2    596.2  ok

    Force on each tower, in kN (along is toward the last tower)
                      Cable   Empty   Empty         Traveling         Traveling  Greatest
    Tower           tension   along    down             along              down     force  Verdict
    1 (West)          49.90   49.03   -9.31    49.03 to 49.70    -9.31 to -4.40     49.90  pulled up
    2                 50.10    0.00   20.61     -1.19 to 1.19    20.61 to 25.51     25.51  ok
    3 (First dip)     49.90    0.00  -18.61     -0.67 to 0.67  -18.61 to -13.71     18.61  LIFT-OFF
    4                 50.10    0.19   19.66     -0.92 to 1.38    19.66 to 24.57     24.57  ok
    5 (Second dip)    49.92    0.00  -16.72     -0.58 to 0.58  -16.72 to -11.82     16.72  LIFT-OFF
    6                 50.10    0.58   14.83     -0.18 to 1.69    14.83 to 19.73     19.74  ok
    7 (East)          50.00  -49.80   -4.49  -50.00 to -49.80     -4.49 to 0.42     50.00  pulled up
    """
  expect_report(sample_sites.troubled, findings, assumptions.held)
}

// Returns the words of the first span's row, for a level span over a rock.
fn row_over_rock(tension: Str, load_kg: F64, rock_x: F64, rock_y: F64) -> List<Text> {
  printed = report_of("""
    cable 1 kg/m
    tension {tension} at first
    load {load_kg} kg
    clearance 4 m
    tower 0 60
    tower 100 60
    ground 0 0
    ground {rock_x - 0.1} 0
    ground {rock_x} {rock_y}
    ground {rock_x + 0.1} 0
    ground 100 0
    """)
  row = printed.lines().first_where(text_line => text_line.starts_with("1-2"))
    else panic("there's no row")
  row.words().map(word => Text(word))
}

test "a cable is on the ground as soon as its clearance is negative" {
  // The cable gets down to 57.30 m.
  expect row_over_rock("50 kN", 500.0, 50.0, 57.28)[6..] == ["TOO", "LOW"]
  expect row_over_rock("50 kN", 500.0, 50.0, 57.32)[6..] == ["ON", "THE", "GROUND"]
}

test "in a slack span, the load's worst position isn't taken for the worst place" {
  row = row_over_rock("0.8 kN", 2.5, 5.0, 50.0)
  expect row[4] == "5.0" and row[5].to_float() is some(load_x) and 10.0 < load_x < 50.0
}

test "a line that would lift off if it were tied off passes with both cautions" {
  findings = """
    Cable 1.9 kg/m, held at 50 kN at tower 1. Load 1200 kg. Clearance 4 m.

    PASSES: the cable keeps its clearance everywhere, and stays on every tower.

    Worst clearance as the load travels, in meters
    Span   From     To  Clearance     At  Load at  Verdict
    1-2     0.0  200.0       8.16   99.9     99.8  ok
    2-3   200.0  400.0       8.16  300.1    300.2  ok

    Force on each tower, in kN (along is toward the last tower)
             Cable   Empty  Empty         Traveling      Traveling  Greatest
    Tower  tension   along   down             along           down     force  Verdict
    1        50.00   49.89   3.36    47.78 to 49.89  3.36 to 15.13     52.13  ok
    2        49.89    0.00   0.73     -1.45 to 1.45  0.73 to 12.50     12.50  ok
    3        50.00  -49.89   3.36  -49.89 to -47.78  3.36 to 15.13     52.13  ok
    """
  expect_report(sample_sites.dip, findings, assumptions.held)
}

test "a line of numbered towers that's on the ground fails with both cautions" {
  plateau = """
    cable 1.9 kg/m
    tension 50 kN at first
    load 1200 kg
    clearance 4 m
    tower 0 10 T10
    tower 200 10 m No. 11
    ground 0 20
    ground 200 20
    """
  findings = """
    Cable 1.9 kg/m, held at 50 kN at tower 1 (T10). Load 1200 kg. Clearance 4 m.

    FAILS: this line can't be rigged as planned.
    TOO LOW: span 1-2, from 24.7 m to 175.3 m.

    Worst clearance as the load travels, in meters
    Span  From     To  Clearance     At  Load at  Verdict
    1-2    0.0  200.0      -3.82  100.0    100.0  ON THE GROUND

    Force on each tower, in kN (along is toward the last tower)
                  Cable   Empty  Empty         Traveling      Traveling  Greatest
    Tower       tension   along   down             along           down     force  Verdict
    1 (T10)       50.00   49.97   1.86    48.18 to 49.97  1.86 to 13.63     51.79  ok
    2 (No. 11)    50.00  -49.97   1.86  -49.97 to -48.18  1.86 to 13.63     51.79  ok
    """
  expect_report(plateau, findings, assumptions.held)
}

test "a line with an anchor close behind each end has all of its figures" {
  findings = """
    Cable 1.9 kg/m, held at 150 kN at tower 1 (Anchor). Load 500 kg. Clearance 4 m.

    PASSES: the cable keeps its clearance everywhere, and stays on every tower.
    Note: the cable pulls end tower 1 (Anchor) upward, by up to 77.05 kN.
    Note: the cable pulls end tower 5 (Tailhold) upward, by up to 29.87 kN.

    Worst clearance as the load travels, in meters
    Span   From     To  Clearance     At  Load at  Verdict
    1-2     0.0   15.0       7.99    0.0      0.1  ok
    2-3    15.0  400.0      13.96   28.4     28.5  ok
    3-4   400.0  785.0      13.98  778.0    777.9  ok
    4-5   785.0  800.0       7.99  800.0    799.9  ok

    Force on each tower, in kN (along is toward the last tower)
                    Cable    Empty   Empty           Traveling         Traveling  Greatest
    Tower         tension    along    down               along              down     force  Verdict
    1 (Anchor)     150.00   128.70  -77.05    128.70 to 130.82  -77.05 to -72.15    150.00  pulled up
    2 (Landing)    150.17    17.67   43.82      17.67 to 19.87    43.82 to 48.72     51.98  ok
    3 (Knoll)      151.99     4.52   22.64        4.52 to 5.85    22.64 to 27.54     27.95  ok
    4 (Ridge)      153.04    -0.85   55.73       -1.86 to 0.03    55.73 to 60.63     60.64  ok
    5 (Tailhold)   152.98  -150.04  -29.87  -150.90 to -150.04  -29.87 to -24.96    152.98  pulled up
    """
  expect_report(sample_sites.anchored, findings, assumptions.held)
}

test "a line with close towers at its landing has all of its figures" {
  findings = """
    Cable 1.9 kg/m, held at 150 kN at tower 1. Load 500 kg. Clearance 4 m.

    PASSES: the cable keeps its clearance everywhere, and stays on every tower.

    Worst clearance as the load travels, in meters
    Span   From     To  Clearance     At  Load at  Verdict
    1-2     0.0   10.0      13.91    5.0      5.0  ok
    2-3    10.0   20.0      13.91   15.0     15.0  ok
    3-4    20.0  410.0       8.44  215.0    215.0  ok
    4-5   410.0  800.0       8.44  605.0    605.0  ok

    Force on each tower, in kN (along is toward the last tower)
             Cable    Empty  Empty           Traveling      Traveling  Greatest
    Tower  tension    along   down               along           down     force  Verdict
    1       150.00   150.00   0.09    149.92 to 150.00   0.09 to 5.00    150.08  ok
    2       150.00     0.00   0.19       -0.08 to 0.08   0.19 to 5.09      5.09  ok
    3       150.00    -0.04   3.73       -0.24 to 0.04   3.73 to 8.63      8.63  ok
    4       150.00     0.00   7.27       -0.20 to 0.20  7.27 to 12.17     12.17  ok
    5       150.00  -149.96   3.63  -149.96 to -149.76   3.63 to 8.54    150.20  ok
    """
  expect_report(sample_sites.landing, findings, assumptions.held)
}

test "in a span that isn't traveled, At is the very place where the empty cable is closest" {
  // The cable's slope is the ground's 0.01 at 50.9 m past the middle, where it sags by 3.671 m.
  printed = report_of("""
    cable 1 kg/m
    tension 50 kN at first
    load 500 kg
    clearance 4 m
    travel from tower 1 to tower 2
    tower 0 14
    tower 100 14
    tower 500 10
    ground 0 0
    ground 100 0
    ground 500 4
    """)
  expect printed.contains("\n2-3   100.0  500.0       7.81  350.9        -  not traveled\n")
}

test "names that only look like units are kept" {
  text = """
    cable 1.9 kg/m
    tension 82 kN at first
    load 1200 kg
    clearance 4 m
    tower 0 8 Yard
    tower 40 12 Footbridge
    tower 80 13 M
    tower 120 12 Inés
    tower 160 8 Hill foot
    ground 0 0
    ground 15 0
    ground 20 3
    ground 25 0
    ground 55 0
    ground 60 6
    ground 65 0
    ground 80 0
    ground 95 0
    ground 100 6
    ground 105 0
    ground 135 0
    ground 140 3
    ground 145 0
    ground 160 0
    """
  findings = """
    Cable 1.9 kg/m, held at 82 kN at tower 1 (Yard). Load 1200 kg. Clearance 4 m.

    PASSES: the cable keeps its clearance everywhere, and stays on every tower.
    Note: the cable pulls end tower 1 (Yard) upward, by up to 7.79 kN.
    Note: the cable pulls end tower 5 (Hill foot) upward, by up to 7.79 kN.

    Worst clearance as the load travels, in meters
    Span   From     To  Clearance     At  Load at  Verdict
    1-2     0.0   40.0       5.50   20.0     20.0  ok
    2-3    40.0   80.0       5.01   60.0     60.0  ok
    3-4    80.0  120.0       5.01  100.0    100.0  ok
    4-5   120.0  160.0       5.50  140.0    140.0  ok

    Force on each tower, in kN (along is toward the last tower)
                      Cable   Empty  Empty         Traveling      Traveling  Greatest
    Tower           tension   along   down             along           down     force  Verdict
    1 (Yard)          82.00   81.63  -7.79    81.63 to 82.00  -7.79 to 3.98     82.00  pulled up
    2 (Footbridge)    82.07    0.43   6.86     -0.17 to 2.44  6.86 to 18.63     18.63  ok
    3 (M)             82.09    0.00   4.85     -1.18 to 1.18  4.85 to 16.62     16.62  ok
    4 (Inés)          82.07   -0.43   6.86     -2.44 to 0.17  6.86 to 18.63     18.63  ok
    5 (Hill foot)     82.00  -81.63  -7.79  -82.00 to -81.63  -7.79 to 3.98     82.00  pulled up
    """
  expect_report(text, findings, assumptions.held)
}

test "names in capitals are kept as they're typed" {
  findings = """
    Cable 1.9 kg/m, held at 62 kN at tower 1 (LOWER MEADOW WORKSHOP). Load 1200 kg. Clearance 4 m.

    PASSES: the cable keeps its clearance everywhere, and stays on every tower.
    Note: the cable pulls end tower 1 (LOWER MEADOW WORKSHOP) upward, by up to 12.07 kN.

    Worst clearance as the load travels, in meters
    Span  From     To  Clearance     At  Load at  Verdict
    1-2    0.0   10.0      11.99    0.0      0.0  ok
    2-3   10.0  200.0       5.07  100.0    100.0  ok

    Force on each tower, in kN (along is toward the last tower)
                                  Cable   Empty   Empty         Traveling        Traveling  Greatest
    Tower                       tension   along    down             along             down     force  Verdict
    1 (LOWER MEADOW WORKSHOP)     62.00   60.81  -12.07    60.81 to 62.00  -12.07 to -0.30     62.00  pulled up
    2 (LOWER MEADOW ROAD HEAD)    62.04    1.20   14.03     -0.23 to 4.42   14.03 to 25.80     25.82  ok
    3                             62.04  -62.01    1.77  -62.01 to -60.58    1.77 to 13.54     63.47  ok
    """
  expect_report(sample_sites.capitals, findings, assumptions.held)
}

test "a line that's held at its last tower has each kind of verdict on its spans and towers" {
  text = """
    cable 1.6 kg/m
    tension 61 kN at last
    load 900 kg
    clearance 4 m
    tower 0 12 Road
    tower 120 16
    tower 200 9 Gully
    tower 300 18
    ground 0 50
    ground 36 50
    ground 40 57.3
    ground 44 50
    ground 76 50
    ground 80 59.2
    ground 84 50
    ground 120 50
    ground 156 49
    ground 160.0 52.996
    ground 164 49
    ground 200 48
    ground 246 50
    ground 250.0 61.097
    ground 254 50
    ground 300 50
    """
  findings = """
    Cable 1.6 kg/m, held at 61 kN at tower 4. Load 900 kg. Clearance 4 m.

    FAILS: this line can't be rigged as planned.
    TOO LOW: span 1-2, from 38.7 m to 41.3 m.
    TOO LOW: span 1-2, from 78.7 m to 81.2 m.
    TOO LOW: span 3-4, from 247.5 m to 252.3 m.
    LIFT-OFF: the cable lifts off tower 3 (Gully). The figures assume that it's held down there, against 12.05 kN.
    Note: the cable pulls end tower 1 (Road) upward, by up to 1.09 kN.

    Worst clearance as the load travels, in meters
    Span   From     To  Clearance     At  Load at  Verdict
    1-2     0.0  120.0       1.16   80.0     80.0  TOO LOW
    2-3   120.0  200.0       5.36  160.0    160.0  ok
    3-4   200.0  300.0      -2.59  250.0    250.0  ON THE GROUND

    Force on each tower, in kN (along is toward the last tower)
                 Cable   Empty   Empty         Traveling        Traveling  Greatest
    Tower      tension   along    down             along             down     force  Verdict
    1 (Road)     60.91   60.90   -1.09    60.42 to 60.91    -1.09 to 7.74     61.39  pulled up
    2            60.97   -0.38   10.41     -2.05 to 0.67   10.41 to 19.24     19.24  ok
    3 (Gully)    60.83    0.03  -12.05     -0.28 to 0.31  -12.05 to -3.22     12.05  LIFT-OFF
    4            61.00  -60.54    7.45  -60.54 to -58.88    7.45 to 16.28     62.69  ok
    """
  expect_report(text, findings, assumptions.held)
}
