// The owner's reports for lines that are tied off.
import ./assumptions
import ./hyperbolic { Estimates }
import ./libm { Libm }
import ./plan
import ./report
import ./site
import ./whole_report { expect_report }

with Libm = Estimates {}

test "a tied-off span passes over a rock, within its strength" {
  text = """
    cable 1.9 kg/m
    tension 58 kN at first
    load 1000 kg
    clearance 4 m
    tied with stiffness 21000 kN
    strength 420 kN factor 3
    tower 0 12
    tower 200 12
    ground 0 100
    ground 60 75
    ground 100 98
    ground 140 75
    ground 200 100
    """
  findings = """
    Cable 1.9 kg/m, tied off at 58 kN at tower 1. Load 1000 kg. Clearance 4 m. Stiffness 21000 kN. Strength 420 kN, safety factor 3.

    PASSES: the cable keeps its clearance everywhere, and stays on every tower.
    Greatest tension: 94.67 kN at tower 1. Allowed: 140.00 kN.

    Worst clearance as the load travels, in meters
    Span  From     To  Clearance     At  Load at  Verdict
    1-2    0.0  200.0       7.81  100.0    100.0  ok

    Force on each tower, in kN (along is toward the last tower)
                    Cable   Empty  Empty         Traveling      Traveling  Greatest
    Tower         tension   along   down             along           down     force  Verdict
    1      58.00 to 94.67   57.97   1.86    56.84 to 94.43  1.86 to 11.67     94.67  ok
    2      58.00 to 94.67  -57.97   1.86  -94.43 to -56.84  1.86 to 11.67     94.67  ok
    """
  expect_report(text, findings, assumptions.tied_with_strength)
}

test "a load two spans away lifts a tied-off cable off a tower" {
  text = """
    cable 1.9 kg/m
    tension 49 kN at first
    load 1230 kg
    clearance 4 m
    tied with stiffness 21000 kN
    tower 0 12
    tower 60 10
    tower 120 12
    tower 420 14
    ground 0 100
    ground 30 85
    ground 60 101.5
    ground 90 85
    ground 120 100
    ground 270 20
    ground 420 98
    """
  findings = """
    Cable 1.9 kg/m, tied off at 49 kN at tower 1. Load 1230 kg. Clearance 4 m. Stiffness 21000 kN.

    FAILS: this line can't be rigged as planned.
    LIFT-OFF: the cable lifts off tower 2. The figures assume that it's held down there, against 0.40 kN.
    Greatest tension: 91.29 kN at tower 1.

    Worst clearance as the load travels, in meters
    Span   From     To  Clearance     At  Load at  Verdict
    1-2     0.0   60.0       9.99   60.0     60.0  ok
    2-3    60.0  120.0       9.99   60.0     60.0  ok
    3-4   120.0  420.0      11.99  120.0    120.0  ok

    Force on each tower, in kN (along is toward the last tower)
                    Cable   Empty  Empty         Traveling       Traveling  Greatest
    Tower         tension   along   down             along            down     force  Verdict
    1      49.00 to 91.29   48.99   0.97    47.30 to 91.28   0.97 to 13.03     91.29  ok
    2      48.99 to 91.28    0.00   0.30     -1.50 to 1.50  -0.40 to 12.36     12.36  LIFT-OFF
    3      49.00 to 91.29   -0.07   3.76     -2.18 to 1.62   3.76 to 15.83     15.83  ok
    4      49.00 to 91.29  -48.92   2.80  -90.86 to -46.81   2.80 to 14.86     91.29  ok
    """
  expect_report(text, findings, assumptions.tied)
}

test "a tied-off hillside is too low and overloaded" {
  text = """
    cable 1.9 kg/m
    tension 70 kN at last
    load 2520 kg
    clearance 5 m
    tied with stiffness 21000 kN
    strength 360 kN factor 3
    tower 0 8
    tower 160 12
    tower 400 10
    ground 0 100
    ground 80 70
    ground 160 150
    ground 220 125
    ground 260 165.3
    ground 300 140
    ground 400 200
    """
  findings = """
    Cable 1.9 kg/m, tied off at 70 kN at tower 3. Load 2520 kg. Clearance 5 m. Stiffness 21000 kN. Strength 360 kN, safety factor 3.

    FAILS: this line can't be rigged as planned.
    TOO LOW: span 2-3, from 259.1 m to 260.9 m.
    OVERLOADED: the tension is more than the cable's strength allows.
    Note: the cable pulls end tower 1 upward, by up to 39.99 kN.
    Greatest tension: 131.37 kN at tower 3. Allowed: 120.00 kN.

    Worst clearance as the load travels, in meters
    Span   From     To  Clearance     At  Load at  Verdict
    1-2     0.0  160.0       7.99    0.0      0.0  ok
    2-3   160.0  400.0       4.30  260.0    260.0  TOO LOW

    Force on each tower, in kN (along is toward the last tower)
                     Cable   Empty   Empty          Traveling       Traveling  Greatest
    Tower          tension   along    down              along            down     force  Verdict
    1      68.10 to 129.47   64.98  -20.36    64.98 to 123.14  -39.99 to 4.35    129.47  pulled up
    2      69.11 to 130.47    3.18   12.15      2.82 to 13.64  12.15 to 38.67     39.10  ok
    3      70.00 to 131.37  -68.17   15.92  -125.40 to -59.42  15.92 to 43.46    131.37  ok
    """
  expect_report(text, findings, assumptions.tied_with_strength)
}

test "At and Load at both give the tower, though the ground hardly falls away from it" {
  text = """
    cable 4.6 kg/m
    tension 59.656 kN at first
    load 41.7 kg
    clearance 6.4 m
    tied with stiffness 2454.372 kN
    tower 0 8
    tower 172 13
    tower 456 7
    ground 0 492
    ground 172 496.9
    ground 205.1 505.7
    ground 306.4 536.6
    ground 456 616.5
    """
  printed = report.write(plan.solve(site.parse(text)))
  row = printed.lines().first_where(text_line => text_line.starts_with("2-3 "))
    else panic("{printed}")
  expect row.words().list().join(" ") == "2-3 172.0 456.0 6.99 456.0 456.0 ok"
}
