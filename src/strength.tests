// How a cable's strength is judged, and what the report and the drawing say of it.
import ./assumptions
import ./hyperbolic { Estimates }
import ./libm { Libm }
import ./plan
import ./sample_sites
import ./site
import ./whole_report { expect_report }
import ./wording

with Libm = Estimates {}

test "a tension that equals the allowed one passes" {
  text = sample_sites.dip + "\nstrength 150 kN factor 3"
  findings = """
    Cable 1.9 kg/m, held at 50 kN at tower 1. Load 1200 kg. Clearance 4 m. Strength 150 kN, safety factor 3.

    PASSES: the cable keeps its clearance everywhere, and stays on every tower.
    Greatest tension: 50.00 kN at tower 1. Allowed: 50.00 kN.

    Worst clearance as the load travels, in meters
    Span   From     To  Clearance     At  Load at  Verdict
    1-2     0.0  200.0       8.16   99.9     99.8  ok
    2-3   200.0  400.0       8.16  300.1    300.2  ok

    Force on each tower, in kN (along is toward the last tower)
             Cable   Empty  Empty         Traveling      Traveling  Greatest
    Tower  tension   along   down             along           down     force  Verdict
    1        50.00   49.89   3.36    47.78 to 49.89  3.36 to 15.13     52.13  ok
    2        49.89    0.00   0.73     -1.45 to 1.45  0.73 to 12.50     12.50  ok
    3        50.00  -49.89   3.36  -49.89 to -47.78  3.36 to 15.13     52.13  ok
    """
  expect_report(text, findings, assumptions.held_with_strength)
}

test "a cable is overloaded at its highest tower, though not where it's held" {
  text = sample_sites.anchored + "\nstrength 456 kN factor 3"
  findings = """
    Cable 1.9 kg/m, held at 150 kN at tower 1 (Anchor). Load 500 kg. Clearance 4 m. Strength 456 kN, safety factor 3.

    FAILS: this line can't be rigged as planned.
    OVERLOADED: the tension is more than the cable's strength allows.
    Note: the cable pulls end tower 1 (Anchor) upward, by up to 77.05 kN.
    Note: the cable pulls end tower 5 (Tailhold) upward, by up to 29.87 kN.
    Greatest tension: 153.04 kN at tower 4 (Ridge). Allowed: 152.00 kN.

    Worst clearance as the load travels, in meters
    Span   From     To  Clearance     At  Load at  Verdict
    1-2     0.0   15.0       7.99    0.0      0.1  ok
    2-3    15.0  400.0      13.96   28.4     28.5  ok
    3-4   400.0  785.0      13.98  778.0    777.9  ok
    4-5   785.0  800.0       7.99  800.0    799.9  ok

    Force on each tower, in kN (along is toward the last tower)
                    Cable    Empty   Empty           Traveling         Traveling  Greatest
    Tower         tension    along    down               along              down     force  Verdict
    1 (Anchor)     150.00   128.70  -77.05    128.70 to 130.82  -77.05 to -72.15    150.00  pulled up
    2 (Landing)    150.17    17.67   43.82      17.67 to 19.87    43.82 to 48.72     51.98  ok
    3 (Knoll)      151.99     4.52   22.64        4.52 to 5.85    22.64 to 27.54     27.95  ok
    4 (Ridge)      153.04    -0.85   55.73       -1.86 to 0.03    55.73 to 60.63     60.64  ok
    5 (Tailhold)   152.98  -150.04  -29.87  -150.90 to -150.04  -29.87 to -24.96    152.98  pulled up
    """
  expect_report(text, findings, assumptions.held_with_strength)
}

// A span whose tops are level, though as floats the second is a little higher.
fn level_plan(tension: Str, strength: Str) -> plan.Plan {
  plan.solve(site.parse("""
    cable 1 kg/m
    tension {tension} kN at first
    load 0 kg
    clearance 0 m
    strength {strength}
    tower 0 12.1
    tower 10 12.4
    ground 0 100.1
    ground 10 99.8
    """))
}

test "equal passes whatever the decimals, and a hair more fails before it's rounded" (tenths: u8) {
  tension = 500 + Int(tenths)
  factor = each(11, 30)
  strength = "{tension * factor}e-2 kN factor {factor}e-1"
  expect level_plan("{tension}e-1", strength).passes()
  expect not level_plan("{tension}.00000001e-1", strength).passes()
}

test "the first of the level towers is named" {
  solved = level_plan("50", "150 kN factor 3")
  expect solved.site.towers[0].top.y < solved.site.towers[1].top.y
  expect wording.notes(solved) == ["Greatest tension: 50.00 kN at tower 1. Allowed: 50.00 kN."]
}

test "an overload is told after the other warnings" {
  solved = plan.solve(site.parse(sample_sites.troubled + "\nstrength 50 kN factor 1"))
  expect wording.warnings(solved).map(warning => Text(warning.cut(':').0))
    == ["TOO LOW", "TOO LOW", "TOO LOW", "LIFT-OFF", "LIFT-OFF", "OVERLOADED"]
}
