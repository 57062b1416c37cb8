import ./builtin_libm { BuiltinLibm }
import ./libm { Libm }
import ./site

with Libm = BuiltinLibm {}

const sample = """
  cable 1 kg/m
  tension 50 kN at first
  load 500 kg
  clearance 7 m
  tower 0 10 <A&B>
  tower 100 8
  tower 200 30
  ground -500 0
  ground 900 0
  """

fn sample_drawing() -> Text { draw(plan.solve(site.parse(sample))) }

test "the drawing has every span and tower, and marks what's wrong" {
  svg = sample_drawing()
  expect svg.count("<polyline class='loaded'") == 2 + 1  // One is in the legend.
  expect svg.count("<polyline class='tower'") == 2 and svg.count("<polyline class='lifted'") == 1
  expect svg.count("<rect class='low'") == 2 + 1
  expect svg.contains("FAILS") and svg.contains("TOO LOW: span 1-2") and svg.contains("LIFT-OFF")
}

test "the drawing states the assumptions, and escapes a tower's name" {
  svg = sample_drawing()
  expect svg.contains("Stretch: none") and svg.contains("Friction: none")
  expect svg.contains("1 (&lt;A&amp;B&gt;)")
}

test "the drawing runs from the first tower to the last, however long the survey is" {
  expect sample_drawing().contains("<polyline class='tower' points='121.42,")
  expect sample_drawing().contains("<polyline class='tower' points='1078.58,")
}
