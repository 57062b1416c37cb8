// Compares what the rigger reads with the slow model, from the site file's text to the report's.
import random
import ./builtin_libm { BuiltinLibm }
import ./drawing
import ./libm { Libm }
import ./model
import ./plan
import ./report
import ./site
import ./span { Span }
import ./svg_reader
import ./terrain { Point }

with Libm = BuiltinLibm {}

// A site as the test knows it, apart from the program's own reading of `text`.
data Hillside { text: Text, survey: List<Point>, spans: List<Span>, clearance: F64 }

// Two to four towers, with three survey points inside each span.
fn random_hillside(edit rng: random.Rng) -> Hillside {
  var survey: List<Point> = [Point { x: 400.0 * rng.float() - 300.0, y: 500.0 * rng.float() }]
  for _ in 0..4 * (1 + rng.below(3)) {
    last = survey[survey.size - 1]
    survey.push(Point {
      x: last.x + 5.0 + 50.0 * rng.float(),
      y: last.y + 14.0 * rng.float() - 6.0,
    })
  }

  (kg_per_meter, load_kg) = (0.5 + 2.0 * rng.float(), 1500.0 * rng.float())
  (kilonewtons, clearance) = (40.0 + 60.0 * rng.float(), 8.0 * rng.float())
  end = if rng.below(2) == 0 { "first" } else { "last" }
  var text = "cable {kg_per_meter} kg/m\ntension {kilonewtons} kN at {end}\n"
    + "load {load_kg} kg\nclearance {clearance} m\n"
  var tops = List<Point>()
  for i, point in survey {
    text.add("ground {point.x} {point.y}\n")
    if i % 4 != 0 { continue }
    height = 4.0 + 16.0 * rng.float()
    text.add("tower {point.x} {height}\n")
    tops.push(Point { x: point.x, y: point.y + height })
  }

  weight = 9.80665 * kg_per_meter
  held_y = tops[if end == "first" { 0 } else { tops.size - 1 }].y
  spans = List.filled_by(tops.size - 1, i => Span {
    from: tops[i],
    to: tops[i + 1],
    from_tension: 1000.0 * kilonewtons + weight * (tops[i].y - held_y),
    to_tension: 1000.0 * kilonewtons + weight * (tops[i + 1].y - held_y),
    cable_weight: weight,
    load: 9.80665 * load_kg,
  })

  Hillside { text, survey, spans, clearance }
}

fn Hillside.report(self) -> Text { report.write(plan.solve(site.parse(@text))) }

// Returns the numbers in each line that starts with `start`, leaving that out.
fn numbers_after(start: Str, printed: Str) -> List<List<F64>> {
  rests = printed.lines().filter_map(line => line.strip_prefix(start))
  rests.map(rest => rest.words().filter_map(word => word.to_float()))
}

fn state_at(span: Span, load_x: F64, x: F64) -> model.State {
  aim = model.find_aim(span, load_x) else panic("the model found no shape")
  model.state_at(span, load_x, aim, x)
}

test "no place is lower than the report says, or too low without a warning" (seed: u32) {
  var rng = random.new(seed)
  hill = random_hillside(edit rng)
  printed = hill.report()
  for i, span in hill.spans {
    name = "{i + 1}-{i + 2}"
    worst = numbers_after("{name} ", printed)[0][2]
    stretches = numbers_after("TOO LOW: span {name},", printed)
    expect stretches.is_empty() == (worst >= hill.clearance) or worst.is_near(hill.clearance, 0.01)

    for at in 4 * i..4 * i + 4 {
      (from, to) = (hill.survey[at], hill.survey[at + 1])
      for share in [0.0, rng.float()] {
        x = from.x + share * (to.x - from.x)
        gap = state_at(span, x, x).y - (from.y + share * (to.y - from.y))
        is_flagged = stretches.any(ends => ends[0] <= x <= ends[1])
        expect worst <= gap
        expect is_flagged or gap >= hill.clearance

        // Rounding adds up to 0.1 m to a stretch, in which this ground can't fall by 0.3 m.
        expect not is_flagged or gap < hill.clearance + 0.3
      }
    }
  }
}

// The pull of a span on its first or its second tower, in kN: along the line, and downward.
fn pull(span: Span, load_x: F64, is_first: Bool) -> Point {
  state = state_at(span, load_x, if is_first { span.from.x } else { span.to.x })
  size = state.tension / if is_first { 1000.0 } else { -1000.0 }
  Point { x: size * state.angle.cos(), y: -size * state.angle.sin() }
}

// The force on a tower, with the load inside the span whose index is `loaded`, if there is one.
fn Hillside.force_on(self, tower: Int, loaded: Int?, share: F64) -> Point {
  var total = Point { x: 0.0, y: 0.0 }
  for i in max(tower - 1, 0)..min(tower + 1, @spans.size) {
    span = if loaded == i { @spans[i] } else { Span { ..@spans[i], load: 0.0 } }
    part = pull(span, span.from.x + share * (span.to.x - span.from.x), i == tower)
    total = Point { x: total.x + part.x, y: total.y + part.y }
  }

  total
}

test "each tower's forces are the slow model's, and each lift-off is told" (seed: u32) {
  var rng = random.new(seed)
  hill = random_hillside(edit rng)
  printed = hill.report()
  rounding = 0.006
  for tower in 0..=hill.spans.size {
    [_, along, down, least_along, most_along, least_down, most_down, greatest] =
      numbers_after("{tower + 1} ", printed)[0] else panic("a tower's row has eight numbers")
    empty = hill.force_on(tower, none, 0.5)
    expect along.is_near(empty.x, rounding) and down.is_near(empty.y, rounding)

    // A load only ever presses the cable down, so it lifts off if it does when it's empty.
    is_told = printed.contains("LIFT-OFF: the cable lifts off tower {tower + 1}.")
    expect is_told == (0 < tower < hill.spans.size and empty.y < 0.0) or empty.y.abs() < 0.001

    for loaded in max(tower - 1, 0)..min(tower + 1, hill.spans.size) {
      force = hill.force_on(tower, loaded, 0.001 + 0.998 * rng.float())
      expect least_along - rounding <= force.x <= most_along + rounding
      expect empty.y - rounding <= force.y
      expect least_down - rounding <= force.y <= most_down + rounding
      expect force.x.hypot(force.y) <= greatest + rounding
    }
  }

  has_warning = printed.contains("TOO LOW:") or printed.contains("LIFT-OFF:")
  expect printed.contains("FAILS") == has_warning and printed.contains("PASSES") != has_warning
}

test "every report and drawing says how a real line can do worse than the plan" (seed: u32) {
  var rng = random.new(seed)
  solved = plan.solve(site.parse(random_hillside(edit rng).text))
  printed = report.write(solved).lines().map(line => Text(line))
  drawn = svg_reader.marks(drawing.draw(solved)).map(mark => mark.words)
  for lines in [printed, drawn] {
    for (assumption, caution) in [
      ("A cable that's tied off", "It can then lift off a tower that passes here."),
      ("One load rolls", "A load that grips the cable can hang lower than shown."),
    ] {
      at = lines.find_where(line => line.starts_with(assumption)) else panic("{assumption} is gone")
      expect lines[at + 1] == caution
    }
  }
}
