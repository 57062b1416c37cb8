// Compares what the rigger reads with the slow model, from the site file's text to the report's.
import random
import ./drawing
import ./hyperbolic { Estimates }
import ./libm { Libm }
import ./model
import ./plan
import ./report
import ./site
import ./span { Span }
import ./svg_reader
import ./terrain { Point }

with Libm = Estimates {}

// A site as the test knows it, apart from the program's own reading of `text`.
data Hillside { text: Text, survey: List<Point>, spans: List<Span>, clearance: F64 }

// Two to four towers, with three survey points inside each span.
fn random_hillside(edit rng: random.Rng) -> Hillside {
  var survey: List<Point> = [Point { x: 400.0 * rng.float() - 300.0, y: 500.0 * rng.float() }]
  for _ in 0..4 * (1 + rng.below(3)) {
    last = survey[survey.size - 1]
    survey.push(Point {
      x: last.x + 5.0 + 50.0 * rng.float(),
      y: last.y + 14.0 * rng.float() - 6.0,
    })
  }

  (kg_per_meter, load_kg) = (0.5 + 2.0 * rng.float(), 1500.0 * rng.float())
  (kilonewtons, clearance) = (40.0 + 60.0 * rng.float(), 8.0 * rng.float())
  end = if rng.below(2) == 0 { "first" } else { "last" }
  var text = "cable {kg_per_meter} kg/m\ntension {kilonewtons} kN at {end}\n"
    + "load {load_kg} kg\nclearance {clearance} m\n"
  var tops = List<Point>()
  for i, point in survey {
    text.add("ground {point.x} {point.y}\n")
    if i % 4 != 0 { continue }
    height = 4.0 + 16.0 * rng.float()
    text.add("tower {point.x} {height}\n")
    tops.push(Point { x: point.x, y: point.y + height })
  }

  weight = 9.80665 * kg_per_meter
  tensioned_y = tops[if end == "first" { 0 } else { tops.size - 1 }].y
  spans = List.filled_by(tops.size - 1, i => Span {
    from: tops[i],
    to: tops[i + 1],
    from_tension: 1000.0 * kilonewtons + weight * (tops[i].y - tensioned_y),
    to_tension: 1000.0 * kilonewtons + weight * (tops[i + 1].y - tensioned_y),
    cable_weight: weight,
    load: 9.80665 * load_kg,
  })

  Hillside { text, survey, spans, clearance }
}

fn Hillside.with_entry(self, entry: Str) -> Hillside {
  Hillside { ..self, text: "{@text}{entry}\n" }
}

// The load travels between the towers with these indexes.
fn Hillside.with_travel(self, from: Int, to: Int) -> Hillside {
  @with_entry("travel from tower {from + 1} to tower {to + 1}")
}

fn Hillside.report(self) -> Text { report.write(plan.solve(site.parse(@text))) }

// Returns the numbers in each line that starts with `start`, leaving that out.
fn numbers_after(start: Str, printed: Str) -> List<List<F64>> {
  rests = printed.lines().filter_map(text_line => text_line.strip_prefix(start))
  rests.map(rest => rest.words().filter_map(word => word.to_float()))
}

// What the report says of one span. Each stretch is given by its two ends.
data SpanFindings { worst: F64, stretches: List<List<F64>> }

fn SpanFindings.read(printed: Str, i: Int) -> SpanFindings {
  name = "{i + 1}-{i + 2}"
  SpanFindings {
    worst: numbers_after("{name} ", printed)[0][2],
    stretches: numbers_after("TOO LOW: span {name},", printed),
  }
}

fn SpanFindings.flags(self, x: F64) -> Bool { @stretches.any(ends => ends[0] <= x <= ends[1]) }

// Expects a real gap at x to be no less than the worst, and to be flagged if it's too small.
fn SpanFindings.expect_covers(self, x: F64, gap: F64, clearance: F64) {
  expect @worst <= gap
  expect gap >= clearance or @flags(x)
}

// The two ends of each straight piece of the ground under span i.
fn Hillside.pieces_under(self, i: Int) -> List<(Point, Point)> {
  List.filled_by(4, at => (@survey[4 * i + at], @survey[4 * i + at + 1]))
}

fn height_between(from: Point, to: Point, x: F64) -> F64 {
  from.y + (to.y - from.y) * (x - from.x) / (to.x - from.x)
}

test "no place is lower than the report says, or too low without a warning" (seed: u32) {
  var rng = random.new(seed)
  hill = random_hillside(edit rng)
  printed = hill.report()
  for i, span in hill.spans {
    found = SpanFindings.read(printed, i)
    expect found.stretches.is_empty() == (found.worst >= hill.clearance)
      or found.worst.is_near(hill.clearance, 0.01)

    for (from, to) in hill.pieces_under(i) {
      for x in [from.x, from.x + rng.float() * (to.x - from.x)] {
        gap = model.hang(span, x).at(x).y - height_between(from, to, x)
        found.expect_covers(x, gap, hill.clearance)

        // Rounding adds up to 0.1 m to a stretch, in which this ground can't fall by 0.3 m.
        expect not found.flags(x) or gap < hill.clearance + 0.3
      }
    }
  }
}

// How a span hangs with the load at `load_x`. A span that the load isn't in has to have none.
fn hang(span: Span, load_x: F64) -> model.Cable {
  model.hang(span, load_x.clamp(span.from.x, span.to.x))
}

// The force on a tower, in kN: along the line, and downward.
fn force_on(tower: Int, spans: [Span], load_x: F64) -> Point {
  var total = Point { x: 0.0, y: 0.0 }
  for i in max(tower - 1, 0)..min(tower + 1, spans.size) {
    span = spans[i]
    state = hang(span, load_x).at(if i == tower { span.from.x } else { span.to.x })
    pull = state.tension / if i == tower { 1000.0 } else { -1000.0 }
    total = Point { x: total.x + pull * state.angle.cos(), y: total.y - pull * state.angle.sin() }
  }

  total
}

// A held line's spans, with the load only in the one whose index is `loaded`, if there is one.
fn Hillside.held_spans(self, loaded: Int?) -> List<Span> {
  List.filled_by(@spans.size, i => model.tightened(@spans[i], 0.0, loaded == i))
}

// The place that's this share of the way along a span.
fn place_in(span: Span, share: F64) -> F64 { span.from.x + share * (span.to.x - span.from.x) }

test "each tower's forces are the slow model's, and each lift-off is told" (seed: u32) {
  var rng = random.new(seed)
  hill = random_hillside(edit rng)
  printed = hill.report()
  rounding = 0.006
  for tower in 0..=hill.spans.size {
    [_, along, down, least_along, most_along, least_down, most_down, greatest] =
      numbers_after("{tower + 1} ", printed)[0] else panic("a tower's row has eight numbers")
    empty = force_on(tower, hill.held_spans(none), 0.0)
    expect along.is_near(empty.x, rounding) and down.is_near(empty.y, rounding)

    // A load only ever presses the cable down, so it lifts off if it does when it's empty.
    is_told = printed.contains("LIFT-OFF: the cable lifts off tower {tower + 1}.")
    expect is_told == (0 < tower < hill.spans.size and empty.y < 0.0) or empty.y.abs() < 0.001

    for loaded in max(tower - 1, 0)..min(tower + 1, hill.spans.size) {
      load_x = place_in(hill.spans[loaded], 0.001 + 0.998 * rng.float())
      force = force_on(tower, hill.held_spans(loaded), load_x)
      expect least_along - rounding <= force.x <= most_along + rounding
      expect empty.y - rounding <= force.y
      expect least_down - rounding <= force.y <= most_down + rounding
      expect force.x.hypot(force.y) <= greatest + rounding
    }
  }

  has_warning = printed.contains("TOO LOW:") or printed.contains("LIFT-OFF:")
  expect printed.contains("FAILS") == has_warning and printed.contains("PASSES") != has_warning
}

test "tied off, no load in any span does worse than the report says" (seed: u32) {
  set_time_limit(120s)
  var rng = random.new(seed)
  hill = random_hillside(edit rng)
  stiffness = model.random_stiffness(edit rng, 100e3)
  printed =
    Hillside { ..hill, text: "{hill.text}tied with stiffness {stiffness / 1000.0} kN" }.report()

  for loaded, span in hill.spans {
    load_x = place_in(span, rng.float())
    tight = model.tied_spans(hill.spans, loaded, load_x, stiffness)
    expect_gaps_covered(printed, hill, tight, load_x)
    expect_forces_covered(printed, tight, load_x)
  }
}

// `tight` is how each span hangs with the load at `load_x`.
fn expect_gaps_covered(printed: Str, hill: Hillside, tight: [Span], load_x: F64) {
  for i, span in tight {
    (found, cable) = (SpanFindings.read(printed, i), hang(span, load_x))
    for (from, to) in hill.pieces_under(i) {
      x = load_x.clamp(from.x, to.x)
      found.expect_covers(x, cable.at(x).y - height_between(from, to, x), hill.clearance)
    }
  }
}

fn expect_forces_covered(printed: Str, tight: [Span], load_x: F64) {
  rounding = 0.006
  for tower in 0..=tight.size {
    [_, most_tension, _, _, least_along, most_along, least_down, most_down, greatest] =
      numbers_after("{tower + 1} ", printed)[0] else panic("a tower's row has nine numbers")
    tension = if tower == 0 { tight[0].from_tension } else { tight[tower - 1].to_tension }
    expect tension / 1000.0 <= most_tension + rounding

    force = force_on(tower, tight, load_x)
    expect least_along - rounding <= force.x <= most_along + rounding
    expect least_down - rounding <= force.y <= most_down + rounding
    expect force.x.hypot(force.y) <= greatest + rounding
    if 0 < tower < tight.size and force.y <= 0.0 {
      expect printed.contains("LIFT-OFF: the cable lifts off tower {tower + 1}.")
    }
  }
}

// Tower 2 is in a dip. The long, sloping span doesn't touch it, and pulls hardest with the load off
// its middle.
fn dip_and_slope(load_kg: F64) -> Hillside {
  tops =
    [(0.0, 170.0), (60.0, 169.5), (120.0, 170.0), (420.0, 20.0)].map(((x, y)) => Point { x, y })
  weight = 1.9 * 9.80665
  spans = List.filled_by(3, i => Span {
    from: tops[i],
    to: tops[i + 1],
    from_tension: 49e3 + weight * (tops[i].y - 170.0),
    to_tension: 49e3 + weight * (tops[i + 1].y - 170.0),
    cable_weight: weight,
    load: 9.80665 * load_kg,
  })

  text = "cable 1.9 kg/m\ntension 49 kN at first\nload {load_kg} kg\nclearance 4 m\n"
    + "tied with stiffness 21000 kN\nground 0 0\nground 420 0\n"
    + tops.map(top => "tower {top.x} {top.y}\n").join("")
  Hillside { text, survey: [], spans, clearance: 4.0 }
}

// Returns the spans at their tightest, with the load in the last one, and where it is then.
fn Hillside.tightest(self) -> (List<Span>, F64) {
  var low = 120.0, high = 420.0
  while high - low > 0.1 {
    places = [low + (high - low) / 3.0, high - (high - low) / 3.0]
    tensions = places.map(x => model.tied_spans(@spans, 2, x, 21e6)[0].from_tension)
    if tensions[0] < tensions[1] { low = places[0] } else { high = places[1] }
  }

  (model.tied_spans(@spans, 2, low, 21e6), low)
}

test "a tied-off line fails if it's overloaded by 0.1 N, and passes with 0.01 kN to spare" {
  hill = dip_and_slope(400.0)
  greatest = hill.tightest().0[0].from_tension
  for (spare, passes) in [(-0.1, false), (10.0, true)] {
    text = "{hill.text}strength {(greatest + spare) / 1000.0} kN factor 1"
    printed = Hillside { ..hill, text }.report()
    expect printed.contains("PASSES") == passes and printed.contains("OVERLOADED") != passes
  }
}

test "the heaviest load that passes keeps the cable on a far tower, by under 0.01 kN" {
  set_time_limit(120s)
  var passing = 400.0, failing = 800.0
  while failing - passing > 0.1 {
    middle = (passing + failing) / 2.0
    if dip_and_slope(middle).report().contains("PASSES") {
      passing = middle
    } else {
      failing = middle
    }
  }

  expect dip_and_slope(failing).report().contains("LIFT-OFF: the cable lifts off tower 2.")
  (tight, load_x) = dip_and_slope(passing).tightest()
  expect 0.0 < force_on(1, tight, load_x).y < 0.01
}

fn random_travel(edit rng: random.Rng, hill: Hillside) -> (Int, Int) {
  from = rng.below(hill.spans.size)
  (from, from + 1 + rng.below(hill.spans.size - from))
}

test "a held tower's forces are those of the load's travel, and no others" (seed: u32) {
  var rng = random.new(seed)
  hill = random_hillside(edit rng)
  (from, to) = random_travel(edit rng, hill)
  printed = hill.with_travel(from, to).report()
  for tower in 0..=hill.spans.size {
    var forces: List<Point> = [force_on(tower, hill.held_spans(none), 0.0)]
    for loaded in max(tower - 1, from)..min(tower + 1, to) {
      for step in 0..=8 {
        load_x = place_in(hill.spans[loaded], 1e-9 + (1.0 - 2e-9) * F64(step) / 8.0)
        forces.push(force_on(tower, hill.held_spans(loaded), load_x))
      }
    }

    if from <= tower <= to {
      forces.push(Point { ..forces[0], y: forces[0].y + hill.spans[0].load / 1000.0 })
    }

    along = forces.map(force => force.x).sorted()
    down = forces.map(force => force.y).sorted()
    ends = [along[0], along[along.size - 1], down[0], down[down.size - 1]]
    for i, figure in numbers_after("{tower + 1} ", printed)[0][3..7] {
      // The model's few steps can miss a peak by a little.
      expect figure.is_near(ends[i], if forces.size == 1 { 0.006 } else { 0.03 })
    }
  }
}

test "a span that isn't traveled has the empty cable's clearance, and the others keep theirs" (
  seed: u32,
) {
  set_time_limit(120s)
  var rng = random.new(seed), hill = random_hillside(edit rng)
  if rng.below(2) == 0 { hill = hill.with_entry("tied with stiffness 21000 kN") }
  (from, to) = random_travel(edit rng, hill)
  (printed, whole) = (hill.with_travel(from, to).report(), hill.report())
  for i, span in hill.spans {
    (row, found) = ("{i + 1}-{i + 2} ", SpanFindings.read(printed, i))
    if from <= i < to {
      expect numbers_after(row, printed) == numbers_after(row, whole)
      expect found == SpanFindings.read(whole, i)
      continue
    }

    [_, _, _, at] = numbers_after(row, printed)[0] else panic("the row has no Load at")
    empty = model.hang(Span { ..span, load: 0.0 }, span.from.x)
    ground = terrain.Ground { points: hill.survey }
    survey = hill.survey[4 * i..=4 * i + 4].map(point => point.x)
    places = survey + [at, place_in(span, rng.float())].map(x => x.clamp(span.from.x, span.to.x))
    gaps = places.map(x => empty.at(x).y - ground.height_at(x))
    for j, x in places { found.expect_covers(x, gaps[j], hill.clearance) }
    expect gaps.any(gap => gap <= found.worst + 0.016)
    expect found.stretches.is_empty() or found.worst < hill.clearance
  }
}

test "tied off, no load in its travel does worse than the report says, in any span" (seed: u32) {
  set_time_limit(120s)
  var rng = random.new(seed)
  hill = random_hillside(edit rng)
  stiffness = model.random_stiffness(edit rng, 100e3)
  (from, to) = random_travel(edit rng, hill)
  printed =
    hill.with_travel(from, to).with_entry("tied with stiffness {stiffness / 1000.0} kN").report()

  for loaded in from..to {
    span = hill.spans[loaded]
    load_x = place_in(span, rng.float())
    tight = model.tied_spans(hill.spans, loaded, load_x, stiffness)
    expect_gaps_covered(printed, hill, tight, load_x)
    expect_forces_covered(printed, tight, load_x)
  }
}

test "a tied-off line isn't lifted off or overloaded by a load where it never goes" {
  hill = dip_and_slope(800.0).with_entry("strength 70 kN factor 1")
  far = hill.with_travel(2, 3).report()
  expect far.contains("LIFT-OFF: the cable lifts off tower 2.") and far.contains("OVERLOADED")

  // The first span is all but level, so it pulls hardest with the load at its middle.
  near = hill.with_travel(0, 1).report()
  tight = model.tied_spans(hill.spans, 0, 30.0, 21e6)
  expect near.contains("PASSES")
  expect numbers_after("Greatest tension:", near)[0][0]
    .is_near(tight[0].from_tension / 1000.0, 0.006)
}

test "travel from the first tower to the last changes only the first sentence" (seed: u32) {
  set_time_limit(120s)
  var rng = random.new(seed), hill = random_hillside(edit rng)
  if rng.below(2) == 0 { hill = hill.with_entry("tied with stiffness 21000 kN") }
  plain = plan.solve(site.parse(hill.text))
  end_to_end = plan.solve(site.parse(hill.with_travel(0, hill.spans.size).text))
  sentence = " The load travels from tower 1 to tower {hill.spans.size + 1}."
  expect report.write(end_to_end)
    == report.write(plain)
      .replace("\n\nPASSES", "{sentence}\n\nPASSES")
      .replace("\n\nFAILS", "{sentence}\n\nFAILS")

  // The page may be wider, to hold the sentence.
  expect svg_reader.marks(drawing.draw(end_to_end).replace(sentence, ""))
    == svg_reader.marks(drawing.draw(plain))
}

test "every report and drawing says how a real line can do worse than the plan" (seed: u32) {
  var rng = random.new(seed)
  solved = plan.solve(site.parse(random_hillside(edit rng).text))
  printed = report.write(solved).lines().map(text_line => Text(text_line))
  drawn = svg_reader.marks(drawing.draw(solved)).map(mark => mark.words)
  for text_lines in [printed, drawn] {
    for (assumption, caution) in [
      ("A cable that's tied off", "It can then lift off a tower that passes here."),
      ("One load rolls", "A load that grips the cable can hang lower than shown."),
    ] {
      at = text_lines.find_where(text_line => text_line.starts_with(assumption))
        else panic("{assumption} is gone")
      expect text_lines[at + 1] == caution
    }
  }
}
