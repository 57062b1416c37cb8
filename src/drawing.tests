import random
import ./hyperbolic { Estimates }
import ./libm { Libm }
import ./model
import ./report
import ./sample_sites
import ./site
import ./svg_reader { Mark }

with Libm = Estimates {}

const sample = """
  cable 1 kg/m
  tension 50 kN at first
  load 500 kg
  clearance 7 m
  tower 0 10 <A&B>
  tower 100 8
  tower 200 30
  ground -500 0
  ground 900 0
  """

fn drawing_of(text: Str) -> Text { draw(plan.solve(site.parse(text))) }
fn sample_drawing() -> Text { drawing_of(sample) }

test "the drawing has every span and tower, and marks what's wrong" {
  svg = sample_drawing()
  expect svg.count("<polyline class='loaded'") == 2 + 1  // One is in the legend.
  expect svg.count("<polyline class='tower'") == 2 and svg.count("<polyline class='lifted'") == 1
  expect svg.count("<rect class='low'") == 2 + 1
  expect svg.contains("FAILS") and svg.contains("TOO LOW: span 1-2") and svg.contains("LIFT-OFF")
}

test "the drawing states the assumptions, and escapes a tower's name" {
  svg = sample_drawing()
  expect svg.contains("Stretch: none") and svg.contains("Friction: none")
  expect svg.contains("1 (&lt;A&amp;B&gt;)")
}

test "the drawing runs from the first tower to the last, however long the survey is" {
  expect sample_drawing().contains("<polyline class='tower' points='121.42,")
  expect sample_drawing().contains("<polyline class='tower' points='1078.58,")
}

// Whether a mark's points are at these places, to within 5 cm.
fn is_at(mark: Mark, places: [(F64, F64)]) -> Bool {
  mark.points.size == places.size and every i, (x, y) in places {
    mark.points[i].x.is_near(x, 0.05) and mark.points[i].y.is_near(y, 0.05)
  }
}

// A level span with a mound in it, which is nearest to the cable at 30 m.
const mound = """
  cable 1 kg/m
  tension 50 kN at first
  load 500 kg
  clearance 4 m
  tower 0 10
  tower 100 10
  ground 0 0
  ground 30 2
  ground 100 0
  """

// The cable's height in that span, by the handbook's parabola. Weights are in newtons.
fn handbook_height(x: F64, load: F64, load_x: F64) -> F64 {
  from_cable = 9.80665 * x * (100.0 - x) / 2.0
  from_load = load * min(x, load_x) * (100.0 - max(x, load_x)) / 100.0
  10.0 - (from_cable + from_load) / 50_000.0
}

test "each curve is where the handbook puts it, read against the axes" {
  svg = drawing_of(mound)
  side = svg_reader.side_view(svg)
  gaps = svg_reader.clearance_graph(svg).find("polyline", "lowest")[0]
  ground = side.find("polyline", "ground")[0]
  expect is_at(ground, [(0.0, 0.0), (30.0, 2.0), (100.0, 0.0)])
  expect is_at(side.find("polyline", "limit")[0], [(0.0, 4.0), (30.0, 6.0), (100.0, 4.0)])

  expect gaps.points[0].x.is_near(0.0, 0.01)
  expect gaps.points[gaps.points.size - 1].x.is_near(100.0, 0.01)

  // The gap is least where the cable's slope matches the ground's.
  load = side.find("circle", "load")[0].points[0]
  expect load.x.is_near(36.8, 1.5)
  expect load.y.is_near(handbook_height(load.x, 4903.3, load.x), 0.02)

  for step in 1..20 {
    x = 5.0 * F64(step)
    lowest = handbook_height(x, 4903.3, x)
    expect gaps.height_at(x).is_near(lowest - ground.height_at(x), 0.02)
    for (kind, expected) in [
      ("empty", handbook_height(x, 0.0, x)),
      ("lowest", lowest),
      ("loaded", handbook_height(x, 4903.3, load.x)),
    ] {
      expect side.find("polyline", kind)[0].height_at(x).is_near(expected, 0.02)
    }
  }
}

test "the verdict is in red only if the plan fails" {
  (text, kind) = each((mound, "verdict"), (sample, "verdict bad"))
  expect svg_reader.marks(drawing_of(text))[0].style == kind
}

test "the legend says what each kind of line means" {
  entries = svg_reader.marks(drawing_of(mound)).filter(mark => 70.0 < mark.points[0].y < 100.0)
  expect entries.chunks(2).map(pair => "{pair[0].style}: {pair[1].words}") == [
    "empty: empty cable",
    "lowest: lowest that it gets",
    "loaded: load at its worst place",
    "limit: clearance needed",
    "low: too low",
  ]
}

test "both charts shade all of each low stretch" {
  // The second stretch is under 2 pixels wide, and is widened to be seen.
  expected = [(24.0, 25.9), (74.7, 76.0), (347.4, 353.2)]
  svg = drawing_of(sample_sites.troubled)
  for panel in [svg_reader.side_view(svg), svg_reader.clearance_graph(svg)] {
    bands = panel.find("rect", "low")
    expect bands.size == expected.size
    for i, (from, to) in expected {
      expect bands[i].points[0].x.is_near(from, 0.1) and bands[i].points[1].x.is_near(to, 0.1)
    }
  }
}

test "each tower is drawn in its place with its force, and marked if the cable lifts off it" {
  side = svg_reader.side_view(drawing_of(sample_sites.troubled))
  lifted = side.find("polyline", "lifted")
  expect lifted.size == 2 and is_at(lifted[0], [(200.0, 0.0), (200.0, 10.0)])
  expect is_at(lifted[1], [(400.0, 0.0), (400.0, 12.0)])
  expect side.find("text", "middle bad").map(mark => mark.words)
    == ["3 (First dip)", "18.61 kN, lifts off", "5 (Second dip)", "16.72 kN, lifts off"]
  expect side.find("text", "middle").map(mark => mark.words).join(", ")
    == "1 (West), 49.90 kN, 2, 25.51 kN, 4, 24.57 kN, 6, 19.74 kN, 7 (East), 50.00 kN"
}

test "the graph marks each span's worst clearance against the one that's needed" {
  graph = svg_reader.clearance_graph(drawing_of(sample_sites.troubled))
  expect graph.find("polyline", "limit")[0].height_at(300.0).is_near(4.0, 0.01)
  expect graph.find("polyline", "ground")[0].height_at(300.0).is_near(0.0, 0.01)
  expect graph.find("text", "middle bad").map(mark => mark.words) == ["1.93 m", "-1.76 m"]
  expect graph.find("text", "middle").map(mark => mark.words)
    == ["9.99 m", "9.99 m", "11.99 m", "19.97 m"]

  dots = graph.find("circle", "load")
  expect dots.size == 6 and is_at(dots[0], [(25.0, 1.93)]) and is_at(dots[3], [(350.0, -1.76)])
}

// Expects each span's worst clearance to be written between its own two towers.
fn expect_labels_in_spans(distances: [F64]) {
  var text = "cable 2 kg/m\ntension 150 kN at first\nload 100 kg\nclearance 0 m\n"
  for x in distances { text.add("tower {x} 60\nground {x} 0\n") }
  labels = svg_reader.clearance_graph(drawing_of(text)).find("text", "middle")
  expect labels.size == distances.size - 1
  for i, mark in labels { expect distances[i] < mark.points[0].x < distances[i + 1] }
}

test "a short span's clearance isn't written in the next span" {
  expect_labels_in_spans([0.0, 15.0, 900.0, 915.0])
}

test "each span's clearance is written in that span, whatever the mix of lengths" (seed: u32) {
  var rng = random.new(seed), distances: List<F64> = [0.0]
  for i in 0..2 + rng.below(3) { distances.push(distances[i] + 800.0.pow(rng.float())) }
  expect_labels_in_spans(distances)
}

test "the drawing has each of the report's sentences, and all of them are on the page" {
  solved = plan.solve(site.parse(sample_sites.troubled))
  svg = draw(solved)
  texts = svg_reader.marks(svg).filter(mark => mark.tag == "text")
  sentences = report.write(solved).lines().filter(text_line => text_line.ends_with("."))
  expect sentences.size == 2 + 7 + wording.assumptions(solved.site).size
  for sentence in sentences { expect texts.any(mark => mark.words == sentence) }

  page_height = svg_reader.page_size(svg).y
  expect texts.all(mark => 0.0 < mark.points[0].y < page_height)
}

test "the page grows to hold a sentence with a long name in it" {
  expect svg_reader.page_size(sample_drawing()).x == 1200.0

  // The first sentence is then 270 characters of 7.8 pixels, between margins of 80 and 10.
  svg = drawing_of(sample.replace("<A&B>", "x".repeat(200)))
  expect svg_reader.page_size(svg).x.is_near(2196.0, 1.0)
}

test "a tied-off cable is drawn where the slow model hangs it" {
  svg = drawing_of(mound.replace("50 kN", "20 kN") + "\ntied with stiffness 21000 kN")
  side = svg_reader.side_view(svg)
  load_x = side.find("circle", "load")[0].points[0].x
  for x in [10.0, 30.0, 50.0, 90.0] {
    for (curve, load_at) in [("empty", 0.0), ("lowest", x), ("loaded", load_x)] {
      expect side.find("polyline", curve)[0].height_at(x).is_near(tied_height(x, load_at), 0.02)
    }
  }
}

// The cable's height over the mound, if it's tied off at 20 kN.
fn tied_height(x: F64, load_x: F64) -> F64 {
  empty = model.make_span(100.0, 0.0, 20e3, 9.80665, 500.0 * 9.80665)
  tight = model.tied_spans([empty], 0, load_x, 21e6)[0]
  10.0 + model.hang(tight, load_x).at(x).y
}

test "no load is drawn in a span that isn't traveled, and its clearance is the empty cable's" {
  tails = mound.replace("tower 0", "ground -100 0\ntower -100 10\ntower 0")
    + "\ntower 200 10\nground 200 0"
  tied = each("", "tied with stiffness 21000 kN")
  svg = drawing_of("{tails}\ntravel from tower 2 to tower 3\n{tied}")
  (side, graph) = (svg_reader.side_view(svg), svg_reader.clearance_graph(svg))
  for marks in [
    side.find("polyline", "loaded"),
    side.find("circle", "load"),
    graph.find("circle", "load"),
  ] {
    expect marks.size == 1 and marks[0].points.all(point => -0.05 < point.x < 100.05)
  }

  sagged = handbook_height(50.0, 0.0, 50.0)
  for (span, x) in [(0, -50.0), (2, 150.0)] {
    expect side.find("polyline", "lowest")[span].height_at(x).is_near(sagged, 0.02)
    expect graph.find("polyline", "lowest")[0].height_at(x).is_near(sagged, 0.02)
  }

  dots = graph.find("circle", "span")
  expect dots.size == 2 and is_at(dots[0], [(-50.0, sagged)]) and is_at(dots[1], [(150.0, sagged)])
  labels = graph.find("text", "middle")
  expect labels[0].words == "9.75 m" and labels[2].words == "9.75 m"
}
