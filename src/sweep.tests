import random
import ./hyperbolic { Estimates }
import ./libm { Libm }
import ./model { make_span, random_span }
import ./span { Trouble }

with Libm = Estimates {}

// Expects the cable to be above the ends and the middle of every floor.
fn expect_above(cells: [Cell], shape: Shape) {
  for cell in cells {
    Segment { from, to } = cell.floor
    for x in [from.x, (from.x + to.x) / 2.0, to.x] {
      expect shape.height_at(x) >= cell.floor.height_at(x)
    }
  }
}

test "the floors cover the span, and the cable is never below them" (seed: u32) {
  var rng = random.new(seed)
  span = random_span(edit rng)
  cells = Sweep.along(span).cells()
  expect cells[0].floor.from.x == span.from.x and cells[cells.size - 1].floor.to.x == span.to.x
  for i in 1..cells.size { expect cells[i - 1].floor.to.x == cells[i].floor.from.x }
  for _ in 0..5 { expect_above(cells, span.hang(span.to.x * rng.float())) }
}

test "in a slack span, the floors allow for a load that's far off" {
  span = make_span(100.0, 0.0, 800.0, 10.0, 25.0)
  expect span.hang(40.0).height_at(5.0) < span.hang(5.0).height_at(5.0)

  cells = Sweep.along(span).cells()
  for step in 0..=300 { expect_above(cells, span.hang(F64(step) / 3.0)) }
}

test "with no load, a floor that would touch the cable is still below it" {
  span = make_span(100.0, 37.0, 5000.0, 10.0, 0.0)
  cells = Sweep.along(span).cells()
  for step in 0..=20 { expect_above(cells, span.hang(5.0 * F64(step))) }
}

test "the cable is never below the floors with a load that hardly moves it" (seed: u32) {
  var rng = random.new(seed)
  slack = make_span(100.0, 0.0, 755.0 + 100.0 * rng.float(), 10.0, 0.1)
  heavy = if rng.below(2) == 0 { slack } else { random_span(edit rng) }
  span = Span { ..heavy, load: heavy.load * 10.0.pow(-10.0 * rng.float()) }
  cells = Sweep.along(span).cells()
  for _ in 0..5 { expect_above(cells, span.hang(span.to.x * rng.float())) }
}

test "in a slack span, the lowest points allow for a load that's far off" {
  span = make_span(100.0, 0.0, 800.0, 10.0, 25.0)
  shapes = List.filled_by(101, i => span.hang(F64(i)))
  for point in Sweep.along(span).lowest_points() {
    lowest = shapes.map(shape => shape.height_at(point.x)).min() else panic("there's a shape")
    expect lowest - 0.05 <= point.y <= lowest + 1e-6
  }
}

test "in a taut span, the lowest points are the load's own path" {
  sweep = Sweep.along(make_span(100.0, 30.0, 50_000.0, 10.0, 5000.0))
  for i, point in sweep.lowest_points() {
    expect point.y.is_near(sweep.positions[i].shape.left.to.y, 1e-9)
  }
}

test "a span that fails only between two steps doesn't solve" {
  // Halving finds the heaviest load that every step holds.
  var heaviest = 0.0, too_heavy = 2000.0
  for _ in 0..25 {
    load = (heaviest + too_heavy) / 2.0
    if holds_at_steps(make_span(100.0, 37.0, 1000.0, 10.0, load)) {
      heaviest = load
    } else {
      too_heavy = load
    }
  }

  expect heaviest > 0.0
  expect Sweep.along(make_span(100.0, 37.0, 1000.0, 10.0, heaviest)) fails Trouble.load_too_heavy(_)
}

fn holds_at_steps(span: Span) -> Bool {
  for i in 0..=first_steps {
    _ = span.hang(span.to.x * F64(i) / F64(first_steps)) catch Trouble(_) { return false }
  }

  true
}
