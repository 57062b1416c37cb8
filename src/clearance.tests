import random
import ./hyperbolic { Estimates }
import ./libm { Libm }
import ./model { make_span, random_span }
import ./span { Span, Trouble }

with Libm = Estimates {}

fn survey(points: [(F64, F64)]) -> Ground {
  Ground { points: points.map(((x, y)) => Point { x, y }) }
}

fn judge_span(span: Span, ground: Ground, required: F64) -> Clearance {
  var sweep = Sweep.along(span)
  judge(edit sweep, ground, required)
}

fn Clearance.is_flagged(self, x: F64) -> Bool {
  @low_stretches.any(stretch => stretch.from <= x <= stretch.to)
}

// By the handbook's parabola, the load sinks by 0.0011 x (100 - x), which is 2.75 m at midspan.
fn level_span() -> Span { make_span(100.0, 0.0, 50_000.0, 10.0, 5000.0) }

test "a dip between two survey points is flagged" {
  found = judge_span(level_span(), survey([(0.0, -6.0), (100.0, -6.0)]), 4.0)
  expect found.worst.y.is_near(3.25, 0.01) and found.worst.x.is_near(50.0, 2.0)
  expect found.shape.load_x().is_near(50.0, 2.0)
  [stretch] = found.low_stretches else panic("expected one stretch")
  expect stretch.from.is_near(23.9, 0.2) and stretch.to.is_near(76.1, 0.2)
}

test "one dip is one stretch, however shallow it is" {
  ground = survey([(0.0, -6.0), (100.0, -6.0)])
  for step in 0..40 {
    expect judge_span(level_span(), ground, 3.251 + F64(step) / 100.0).low_stretches.size == 1
  }
}

test "two dips are two stretches if there's 2 cm to spare between them" {
  // The cable gets down to 2.75 m below the towers at midspan, where the ground has a notch.
  real = level_span().hang(50.0).height_at(50.0)
  ground = survey([(0.0, -6.0), (49.0, -6.0), (50.0, real - 4.02), (51.0, -6.0), (100.0, -6.0)])
  found = judge_span(level_span(), ground, 4.0)
  expect found.low_stretches.size == 2 and not found.is_flagged(50.0)
}

test "a rock that's narrower than the load's steps is flagged" {
  ground = survey([(0.0, -20.0), (30.0, -20.0), (30.01, -6.0), (30.02, -20.0), (100.0, -20.0)])
  found = judge_span(level_span(), ground, 4.0)
  expect found.worst.x == 30.01 and found.worst.y.is_near(3.69, 0.01)
  expect found.low_stretches.size == 1 and found.is_flagged(30.01) and not found.is_flagged(30.0)
}

test "a shortfall of a hair is flagged, and a centimeter to spare isn't" {
  ground = survey([(0.0, -6.0), (100.0, -6.0)])
  real = level_span().hang(50.0).height_at(50.0) + 6.0
  expect judge_span(level_span(), ground, real + 1e-9).is_flagged(50.0)
  expect judge_span(level_span(), ground, real - 0.01).low_stretches.is_empty()
}

test "a cable that would be in the ground has a negative clearance" {
  found = judge_span(level_span(), survey([(0.0, -1.0), (100.0, -1.0)]), 0.0)
  expect found.worst.y.is_near(-1.75, 0.01) and found.is_flagged(50.0)
}

// Bumpy ground that the cable comes near in several places.
fn random_ground(edit rng: random.Rng, span: Span) -> Ground {
  shape = span.hang(span.to.x * rng.float())
  xs = List.filled_by(rng.below(8), _ => span.to.x * rng.float()) + [0.0, span.to.x]
  survey(xs.sorted().map(x => (x, shape.height_at(x) - 3.0 - 0.1 * span.to.x * rng.float())))
}

test "the clearance is never overstated, and at most 5 mm understated" (seed: u32) {
  var rng = random.new(seed)
  span = random_span(edit rng)
  ground = random_ground(edit rng, span)
  required = 10.0 * rng.float()
  found = judge_span(span, ground, required)

  places = List.filled_by(40, _ => span.to.x * rng.float()) + ground.points.map(point => point.x)
  for load_x in places + [found.worst.x] {
    shape = span.hang(load_x)
    for x in [load_x, found.worst.x, span.to.x * rng.float()] {
      gap = shape.height_at(x) - ground.height_at(x)
      expect gap >= found.worst.y
      expect gap >= required or found.is_flagged(x)
    }
  }

  // The slow model comes that near the ground, with the load where it's said to be.
  height = model.hang(span, found.shape.load_x()).at(found.worst.x).y
  expect 0.0 <= height - ground.height_at(found.worst.x) - found.worst.y <= 0.005 + 1e-5
}

test "a span is judged alike from either end" (seed: u32) {
  var rng = random.new(seed)
  span = random_span(edit rng)
  ground = random_ground(edit rng, span)
  mirrored = Span {
    ..span,
    from: Point { x: -span.to.x, y: span.to.y },
    to: span.from,
    from_tension: span.to_tension,
    to_tension: span.from_tension,
  }

  mirrored_ground = survey(ground.points.reversed().map(point => (-point.x, point.y)))
  expect judge_span(span, ground, 4.0).worst.y
    .is_near(judge_span(mirrored, mirrored_ground, 4.0).worst.y, precision)
}

// A span that's steep or heavily loaded or both, with a tension that may well be too low.
fn doubtful_span(edit rng: random.Rng) -> Span {
  rise = 600.0 * (rng.float() - 0.5) * rng.float()
  least_tension = 200.0 + 3000.0 * rng.float().powi(2)
  load = 1.5 * least_tension * rng.float().powi(3)
  make_span(100.0, rise, least_tension + 10.0 * max(-rise, 0.0), 10.0, load)
}

test "near collapse, a span is judged safely, or else the slow model can't hang it either" (
  seed: u32,
) {
  var rng = random.new(seed)
  span = doubtful_span(edit rng)
  ground = survey([(0.0, -50.0), (100.0, span.to.y - 50.0 - 100.0 * rng.float())])
  required = 60.0 * rng.float()
  found = judge_span(span, ground, required) catch Trouble(trouble) {
    :load_too_heavy(x) = trouble else panic("unexpected trouble: {trouble}")
    expect model.find_aim(span, x) is none
    return
  }

  for _ in 0..60 {
    load_x = 100.0 * rng.float()
    shape = span.hang(load_x)
    for x in [load_x, found.worst.x, 100.0 * rng.float(), 100.0 * rng.float()] {
      gap = shape.height_at(x) - ground.height_at(x)
      expect gap >= found.worst.y
      expect gap >= required or found.is_flagged(x)
    }
  }
}

test "an empty cable is closest where its slope is the ground's, or at a rock or the first tower" {
  // Its horizontal pull is 49,997.5 N, so its slope is about (x - 50) / 4999.75.
  (points, place): (List<(F64, F64)>, F64) = each(
    ([(0.0, -6.0), (100.0, -5.6)], 69.999),
    ([(0.0, -6.0), (30.0, -9.0), (30.1, -5.0), (30.2, -9.0), (100.0, -6.0)], 30.1),
    ([(0.0, -6.0), (50.0, -9.0), (100.0, -6.0)], 0.0),
    ([(0.0, -6.0), (50.0, -9.0), (100.0, -5.999)], 100.0),
    ([(0.0, -1.0), (1e-300, -9.0), (100.0, -6.0)], 0.0),
  )
  expect closest_place(level_span().hang_empty(), survey(points)).is_near(place, 0.001)
}

test "by the slow model, an empty cable is nowhere closer than where it's said to be" (seed: u32) {
  var rng = random.new(seed)
  span = Span { ..random_span(edit rng), load: 0.0 }
  ground = random_ground(edit rng, span)
  at = closest_place(span.hang_empty(), ground)

  cable = model.hang(span, 0.0)
  closest = cable.at(at).y - ground.height_at(at)
  beside = [at - 0.5, at + 0.5].filter(x => ground.covers(x))
  for x in beside + ground.points.map(point => point.x) + [span.to.x * rng.float()] {
    expect cable.at(x).y - ground.height_at(x) >= closest - 1e-6
  }
}
