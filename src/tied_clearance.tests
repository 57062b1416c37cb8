// A tied-off span's floors and clearance, against positions of the load that they weren't found
// from.
import random
import ./clearance
import ./hyperbolic { Estimates }
import ./libm { Libm }
import ./model
import ./sample_ties { random_tie, slack_tie, tie_off }
import ./span { Shape }
import ./sweep { TiedSpan, Sweep }
import ./terrain { Ground, Point }

with Libm = Estimates {}

fn random_tied_span(edit rng: random.Rng) -> TiedSpan {
  tie = if rng.below(4) == 0 {
    slack_tie(800.0 + 100.0 * rng.float(), 25.0 * rng.float().powi(3))
  } else {
    random_tie(edit rng)
  }

  TiedSpan { index: rng.below(tie.spans.size), tie }
}

// Many of these are close to a tower, where the tension changes fastest.
fn random_x(edit rng: random.Rng, tied: TiedSpan) -> F64 {
  span = tied.tie.spans[tied.index]
  distance = (span.to.x - span.from.x) * rng.float().powi(3)
  if rng.below(2) == 0 { span.from.x + distance } else { span.to.x - distance }
}

fn hang(tied: TiedSpan, load_x: F64) -> Shape {
  tied.tie.hang(tied.index, load_x).shapes[tied.index]
}

test "a tied-off cable is never below its floors" (seed: u32) {
  var rng = random.new(seed)
  tied = random_tied_span(edit rng)
  floors = Sweep.along_tied(tied).cells().map(cell => cell.floor)
  for _ in 0..10 {
    shape = hang(tied, random_x(edit rng, tied))
    for floor in floors {
      for x in [floor.from.x, shape.load_x().clamp(floor.from.x, floor.to.x), floor.to.x] {
        expect shape.height_at(x) >= floor.height_at(x)
      }
    }
  }
}

test "on a slack tied-off line, the floors and the lowest points allow for a load that's far off" {
  tied = TiedSpan { tie: slack_tie(800.0, 25.0, 12), index: 0 }
  expect hang(tied, 20.0).height_at(2.0) < hang(tied, 2.0).height_at(2.0)

  sweep = Sweep.along_tied(tied)
  shapes = List.filled_by(51, i => hang(tied, 2.0 * F64(i)))
  points = sweep.lowest_points()
  for i, cell in sweep.cells() {
    lowest = shapes.map(shape => shape.height_at(points[i].x)).min() else panic("there's a shape")
    expect cell.floor.from.y <= lowest and points[i].y.is_near(lowest, 0.05)
  }
}

test "tied off, the clearance is never overstated, and at most 5 mm understated" (seed: u32) {
  var rng = random.new(seed)
  tied = random_tied_span(edit rng)
  span = tied.tie.spans[tied.index]
  near = hang(tied, random_x(edit rng, tied))
  xs = List.filled_by(rng.below(8), _ => random_x(edit rng, tied))
    + [span.from.x - 1.0, span.to.x + 1.0]
  ground = Ground {
    points: xs.sorted().map(x => Point { x, y: near.height_at(x) - 3.0 - 9.0 * rng.float() }),
  }

  required = 10.0 * rng.float()
  var sweep = Sweep.along_tied(tied)
  found = clearance.judge(edit sweep, ground, required)

  for load_x in List.filled_by(30, _ => random_x(edit rng, tied)) + xs[..xs.size - 2] + [found.at] {
    shape = hang(tied, load_x)
    for x in [load_x, found.at, random_x(edit rng, tied)] {
      gap = shape.height_at(x) - ground.height_at(x)
      expect gap >= found.worst.y
      expect gap >= required or found.low_stretches.any(stretch => stretch.from <= x <= stretch.to)
    }
  }

  // The slow model comes that near the ground, with the load where it's said to be.
  height = model.hang(found.shape.span, found.shape.load_x()).at(found.at).y
  expect 0.0 <= height - ground.height_at(found.at) - found.worst.y <= 0.005 + 1e-5
}

fn level_tied_span(load: F64) -> TiedSpan {
  TiedSpan { tie: tie_off([model.make_span(200.0, 0.0, 50e3, 20.0, load)], 21e6), index: 0 }
}

// Returns At and Load at, over ground that's given by its distances and its depths under the load.
fn worst_places(tied: TiedSpan, depths: [(F64, F64)]) -> (F64, F64) {
  ground = Ground {
    points: depths.map(((x, depth)) => Point { x, y: hang(tied, x).left.to.y - depth }),
  }

  var sweep = Sweep.along_tied(tied)
  found = clearance.judge(edit sweep, ground, 4.0)
  (found.at, found.shape.load_x())
}

test "the worst clearance is put on the rock that's closer by a hair, with the load on it" {
  tied = level_tied_span(each(0.0, 100.0, 12e3))
  (first, second, worst) = each((5.0, 5.0001, 33.35), (5.0001, 5.0, 121.07))
  depths = [(0.0, 20.0), (33.35, first), (80.0, 20.0), (121.07, second), (200.0, 20.0)]
  expect worst_places(tied, depths) == (worst, worst)
}

test "the worst clearance is put on a tower, though the ground hardly falls away from it" {
  tied = level_tied_span(each(0.0, 12e3))
  expect worst_places(tied, [(0.0, 5.0), (0.1, 5.001), (10.0, 30.0), (200.0, 6.0)]) == (0.0, 0.0)
  expect worst_places(tied, [(0.0, 6.0), (190.0, 30.0), (199.9, 5.001), (200.0, 5.0)])
    == (200.0, 200.0)
}
