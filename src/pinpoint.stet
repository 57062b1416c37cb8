// Says where the worst clearance is in a span that's tied off, or isn't traveled. The floor is
// jagged, so its lowest corner can be beside the place where the cable itself comes closest.
part of clearance

import ./catenary { Arc }
import ./hyperbolic { Angle, Estimates }
import ./libm { Libm }

// In meters. Gaps that are this close differ only by rounding.
const same_gap_within = 1e-7

// A dense survey has thousands of points that come about as close as the worst. The load is put on
// the closest of them, going by its path between the positions that are already solved.
const points_to_solve = 16

// The cable's gap to the ground at x, with the load at `load_x`.
data Spot { x: F64, gap: F64, load_x: F64 }

// Returns the place, and how the span hangs then. `cells` are the sweep's, and `least` is their
// least gap.
fn pinpoint(edit sweep: Sweep, ground: Ground, cells: [Measured], least: F64) -> (F64, Shape) {
  claim identical(sweep.span, old sweep.span) and identical(sweep.kind, old sweep.kind)

  var witnessed = List<Spot>(), unsolved = List<Spot>()
  for i, measured in cells {
    witness = sweep.positions[measured.cell.witness].shape
    path = Segment {
      from: sweep.positions[i].shape.left.to,
      to: sweep.positions[i + 1].shape.left.to,
    }

    for corner in [measured.gaps[0].from] + measured.gaps.map(gap => gap.to) {
      if corner.y > least + precision { continue }
      (x, level) = (corner.x, ground.height_at(corner.x))
      gap = witness.height_at(x) - level
      witnessed.push(Spot { x, gap, load_x: witness.load_x() })
      if path.from.x < x < path.to.x {
        unsolved.push(Spot { x, gap: min(gap, path.height_at(x) - level), load_x: x })
      }
    }
  }

  unsolved.sort_by(spot => spot.gap)
  sweep.add(unsolved.first_items(points_to_solve).map(spot => spot.x))
  under_load = sweep.positions.map(position => {
    Point { x, y } = position.shape.left.to
    Spot { x, gap: y - ground.height_at(x), load_x: x }
  })

  // Of those that are as close, a tower or a survey point with the load on it comes first.
  spots = under_load.filter(spot => is_landmark(spot.x, sweep, ground)) + under_load + witnessed
  closest = spots.map(spot => spot.gap).min() else panic("there's a position")
  chosen =
    spots.first_where(spot => spot.gap <= closest + same_gap_within) else panic("one is closest")
  (chosen.x, sweep.positions[sweep.index_of(chosen.load_x)].shape)
}

fn is_landmark(x: F64, sweep: Sweep, ground: Ground) -> Bool {
  next = ground.points.partition_point(point => point.x < x)
  x == sweep.span.from.x or x == sweep.span.to.x or x == ground.points[next].x
}

// Returns the first place where an empty cable is closest to the ground.
fn closest_place(cable: Arc, ground: Ground) -> F64 {
  pieces = terrain.segments(ground.between(cable.from.x, cable.to.x))
  gaps = with Libm = Estimates {} {
    pieces.map(piece => {
      x = closest_over(piece, cable)
      cable.height_at(x) - piece.height_at(x)
    })
  }

  closest = gaps.min() else panic("there's a piece")
  chosen = gaps.find_where(gap => gap <= closest + same_gap_within) else panic("one is closest")
  closest_over(pieces[chosen], cable)
}

// A cable is convex, so it's closest to straight ground where their slopes match, or at an end.
fn closest_over(piece: Segment, cable: Arc) -> F64 {
  slope = (piece.to.y - piece.from.y) / (piece.to.x - piece.from.x)
  if slope <= cable.start.sinh { return piece.from.x }
  if slope >= cable.end.sinh { return piece.to.x }
  parallel = cable.from.x + cable.scale * (Angle.from_slope(slope).value - cable.start.value)
  parallel.clamp(piece.from.x, piece.to.x)
}
