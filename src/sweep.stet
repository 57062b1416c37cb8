// Moves the load along a span, and bounds how low the cable can get wherever the load is.
//
// Between a tower and the load, the cable is fixed by its angle at that tower, and a steeper start
// is lower all the way. So over any place, the cable is lowest either for the steepest start at the
// first tower among the loads beyond that place, or likewise from the second tower. That's usually
// for the load at the place itself, but in a slack span it can be for a load that's far off.
// That's for a held cable. The part tied_sweep does the same job for one that's tied off.
part tied_sweep

import ./catenary { Arc }
import ./search
import ./span { Shape, Span }
import ./support { Loading }
import ./terrain { Point, Segment }
import ./tie { Line, Tie }

const first_steps = 64

// In meters. This is taken off each floor, to cover rounding and the search's own error.
const margin = 1e-5

// The span's shape with the load at one place. On a tied-off line, the load also moves the other
// spans, and `loadings` has what then acts on each tower.
pub data Position {
  shape: Shape,
  loadings: List<Loading> = [],
  line: ProofOnly<Line?> = proof_only(none),
}

pub fn Position.load_x(self) -> F64 { @shape.load_x() }

// What happens in the span as the load travels.
pub type Kind =
  | held                    // The load crosses it, and the tensions at its towers stay as they are.
  | tied(TiedSpan)          // The load crosses it, and tightens the whole line.
  | untraveled(empty: Arc)  // The load never enters it.

// The load's positions in order, from one tower to the other. They include each one in which the
// cable leaves a tower more steeply than it does with the load a little to either side, if the load
// moves the cable at all. So between two neighbors, it's never steeper than in both.
pub type Sweep {
  pub readonly span: Span,
  pub readonly kind: Kind,
  pub readonly positions: List<Position>,
}
  claim @positions.size >= 2
  claim @positions[0].load_x() == @span.from.x
  claim @positions[@positions.size - 1].load_x() == @span.to.x
  claim every i in 1..@positions.size { @positions[i - 1].load_x() < @positions[i].load_x() }
  claim every position in @positions { is_solved(position, @span, @kind) }

pub spec fn is_solved(position: Position, span: Span, kind: Kind) -> Bool {
  :tied(tied) = kind else return identical(position.shape.span, span)
  position.line is some(line)
    and tied.tie.allows(line, tied.index)
    and tied.index < line.shapes.size
    and identical(position.shape, line.shapes[tied.index])
    and line.acts_as(position.loadings)
}

// The part of a span between two neighboring positions of the load.
pub data Cell {
  floor: Segment,       // The cable is above this, wherever the load is.
  witness: Size,        // the index of a position whose shape comes near the floor
  doubt: F64,           // the furthest that the witness is above the floor
  to_solve: List<F64>,  // places for the load that would lessen the doubt
}

pub fn Sweep.along(span: Span) -> Sweep {
  require span.from.x < span.to.x
  claim if succeeds { identical(result.span, span) and result.kind is :held }

  length = span.to.x - span.from.x
  var shapes: List<Shape> = [span.hang(span.from.x)]
  for i in 1..first_steps {
    shapes.push(span.hang(span.from.x + length * F64(i) / F64(first_steps)))
  }

  shapes.push(span.hang(span.to.x))
  var sweep = Sweep {
    span,
    kind: :held,
    positions: in_order(shapes.map(shape => Position { shape })),
  }

  if sweep.moves_cable() {
    steepest = sweep.valleys(start_angle) + sweep.valleys(end_angle)
    sweep.add(steepest)
  }

  sweep
}

// A load in another span leaves this one alone, or on a tied-off line only tightens it. So it's
// lowest when it's empty, and it's swept as if it were held, with the load of 0 that `span` has.
pub fn Sweep.untraveled(span: Span, empty: Arc) -> Sweep {
  require span.from.x < span.to.x
  claim if succeeds {
    identical(result.span, span) and result.kind is :untraveled(_)
  }

  Sweep { ..Sweep.along(span), kind: :untraveled(empty) }
}

// If the load is too light to move the cable, the shapes differ only by rounding, and any of them
// can look like the steepest. The margin then covers the positions between them.
fn Sweep.moves_cable(self) -> Bool {
  middle = (@span.from.x + @span.to.x) / 2.0
  heights = @positions.map(position => position.shape.height_at(middle))
  not heights.all(height => height.is_near(heights[0], margin / 10.0))
}

pub fn Sweep.add(edit self, places: [F64]) {
  claim identical(@span, old @span) and identical(@kind, old @kind)

  added = solve_each(@span, @kind, places)
  positions = replace(edit @positions, []) + added
  @positions = in_order(positions)
}

fn solve_each(span: Span, kind: Kind, places: [F64]) -> List<Position> {
  claim if succeeds {
    every position in result {
      is_solved(position, span, kind) and span.from.x <= position.load_x() <= span.to.x
    }
  }

  var positions = List<Position>()
  for x in places { positions.push(solve(span, kind, x)) }

  positions
}

fn solve(span: Span, kind: Kind, load_x: F64) -> Position {
  require span.from.x <= load_x <= span.to.x
  claim if succeeds { is_solved(result, span, kind) and result.load_x() == load_x }

  :tied(tied) = kind else return Position { shape: span.hang(load_x) }
  line = tied.tie.hang(tied.index, load_x)
  Position { shape: line.shapes[tied.index], loadings: line.loadings(), line: proof_only(line) }
}

// Sorts positions by the load's place, and keeps one for each place.
fn in_order(take positions: List<Position>) -> List<Position> {
  claim every i in 1..result.size { result[i - 1].load_x() < result[i].load_x() }
  claim every kept in result {
    any position in old positions { identical(kept, position) }
  }

  claim every position in old positions {
    result.size > 0 and result[0].load_x() <= position.load_x() <= result[result.size - 1].load_x()
  }

  positions.sort_by(position => position.load_x())
  positions.dedup_by(position => position.load_x())
  positions
}

// The angles at which the cable leaves each tower for the span. Lower is steeper downward.
fn start_angle(shape: Shape) -> F64 { shape.left.start.value }
fn end_angle(shape: Shape) -> F64 { -shape.right.end.value }

// Returns the load's position at each local minimum of `angle`. As the tension nears the least that
// will do, the minimum sharpens at the position that fails first, so this also runs into a failure
// that's between two steps.
fn Sweep.valleys(self, angle: fn(Shape) -> F64) -> List<F64> {
  var places = List<F64>()
  for i, position in @positions {
    before = @positions[max(i - 1, 0)].shape
    after = @positions[min(i + 1, @positions.size - 1)].shape
    if angle(position.shape) <= min(angle(before), angle(after)) {
      places.push(search.valley_bottom(before.load_x(), after.load_x(), x => angle(@span.hang(x))))
    }
  }

  places
}

// For each shape, the indexes of the steepest start from that shape on, and of the steepest end up
// to that shape.
fn Sweep.steepest(self) -> (List<Size>, List<Size>) {
  var starts = List.filled_by(@positions.size, i => Size(i)), ends = copy starts
  for i in reverse 0..@positions.size - 1 {
    if start_angle(@positions[starts[i + 1]].shape) < start_angle(@positions[i].shape) {
      starts[i] = starts[i + 1]
    }
  }

  for i in 1..@positions.size {
    if end_angle(@positions[ends[i - 1]].shape) < end_angle(@positions[i].shape) {
      ends[i] = ends[i - 1]
    }
  }

  (starts, ends)
}

// Returns the lowest that the cable gets over each position of the load. This is for drawing, since
// the cable can dip a little below a line through these points.
pub fn Sweep.lowest_points(self) -> List<Point> {
  if @kind is :tied(_) { return @tied_lowest_points() }
  (starts, ends) = @steepest()
  List.filled_by(@positions.size, i => {
    x = @positions[i].load_x()
    Point {
      x,
      y: min(@positions[starts[i]].shape.height_at(x), @positions[ends[i]].shape.height_at(x)),
    }
  })
}

pub fn Sweep.cells(self) -> List<Cell> {
  claim if succeeds {
    terrain.reaches(result.map(cell => cell.floor), @span.from.x, @span.to.x)
  }

  cells = if @kind is not :tied(_) {
    (starts, ends) = @steepest()
    List.filled_by(@positions.size - 1, i => @held_cell(i, starts[i], ends[i + 1]))
  } else {
    bounds = Bounds.of(@positions)
    List.filled_by(@positions.size - 1, i => @tied_cell(i, bounds))
  }

  prove every i, cell in cells { @is_over_cell(cell.floor, i) }
  cells
}

spec fn Sweep.is_over_cell(self, floor: Segment, i: Int) -> Bool {
  0 <= i < @positions.size - 1
    and identical(floor.from.x, @positions[i].load_x())
    and identical(floor.to.x, @positions[i + 1].load_x())
}

// Returns the places where cell i begins and ends.
fn Sweep.cell_ends(self, i: Int) -> (F64, F64) {
  (@positions[i].load_x(), @positions[i + 1].load_x())
}

fn Sweep.held_cell(self, own: Int, steepest_start: Size, steepest_end: Size) -> Cell {
  claim if succeeds { @is_over_cell(result.floor, own) }

  (from_x, to_x) = @cell_ends(own)
  left = tangent_under(@positions[steepest_start].shape.left, from_x, to_x)
  right = tangent_under(@positions[steepest_end].shape.right, from_x, to_x)
  floor = floor_under(left, right)
  is_left_lower = left.from.y + left.to.y < right.from.y + right.to.y
  witness = if is_left_lower { steepest_start } else { steepest_end }
  Cell { floor, witness, doubt: @doubt(witness, floor), to_solve: halfway(from_x, to_x) }
}

fn floor_under(a: Segment, b: Segment) -> Segment {
  Segment {
    from: Point { x: a.from.x, y: min(a.from.y, b.from.y) - margin },
    to: Point { x: a.to.x, y: min(a.to.y, b.to.y) - margin },
  }
}

// A hanging cable is convex, so it's furthest above a straight line at one of the line's ends.
fn Sweep.doubt(self, witness: Size, floor: Segment) -> F64 {
  shape = @positions[witness].shape
  max(shape.height_at(floor.from.x) - floor.from.y, shape.height_at(floor.to.x) - floor.to.y)
}

// This is empty if no float is between the two.
fn halfway(from_x: F64, to_x: F64) -> List<F64> {
  middle = (from_x + to_x) / 2.0
  if from_x < middle < to_x { [middle] } else { [] }
}

// A catenary is convex, so it's above its tangent.
fn tangent_under(arc: Arc, from_x: F64, to_x: F64) -> Segment {
  middle = (from_x + to_x) / 2.0
  height = arc.height_at(middle)
  slope = arc.angle_at(middle).sinh
  Segment {
    from: Point { x: from_x, y: height + slope * (from_x - middle) },
    to: Point { x: to_x, y: height + slope * (to_x - middle) },
  }
}
