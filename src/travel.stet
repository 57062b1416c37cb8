// Moves the load along a span, and bounds how low the cable can get wherever the load is.
//
// Between a tower and the load, the cable is fixed by its angle at that tower, and a steeper start
// is lower all the way. So over any place, the cable is lowest either for the steepest start at the
// first tower among the loads beyond that place, or likewise from the second tower. That's usually
// for the load at the place itself, but in a slack span it can be for a load that's far off.
import ./catenary { Arc }
import ./search
import ./span { Shape, Span }
import ./terrain { Point, Segment }

const first_steps = 64

// In meters. This is taken off each floor, to cover rounding and the search's own error.
const margin = 1e-5

// The span's shapes in order of the load's position, from one tower to the other. They include each
// shape in which the cable leaves a tower more steeply than it does with the load a little to
// either side, if the load moves the cable at all. So between two neighbors, it's never steeper
// than in both.
pub type Travel { pub readonly span: Span, pub readonly shapes: List<Shape> }
  claim @shapes.size >= 2
  claim @shapes[0].load_x() == @span.from.x and @shapes[@shapes.size - 1].load_x() == @span.to.x
  claim every i in 1..@shapes.size { @shapes[i - 1].load_x() < @shapes[i].load_x() }
  claim every shape in @shapes { identical(shape.span, @span) }

// The part of a span between two neighboring positions of the load.
pub data Cell {
  floor: Segment,  // The cable is above this, wherever the load is.
  witness: Size,   // the index of a shape that comes near the floor
  doubt: F64,      // the furthest that the witness is above the floor
}

pub fn Travel.along(span: Span) -> Travel {
  require span.from.x < span.to.x
  claim if succeeds { identical(result.span, span) }

  length = span.to.x - span.from.x
  var shapes: List<Shape> = [span.hang(span.from.x)]
  for i in 1..first_steps {
    shapes.push(span.hang(span.from.x + length * F64(i) / F64(first_steps)))
  }

  shapes.push(span.hang(span.to.x))
  var travel = Travel { span, shapes: in_order(shapes) }
  if travel.moves_cable() {
    steepest = travel.valleys(start_angle) + travel.valleys(end_angle)
    travel.add(steepest)
  }

  travel
}

// If the load is too light to move the cable, the shapes differ only by rounding, and any of them
// can look like the steepest. The margin then covers the positions between them.
fn Travel.moves_cable(self) -> Bool {
  middle = (@span.from.x + @span.to.x) / 2.0
  heights = @shapes.map(shape => shape.height_at(middle))
  not heights.all(height => height.is_near(heights[0], margin / 10.0))
}

pub fn Travel.add(edit self, positions: [F64]) {
  claim identical(@span, old @span)

  added = positions.map(x => @span.hang(x))
  prove every shape in added { identical(shape.span, @span) }
  shapes = replace(edit @shapes, []) + added
  @shapes = in_order(shapes)
}

// Sorts shapes by the load's position, and keeps one for each position.
fn in_order(take shapes: List<Shape>) -> List<Shape> {
  claim every i in 1..result.size { result[i - 1].load_x() < result[i].load_x() }
  claim every kept in result {
    any shape in old shapes { identical(kept, shape) }
  }

  claim every shape in old shapes {
    result.size > 0 and result[0].load_x() <= shape.load_x() <= result[result.size - 1].load_x()
  }

  shapes.sort_by(shape => shape.load_x())
  shapes.dedup_by(shape => shape.load_x())
  shapes
}

// The angles at which the cable leaves each tower for the span. Lower is steeper downward.
fn start_angle(shape: Shape) -> F64 { shape.left.start.value }
fn end_angle(shape: Shape) -> F64 { -shape.right.end.value }

// Returns the load's position at each local minimum of `angle`. As the tension nears the least that
// will do, the minimum sharpens at the position that fails first, so this also runs into a failure
// that's between two steps.
fn Travel.valleys(self, angle: fn(Shape) -> F64) -> List<F64> {
  var positions = List<F64>()
  for i, shape in @shapes {
    before = @shapes[max(i - 1, 0)]
    after = @shapes[min(i + 1, @shapes.size - 1)]
    if angle(shape) <= min(angle(before), angle(after)) {
      positions.push(
        search.valley_bottom(before.load_x(), after.load_x(), x => angle(@span.hang(x)))
      )
    }
  }

  positions
}

// For each shape, the indexes of the steepest start from that shape on, and of the steepest end up
// to that shape.
fn Travel.steepest(self) -> (List<Size>, List<Size>) {
  var starts = List.filled_by(@shapes.size, i => Size(i)), ends = copy starts
  for i in reverse 0..@shapes.size - 1 {
    if start_angle(@shapes[starts[i + 1]]) < start_angle(@shapes[i]) { starts[i] = starts[i + 1] }
  }

  for i in 1..@shapes.size {
    if end_angle(@shapes[ends[i - 1]]) < end_angle(@shapes[i]) { ends[i] = ends[i - 1] }
  }

  (starts, ends)
}

// Returns the lowest that the cable gets over each position of the load. This is for drawing, since
// the cable can dip a little below a line through these points.
pub fn Travel.lowest_points(self) -> List<Point> {
  (starts, ends) = @steepest()
  List.filled_by(@shapes.size, i => {
    x = @shapes[i].load_x()
    Point { x, y: min(@shapes[starts[i]].height_at(x), @shapes[ends[i]].height_at(x)) }
  })
}

pub fn Travel.cells(self) -> List<Cell> {
  claim if succeeds {
    terrain.reaches(result.map(cell => cell.floor), @span.from.x, @span.to.x)
  }

  (starts, ends) = @steepest()
  var cells = List<Cell>()
  for i in 1..@shapes.size {
    invariant cells.size == i - 1
    invariant every at, cell in cells {
      cell.floor.from.x == @shapes[at].load_x() and cell.floor.to.x == @shapes[at + 1].load_x()
    }

    cells.push(@cell(@shapes[i - 1].load_x(), @shapes[i].load_x(), starts[i - 1], ends[i]))
  }

  cells
}

fn Travel.cell(self, from_x: F64, to_x: F64, steepest_start: Size, steepest_end: Size) -> Cell {
  claim if succeeds {
    identical(result.floor.from.x, from_x) and identical(result.floor.to.x, to_x)
  }

  left = line_under(@shapes[steepest_start].left, from_x, to_x)
  right = line_under(@shapes[steepest_end].right, from_x, to_x)
  from = Point { x: from_x, y: min(left.from.y, right.from.y) - margin }
  to = Point { x: to_x, y: min(left.to.y, right.to.y) - margin }

  is_left_lower = left.from.y + left.to.y < right.from.y + right.to.y
  witness = if is_left_lower { steepest_start } else { steepest_end }

  // A hanging cable is convex, so it's furthest above a straight line at one of the line's ends.
  shape = @shapes[witness]
  doubt = max(shape.height_at(from_x) - from.y, shape.height_at(to_x) - to.y)
  Cell { floor: Segment { from, to }, witness, doubt }
}

// A catenary is convex, so it's above its tangent.
fn line_under(arc: Arc, from_x: F64, to_x: F64) -> Segment {
  middle = (from_x + to_x) / 2.0
  height = arc.height_at(middle)
  slope = arc.angle_at(middle).sinh
  Segment {
    from: Point { x: from_x, y: height + slope * (from_x - middle) },
    to: Point { x: to_x, y: height + slope * (to_x - middle) },
  }
}
