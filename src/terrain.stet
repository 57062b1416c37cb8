// The side view's coordinates, and the ground in it.

// In meters: x is the horizontal distance along the line, and y is the elevation.
pub data Point { x: F64, y: F64 }

// A straight line between two points, of which `from` has the smaller x.
pub data Segment { from: Point, to: Point }

pub fn Segment.height_at(self, x: F64) -> F64 {
  claim identical(result, height_between(@from, @to, x))

  @from.y + (@to.y - @from.y) * ((x - @from.x) / (@to.x - @from.x))
}

pub spec fn height_between(a: Point, b: Point, x: F64) -> F64 {
  a.y + (b.y - a.y) * ((x - a.x) / (b.x - a.x))
}

// The pieces run from one distance to the other, in order and with no hole.
pub spec fn reaches(pieces: [Segment], from_x: F64, to_x: F64) -> Bool {
  pieces.size > 0
    and pieces[0].from.x == from_x
    and pieces[pieces.size - 1].to.x == to_x
    and (every piece in pieces { piece.from.x < piece.to.x })
    and every i in 1..pieces.size { pieces[i - 1].to.x == pieces[i].from.x }
}

// Every distance that the pieces reach over is in one of them.
pub proof fn has_no_hole(pieces: [Segment], from_x: F64, to_x: F64, x: F64) {
  require reaches(pieces, from_x, to_x), from_x <= x <= to_x
  claim any piece in pieces { piece.from.x <= x <= piece.to.x }

  last = pieces[pieces.size - 1]
  if x < last.from.x {
    has_no_hole(pieces[..pieces.size - 1], from_x, last.from.x, x)
  }
}

// The ground runs straight from each survey point to the next.
pub data Ground { points: List<Point> }
  where points.size >= 2 and every i in 1..points.size { points[i - 1].x < points[i].x }

pub fn Ground.covers(self, x: F64) -> Bool { @points[0].x <= x <= @points[@points.size - 1].x }

pub fn Ground.height_at(self, x: F64) -> F64 {
  require @covers(x)
  claim every point in @points {
    if point.x == x { identical(result, point.y) }
  }

  claim every i in 1..@points.size {
    if @points[i - 1].x < x < @points[i].x {
      identical(result, height_between(@points[i - 1], @points[i], x))
    }
  }

  proof all_in_order(@points)
  next = @points.partition_point(point => point.x < x)
  if @points[next].x == x { return @points[next].y }
  Segment { from: @points[next - 1], to: @points[next] }.height_at(x)
}

// No survey point is between the two distances.
pub spec fn Ground.is_straight(self, from_x: F64, to_x: F64) -> Bool {
  every point in @points { not (from_x < point.x < to_x) }
}

// Returns the ground at two distances, and the survey points in between.
pub fn Ground.between(self, from_x: F64, to_x: F64) -> List<Point> {
  require from_x < to_x
  claim result.size >= 2 and result[0].x == from_x and result[result.size - 1].x == to_x
  claim every point in result { @covers(point.x) and identical(point.y, @height_at(point.x)) }
  claim every i in 1..result.size {
    result[i - 1].x < result[i].x and @is_straight(result[i - 1].x, result[i].x)
  }

  proof all_in_order(@points)
  first = @points.partition_point(point => point.x <= from_x)
  end = @points.partition_point(point => point.x < to_x)
  var points = List<Point>()
  points.push(Point { x: from_x, y: @height_at(from_x) })
  points.extend(@points[first..end])
  points.push(Point { x: to_x, y: @height_at(to_x) })
  points
}

// Returns how far `floor` is above the ground, as a graph whose y is that gap. The graph bends at
// each survey point and is straight in between, so its corners hold its least and greatest values.
pub fn Ground.gaps_under(self, floor: Segment) -> List<Segment> {
  claim @is_graph_under(floor, result)

  below = @between(floor.from.x, floor.to.x)
  segments(below.map(point => Point { x: point.x, y: floor.height_at(point.x) - point.y }))
}

// The graph covers the whole floor, skips no survey point, and has the true gap at each corner.
pub spec fn Ground.is_graph_under(self, floor: Segment, graph: [Segment]) -> Bool {
  reaches(graph, floor.from.x, floor.to.x) and every piece in graph {
    @is_straight(piece.from.x, piece.to.x)
      and @is_gap(floor, piece.from)
      and @is_gap(floor, piece.to)
  }
}

pub spec fn Ground.is_gap(self, floor: Segment, corner: Point) -> Bool {
  @covers(corner.x)
    and identical(corner.y, height_between(floor.from, floor.to, corner.x) - @height_at(corner.x))
}

// Joins each point to the next.
pub fn segments(points: [Point]) -> List<Segment> {
  claim result.size == max(points.size - 1, 0)
  claim every i, piece in result {
    identical(piece.from, points[i]) and identical(piece.to, points[i + 1])
  }

  var joined = List<Segment>()
  for i in 1..points.size { joined.push(Segment { from: points[i - 1], to: points[i] }) }
  joined
}

proof fn all_in_order(points: [Point]) {
  require every i in 1..points.size { points[i - 1].x < points[i].x }
  claim every j in 0..points.size {
    every i in 0..j { points[i].x < points[j].x }
  }

  if points.size > 1 { all_in_order(points[..points.size - 1]) }
}

test "the gap under a floor has a corner at each survey point" {
  ground = Ground { points: [0.0, 4.0, 6.0, 8.0].map(x => Point { x, y: x * x }) }
  floor = Segment { from: Point { x: 2.0, y: 50.0 }, to: Point { x: 6.0, y: 30.0 } }
  expect ground.gaps_under(floor)
    == segments([Point { x: 2.0, y: 42.0 }, Point { x: 4.0, y: 24.0 }, Point { x: 6.0, y: -6.0 }])
}

test "the ground is straight between survey points" {
  ground = Ground {
    points: [Point { x: 0.0, y: 10.0 }, Point { x: 8.0, y: 14.0 }, Point { x: 10.0, y: 0.0 }],
  }

  expect [0.0, 2.0, 8.0, 9.0, 10.0].map(x => ground.height_at(x)) == [10.0, 11.0, 14.0, 7.0, 0.0]
  expect not ground.covers(each(-0.1, 10.1))
}
