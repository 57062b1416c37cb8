// The side view's coordinates, and the ground in it.

// In meters: x is the horizontal distance along the line, and y is the elevation.
pub data Point { x: F64, y: F64 }

// A straight line between two points, of which `from` has the smaller x.
pub data Segment { from: Point, to: Point }

pub fn Segment.height_at(self, x: F64) -> F64 {
  @from.y + (@to.y - @from.y) * ((x - @from.x) / (@to.x - @from.x))
}

// The ground runs straight from each survey point to the next.
pub data Ground { points: List<Point> }
  where points.size >= 2 and every i in 1..points.size { points[i - 1].x < points[i].x }

pub fn Ground.covers(self, x: F64) -> Bool { @points[0].x <= x <= @points[@points.size - 1].x }

pub fn Ground.height_at(self, x: F64) -> F64 {
  require @covers(x)

  next = @points.partition_point(point => point.x < x)
  if @points[next].x == x { return @points[next].y }
  Segment { from: @points[next - 1], to: @points[next] }.height_at(x)
}

// Returns the ground at two distances, and the survey points in between.
pub fn Ground.between(self, from_x: F64, to_x: F64) -> List<Point> {
  first = @points.partition_point(point => point.x <= from_x)
  end = @points.partition_point(point => point.x < to_x)
  var points = List<Point>()
  points.push(Point { x: from_x, y: @height_at(from_x) })
  points.extend(@points[first..end])
  points.push(Point { x: to_x, y: @height_at(to_x) })
  points
}

// Returns how far `line` is above the ground, as a graph whose y is that gap. The graph bends at
// each survey point and is straight in between, so its corners hold its least and greatest values.
pub fn Ground.gaps_under(self, line: Segment) -> List<Segment> {
  below = @between(line.from.x, line.to.x)
  segments(below.map(point => Point { x: point.x, y: line.height_at(point.x) - point.y }))
}

// Joins each point to the next.
pub fn segments(points: [Point]) -> List<Segment> {
  var joined = List<Segment>()
  for i in 1..points.size { joined.push(Segment { from: points[i - 1], to: points[i] }) }
  joined
}

test "the gap under a line has a corner at each survey point" {
  ground = Ground { points: [0.0, 4.0, 6.0, 8.0].map(x => Point { x, y: x * x }) }
  line = Segment { from: Point { x: 2.0, y: 50.0 }, to: Point { x: 6.0, y: 30.0 } }
  expect ground.gaps_under(line)
    == segments([Point { x: 2.0, y: 42.0 }, Point { x: 4.0, y: 24.0 }, Point { x: 6.0, y: -6.0 }])
}

test "the ground is straight between survey points" {
  ground = Ground {
    points: [Point { x: 0.0, y: 10.0 }, Point { x: 8.0, y: 14.0 }, Point { x: 10.0, y: 0.0 }],
  }

  expect [0.0, 2.0, 8.0, 9.0, 10.0].map(x => ground.height_at(x)) == [10.0, 11.0, 14.0, 7.0, 0.0]
  expect not ground.covers(each(-0.1, 10.1))
}
