// Reads a drawing back in meters as a rigger would, from the numbers along each chart's axes.
import ./terrain { Point }

// One element of the picture. A rectangle's points are its two top corners.
pub data Mark { tag: Text, style: Text, points: List<Point>, words: Text }

// The marks of one chart, in meters.
pub data Panel { marks: List<Mark> }

pub fn side_view(svg: Str) -> Panel { panel_under(svg, 0) }
pub fn clearance_graph(svg: Str) -> Panel { panel_under(svg, 1) }

pub fn Panel.find(self, tag: Str, style: Str) -> List<Mark> {
  @marks.filter(mark => mark.tag == tag and mark.style == style)
}

// Returns the height of a polyline at a distance.
pub fn Mark.height_at(self, x: F64) -> F64 {
  piece = terrain.segments(@points).first_where(piece => piece.from.x <= x < piece.to.x)
    else panic("the polyline doesn't reach {x}")
  piece.height_at(x)
}

// Returns the page's width and height, in pixels.
pub fn page_size(svg: Str) -> Point {
  quoted = svg.split('"').list()
  Point { x: number(quoted[3]), y: number(quoted[5]) }
}

// Returns every element, in pixels.
pub fn marks(svg: Str) -> List<Mark> { svg.lines().filter_map(element => read_mark(element)) }

// Returns what's between one heading and the next.
fn panel_under(svg: Str, heading: Int) -> Panel {
  page = Panel { marks: marks(svg) }
  levels = page.find("text", "heading").map(mark => mark.points[0].y)
  (top, bottom) = (levels[heading], levels[heading + 1])
  pixels = Panel { marks: page.marks.filter(mark => top <= mark.points[0].y < bottom) }
  across = pixels.find("text", "tick middle").map(tick => (tick.points[0].x, number(tick.words)))

  // A label's baseline is 4 pixels under the line that it names.
  up = pixels.find("text", "tick end").map(tick => (tick.points[0].y - 4.0, number(tick.words)))
  Panel {
    marks: pixels.marks.map(mark => Mark {
      ..mark,
      points: mark.points.map(at => Point { x: meters(across, at.x), y: meters(up, at.y) }),
    }),
  }
}

// Each tick is a pixel and the number that's written beside it.
fn meters(ticks: [(F64, F64)], pixel: F64) -> F64 {
  (first, last) = (ticks[0], ticks[ticks.size - 1])
  first.1 + (last.1 - first.1) * (pixel - first.0) / (last.0 - first.0)
}

fn read_mark(element: Str) -> Mark? {
  style = try attribute(element, "class")
  tag = element.trim_prefix("<").cut(' ').0
  points: List<Point> = match tag {
    "polyline" => (try attribute(element, "points")).words().map(pair => read_point(pair))
    "circle" => [try position(element, "cx", "cy")]
    "rect" => {
      corner = try position(element, "x", "y")
      [corner, Point { ..corner, x: corner.x + number(try attribute(element, "width")) }]
    }
    else => [try position(element, "x", "y")]
  }

  words = (try element.cut('>').1).trim_suffix("</text>").replace("&#39;", "'")
  Mark { tag, style, points, words }
}

fn attribute(element: Str, name: Str) -> Str? { (try element.cut_text(" {name}='").1).cut('\'').0 }

fn position(element: Str, x: Str, y: Str) -> Point? {
  Point { x: number(try attribute(element, x)), y: number(try attribute(element, y)) }
}

fn read_point(pair: Str) -> Point {
  (x, some(y)) = pair.cut(',') else panic("not a point: {pair}")
  Point { x: number(x), y: number(y) }
}

fn number(word: Str) -> F64 { word.to_float() else panic("not a number: {word}") }
