// A rectangle of an SVG picture that plots meters against meters.
import markup
import ./label { Label }
import ./terrain { Point }
import ./wording

// `low` and `high` are the values at the bottom left and the top right. The rest are in pixels.
pub data Chart { low: Point, high: Point, left: F64, top: F64, width: F64, height: F64 }

pub fn Chart.x(self, meters: F64) -> F64 {
  (@left + @width * ((meters - @low.x) / (@high.x - @low.x))).round_to(2)
}

pub fn Chart.y(self, meters: F64) -> F64 {
  (@top + @height * ((@high.y - meters) / (@high.y - @low.y))).round_to(2)
}

pub fn Chart.bottom(self) -> F64 { @top + @height }

// How many times larger a meter of height is drawn than a meter of distance.
pub fn Chart.exaggeration(self) -> F64 {
  (@height / (@high.y - @low.y)) / (@width / (@high.x - @low.x))
}

pub fn Chart.polyline(self, style: Str, points: [Point]) -> Html {
  pixels = points.map(point => "{@x(point.x)},{@y(point.y)}").join(" ")
  "<polyline class='{style}' points='{pixels}'/>\n"
}

pub fn Chart.dot(self, style: Str, at: Point) -> Html {
  "<circle class='{style}' cx='{@x(at.x)}' cy='{@y(at.y)}' r='4.5'/>\n"
}

// Shades a range of distances, widely enough to be seen.
pub fn Chart.band(self, style: Str, from: F64, to: F64) -> Html {
  width = max(@x(to) - @x(from), 2.0).round_to(2)
  "<rect class='{style}' x='{@x(from)}' y='{@top}' width='{width}' height='{@height}'/>\n"
}

pub fn Chart.grid(self) -> List<Html> {
  @x_ticks().map(x => @polyline("grid", [Point { x, y: @low.y }, Point { x, y: @high.y }]))
    + @y_ticks().map(y => @polyline("grid", [Point { x: @low.x, y }, Point { x: @high.x, y }]))
    + @axis_numbers().map(number => number.html())
}

pub fn Chart.axis_numbers(self) -> List<Label> {
  @x_ticks().map(x => Label.figure("tick middle", @x(x), @bottom() + 16.0, wording.plain(x)))
    + @y_ticks().map(y => Label.figure("tick end", @left - 10.0, @y(y) + 4.0, wording.plain(y)))
}

fn Chart.x_ticks(self) -> List<F64> { ticks(@low.x, @high.x, @width / 80.0) }
fn Chart.y_ticks(self) -> List<F64> { ticks(@low.y, @high.y, @height / 30.0) }

// Returns the round numbers in a range, with at most about `room` steps between them.
fn ticks(low: F64, high: F64, room: F64) -> List<F64> {
  least_step = max((high - low) / room, 0.001)
  power = 10.0.pow(least_step.log10().floor())
  step = power * ([1.0, 2.0, 5.0].first_where(factor => factor * power >= least_step) else 10.0)
  var values = List<F64>(), count = (low / step).ceil()
  while count * step <= high {
    values.push(count * step)
    count += 1.0
  }

  values
}

expect ticks(-15.0, 100.0, 3.0) == [0.0, 50.0, 100.0]
expect ticks(3.0, 31.0, 4.0) == [10.0, 20.0, 30.0]
