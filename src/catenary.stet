// The curve of a cable that hangs under its own weight alone.
import ./force { Force }
import ./hyperbolic { Angle }
import ./terrain { Point }

// A piece of a catenary. Its angle grows by 1 in every `scale` meters of horizontal distance.
pub data Arc {
  from: Point,
  to: Point,
  start: Angle,
  end: Angle,
  pull: F64,  // the horizontal part of the tension, which is the same all along
  scale: F64,
}

// Follows a cable as far as `to_x`, from a point where its direction and tension are known.
pub fn Arc.hang(from: Point, start: Angle, tension: F64, weight: F64, to_x: F64) -> Arc {
  claim if succeeds { identical(result.scale, result.pull / weight) }

  pull = tension / start.cosh
  stub = Arc { from, to: from, start, end: start, pull, scale: pull / weight }
  Arc { ..stub, to: Point { x: to_x, y: stub.height_at(to_x) }, end: stub.angle_at(to_x) }
}

// This and `height_at` also follow the curve past the arc's ends.
pub fn Arc.angle_at(self, x: F64) -> Angle { Angle.of(@start.value + (x - @from.x) / @scale) }

pub fn Arc.height_at(self, x: F64) -> F64 {
  // This is scale * (cosh(end) - cosh(start)), which as written would lose a taut cable's digits.
  half_turn = Angle.of((x - @from.x) / @scale / 2.0)
  @from.y + 2.0 * @scale * half_turn.sinh * Angle.of(@start.value + half_turn.value).sinh
}

// The cable's pull on whatever holds each of its ends.
pub fn Arc.pull_on_start(self) -> Force { Force { x: @pull, y: @pull * @start.sinh } }
pub fn Arc.pull_on_end(self) -> Force { Force { x: -@pull, y: -@pull * @end.sinh } }

// Each meter of the arc holds 1 - tension / stiffness meters of unstretched cable.
pub fn Arc.unstretched_length(self, stiffness: F64) -> F64 {
  // These are scale * (sinh(end) - sinh(start)) and the tension's integral along that length, in
  // forms that keep a taut cable's digits.
  (run, climb) = (@to.x - @from.x, @to.y - @from.y)
  (coshes, sinhs) = (@start.cosh + @end.cosh, @start.sinh + @end.sinh)
  length = @scale * coshes * (run / @scale / 2.0).tanh()
  length - @pull * (2.0 * run + length * coshes + climb * sinhs) / 4.0 / stiffness
}

// Two catenaries join the same points with the same tensions. The shallow one is taut: starting it
// lower lowers its far end. The deep one is unstable, and would run away with the counterweight.
pub fn Arc.is_taut(self) -> Bool {
  turn = Angle.of((@to.x - @from.x) / @scale)
  turn.sinh + turn.value * @start.sinh * @end.sinh >= 0.0
}

// The curve y = 10 cosh(x / 10), from -half_width to half_width.
fn textbook_arc(half_width: F64) -> Arc {
  start = Angle.of(-half_width / 10.0)
  from = Point { x: -half_width, y: 10.0 * start.cosh }
  Arc.hang(from, start, 2.0 * from.y, 2.0, half_width)
}

test "an arc is a catenary, and its ends carry its weight" {
  arc = textbook_arc(10.0)
  expect arc.height_at(0.0).is_near(10.0, 1e-12)
  expect arc.height_at(20.0).is_near(37.621957, 1e-6)
  expect arc.to.y.is_near(15.430806, 1e-6)

  total = arc.pull_on_start().plus(arc.pull_on_end())
  expect total.x == 0.0 and total.y.is_near(-2.0 * 23.504024, 1e-5)
}

test "an arc holds less cable than its length, by its stretch" {
  // It's 20 sinh(1) long, and its tension adds up to 200 + 100 sinh(2) along that.
  expect textbook_arc(10.0).unstretched_length(1000.0).is_near(23.504024 - 0.562686, 1e-6)
}

// The limit is where u tanh(u) = 1, at u = 1.19968.
expect textbook_arc(11.99).is_taut() and not textbook_arc(12.0).is_taut()
