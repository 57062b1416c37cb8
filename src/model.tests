// A slow model of a span, which shares no formula with the program and uses no hyperbolic function.
// It steps along the cable by Runge-Kutta: the weight across the cable bends it, and the weight
// along it changes its tension.
import math { pi }
import random
import ./span { Span }
import ./terrain { Point }

// The angle is in radians above the horizontal. `length` is of the cable so far, and `strain` is
// the sum of each of its meters' tensions.
pub data State { y: F64, angle: F64, tension: F64, length: F64 = 0.0, strain: F64 = 0.0 }

fn State.moved(self, rate: State, dx: F64) -> State {
  State {
    y: @y + rate.y * dx,
    angle: @angle + rate.angle * dx,
    tension: @tension + rate.tension * dx,
    length: @length + rate.length * dx,
    strain: @strain + rate.strain * dx,
  }
}

fn State.rate(self, weight: F64) -> State {
  slope = @angle.tan()
  length = (1.0 + slope * slope).sqrt()
  State {
    y: slope,
    angle: weight / @tension,
    tension: weight * slope,
    length,
    strain: @tension * length,
  }
}

fn State.follow(self, weight: F64, distance: F64) -> State {
  var state = copy self
  dx = distance / 200.0
  for _ in 0..200 {
    // Steps in x can't follow a cable that turns up to the vertical, which never comes down again.
    if state.angle + dx * weight / state.tension > 1.55 or state.tension <= 0.0 {
      return State { ..state, y: F64.infinity() }
    }

    a = state.rate(weight)
    b = state.moved(a, dx / 2.0).rate(weight)
    c = state.moved(b, dx / 2.0).rate(weight)
    d = state.moved(c, dx).rate(weight)
    state = state.moved(a, dx / 6.0).moved(b, dx / 3.0).moved(c, dx / 3.0).moved(d, dx / 6.0)
  }

  state
}

// Returns the cable's state at x, if it leaves the first tower at the angle `aim`.
fn state_at(span: Span, load_x: F64, aim: F64, x: F64) -> State {
  start = State { y: span.from.y, angle: aim, tension: span.from_tension }
  before = start.follow(span.cable_weight, min(x, load_x) - span.from.x)
  if x < load_x { return before }

  // Square to the carriage's track, 2 T sin(half) = load cos(angle + half).
  half =
    (span.load * before.angle.cos()).atan2(2.0 * before.tension + span.load * before.angle.sin())
  State { ..before, angle: before.angle + 2.0 * half }.follow(span.cable_weight, x - load_x)
}

// Returns the highest angle at which the cable reaches the second tower.
pub fn find_aim(span: Span, load_x: F64) -> F64? {
  var high = (span.to.y - span.from.y).atan2(span.to.x - span.from.x)
  while not lands_short(span, load_x, high - 0.01) {
    high -= 0.01
    if high < 0.1 - pi / 2.0 { return none }
  }

  var low = high - 0.01
  for _ in 0..35 {
    middle = (low + high) / 2.0
    if lands_short(span, load_x, middle) { low = middle } else { high = middle }
  }

  low
}

fn lands_short(span: Span, load_x: F64, aim: F64) -> Bool {
  state_at(span, load_x, aim, span.to.x).y <= span.to.y
}

// How a span hangs with the load at one place.
pub type Cable { span: Span, load_x: F64, aim: F64 }

// This is for a span that's expected to solve.
pub fn hang(span: Span, load_x: F64) -> Cable {
  Cable { span, load_x, aim: find_aim(span, load_x) else panic("the model found no shape") }
}

pub fn Cable.at(self, x: F64) -> State { state_at(@span, @load_x, @aim, x) }

// A span of a tied-off line whose tensions have risen by `rise`.
pub fn tightened(span: Span, rise: F64, is_loaded: Bool) -> Span {
  Span {
    ..span,
    from_tension: span.from_tension + rise,
    to_tension: span.to_tension + rise,
    load: if is_loaded { span.load } else { 0.0 },
  }
}

pub fn unstretched_length(span: Span, load_x: F64, stiffness: F64) -> F64 {
  end = hang(span, load_x).at(span.to.x)
  end.length - end.strain / stiffness
}

// Returns a tied-off line's spans with the load at `load_x`, in the one whose index is `loaded`.
// The secant method finds the rise in tension that keeps the unstretched length.
pub fn tied_spans(spans: [Span], loaded: Int, load_x: F64, stiffness: F64) -> List<Span> {
  empty = spans.sum(span => unstretched_length(tightened(span, 0.0, false), span.from.x, stiffness))
  var rise = 0.0, step = 100.0, before: F64? = none
  for _ in 0..50 {
    tight = List.filled_by(spans.size, i => tightened(spans[i], rise, i == loaded))
    spare = tight.sum(
      span => unstretched_length(span, load_x.clamp(span.from.x, span.to.x), stiffness)
    ) - empty
    if spare.abs() <= 1e-7 { return tight }
    if before is some(last) { step *= spare / (last - spare) }
    before = spare
    rise += step
  }

  panic("the model found no tension")
}

// A span that starts at the origin.
pub fn make_span(length: F64, rise: F64, tension: F64, cable_weight: F64, load: F64) -> Span {
  Span {
    from: Point { x: 0.0, y: 0.0 },
    to: Point { x: length, y: rise },
    from_tension: tension,
    to_tension: tension + cable_weight * rise,
    cable_weight,
    load,
  }
}

// A span that solves, from taut to quite slack, and up to 45 degrees uphill or downhill.
pub fn random_span(edit rng: random.Rng) -> Span {
  length = 20.0 + 600.0 * rng.float()
  rise = length * (2.0 * rng.float() - 1.0)
  weight = 5.0 + 50.0 * rng.float()
  least_tension = weight * length * (1.5 + 30.0 * rng.float().powi(3))
  load = least_tension * 0.4 * rng.float()
  make_span(length, rise, least_tension + weight * max(-rise, 0.0), weight, load)
}

// One to three such spans in a row, each no longer than the first.
pub fn random_line(edit rng: random.Rng) -> List<Span> {
  first = random_span(edit rng)
  var spans: List<Span> = [first]
  for _ in 0..rng.below(3) {
    last = spans[spans.size - 1]
    length = first.to.x * (0.05 + 0.95 * rng.float())
    y = max(last.to.y + length * (2.0 * rng.float() - 1.0), min(first.to.y, 0.0))
    spans.push(Span {
      ..first,
      from: last.to,
      to: Point { x: last.to.x + length, y },
      from_tension: last.to_tension,
      to_tension: first.from_tension + first.cable_weight * y,
    })
  }

  spans
}

// From the softest cable that's allowed to one that hardly stretches.
pub fn random_stiffness(edit rng: random.Rng, tension: F64) -> F64 {
  20.0 * tension * 500.0.pow(rng.float())
}
