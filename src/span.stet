// Finds how one span hangs with the load at one place, and checks that the forces balance.
import ./catenary { Arc }
import ./force { Force, balance_tolerance }
import ./hyperbolic { Angle, Fault }
import ./search
import ./statics
import ./terrain { Point }

// In meters. The search aims far closer to the far tower than the check asks.
const search_tolerance = 1e-9
const miss_tolerance = 1e-5

// The search starts along the chord and turns down by this hyperbolic angle, to all but vertical.
const search_range = 40.0

// The cable between two tower tops. Its tensions there don't depend on where the load is.
pub data Span {
  from: Point,
  to: Point,
  from_tension: F64,
  to_tension: F64,
  cable_weight: F64,
  load: F64,
}

// The tension grows with elevation, so it's greatest at the higher tower.
pub fn Span.greatest_tension(self) -> F64 { max(@from_tension, @to_tension) }

pub type Trouble =
  | no_tension
  | cable_too_heavy
  | load_too_heavy(x: F64)
  | unbalanced(x: F64)
  | overstretched(x: F64)
  | wrong_length(x: F64)

// A span in equilibrium, as two arcs that meet at the load.
pub type Shape { pub readonly span: Span, pub readonly left: Arc, pub readonly right: Arc }
  claim @span.from.x <= @left.to.x <= @span.to.x
  claim statics.joins(@left, @right, @span.from, @span.to)
  claim statics.is_tension(@left.pull, @left.pull * @left.start.sinh, @span.from_tension)
  claim statics.is_tension(-@right.pull, -@right.pull * @right.end.sinh, @span.to_tension)
  claim statics.carries(@left, @right, @span.load)
  claim statics.has_weight(@left, @span.cable_weight)
  claim statics.has_weight(@right, @span.cable_weight)

pub fn Shape.load_x(self) -> F64 { @left.to.x }

pub fn Shape.height_at(self, x: F64) -> F64 {
  if x <= @load_x() { @left.height_at(x) } else { @right.height_at(x) }
}

// One arc of this span's cable covers all of it, and ends within 0.01 mm of the second tower.
pub spec fn Span.is_empty_cable(self, arc: Arc) -> Bool {
  arc.from.x == @from.x
    and arc.to.x == @to.x
    and (arc.to.y - @to.y).abs() <= 1e-5
    and statics.has_weight(arc, @cable_weight)
}

// Returns the cable with no load on it.
pub fn Span.hang_empty(self) -> Arc {
  claim if succeeds { @is_empty_cable(result) }

  shape = Span { ..self, load: 0.0 }.hang(@from.x) catch Trouble.load_too_heavy(_) {
    fail Trouble.cable_too_heavy
  }

  shape.right
}

pub fn Span.hang(self, load_x: F64) -> Shape {
  require @from.x <= load_x <= @to.x
  claim if succeeds { identical(result.span, self) and result.load_x() == load_x }

  @hang_aimed(@find_aim(load_x), load_x)
}

// Aims the cable from the first tower, lower and lower, until it lands on the second.
fn Span.find_aim(self, load_x: F64) -> F64 {
  if not (@from_tension > 0.0 and @to_tension > 0.0) { fail Trouble.no_tension }
  chord = Angle.from_slope((@to.y - @from.y) / (@to.x - @from.x)).value
  search.highest_root(chord - search_range, chord, search_tolerance, angle => {
    if @shoot(angle, load_x) is some((_, right)) { right.to.y - @to.y } else { F64.infinity() }
  }) else fail Trouble.load_too_heavy(load_x)
}

// Returns the shape that leaves the first tower at the angle `aim`, if it's in equilibrium.
pub fn Span.hang_aimed(self, aim: F64, load_x: F64) -> Shape {
  require @from.x <= load_x <= @to.x
  claim if succeeds { identical(result.span, self) and result.load_x() == load_x }

  (left, right) = @shoot(aim, load_x) else fail Trouble.unbalanced(load_x)
  if not is_balanced(self, left, right) { fail Trouble.unbalanced(load_x) }
  Shape { span: self, left, right }
}

// Follows the cable across the span. Returns none if it can't hold the load, or isn't stable.
fn Span.shoot(self, aim: F64, load_x: F64) -> (Arc, Arc)? {
  claim if succeeds and result is some((left, right)) {
    statics.has_weight(left, @cable_weight) and statics.has_weight(right, @cable_weight)
  }

  // A wrong answer from the C library is never taken for a cable that can't hold the load.
  claim if succeeds {
    (every Angle.of(_) failed fault { fault is :out_of_range(_) })
      and every Angle.from_slope(_) failed fault { fault is :out_of_range(_) }
  }

  {
    left = Arc.hang(@from, Angle.of(aim), @from_tension, @cable_weight, load_x)
    tension = left.pull * left.end.cosh

    // A rolling load leaves the tension alone, and turns the cable by 2 atanh(load / 2 tension).
    share = @load / (2.0 * tension)
    if share >= 1.0 or not left.is_taut() { return none }
    half_kink = Angle.from_slope(share / (1.0 - share * share).sqrt())
    onward = Angle.of(left.end.value + 2.0 * half_kink.value)

    right = Arc.hang(left.to, onward, tension, @cable_weight, @to.x)
    if right.is_taut() { (left, right) } else { none }
  } catch Fault.out_of_range(_) {
    none
  }
}

// This adds up plain force vectors, and so doesn't rely on the formulas that `shoot` uses.
pub fn is_balanced(span: Span, left: Arc, right: Arc) -> Bool {
  left.from == span.from
    and left.to == right.from
    and right.to.x == span.to.x
    and right.to.y.is_near(span.to.y, miss_tolerance)
    and left.pull_on_start().has_tension(span.from_tension)
    and right.pull_on_end().has_tension(span.to_tension)
    and holds_load(left.pull_on_end(), right.pull_on_start(), span.load)
}

// The haul rope pulls along the carriage's track, which bisects the cable's two directions, and
// takes the part of the load's weight that's along it.
fn holds_load(back: Force, onward: Force, load: F64) -> Bool {
  along = onward.times(1.0 / onward.magnitude()).plus(back.times(-1.0 / back.magnitude()))
  track = along.times(1.0 / along.magnitude())
  haul = track.times(load * track.y)
  left_over = back.plus(onward).plus(haul).plus(Force { x: 0.0, y: -load })
  left_over.magnitude() <= balance_tolerance * back.magnitude()
}
