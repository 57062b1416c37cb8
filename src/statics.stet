// What the claims mean by "the forces balance", and by a length of cable. This is written out from
// plain numbers, and has to share no function or tolerance with the checks in force, span,
// support and tie, or one slip would change both.
import ./catenary { Arc }
import ./terrain { Point }

pub spec fn length(x: F64, y: F64) -> F64 { (x * x + y * y).sqrt() }

// A pull with these parts is as strong as `tension`, to one part in a million.
pub spec fn is_tension(x: F64, y: F64, tension: F64) -> Bool {
  (length(x, y) - tension).abs() <= 1e-6 * tension
}

// The cable starts on one tower's top, is unbroken at the load, and ends within 0.01 mm of the
// other.
pub spec fn joins(left: Arc, right: Arc, from: Point, to: Point) -> Bool {
  left.from == from
    and left.to == right.from
    and right.to.x == to.x
    and (right.to.y - to.y).abs() <= 1e-5
}

// The arc is as sharply curved as a cable of this weight is under that pull.
pub spec fn has_weight(arc: Arc, weight: F64) -> Bool { identical(arc.scale, arc.pull / weight) }

// The cable's two pulls on the load, the haul rope's and the load's weight add up to at most a
// millionth of the tension.
pub spec fn carries(left: Arc, right: Arc, load: F64) -> Bool {
  (back_x, back_y) = (-left.pull, -left.pull * left.end.sinh)
  (onward_x, onward_y) = (right.pull, right.pull * right.start.sinh)
  (back, onward) = (length(back_x, back_y), length(onward_x, onward_y))

  // The haul rope pulls halfway between the cable's two directions.
  along_x = onward_x * (1.0 / onward) + back_x * (-1.0 / back)
  along_y = onward_y * (1.0 / onward) + back_y * (-1.0 / back)
  track_x = along_x * (1.0 / length(along_x, along_y))
  track_y = along_y * (1.0 / length(along_x, along_y))
  haul = load * track_y

  sum_x = back_x + onward_x + track_x * haul + 0.0
  sum_y = back_y + onward_y + track_y * haul + -load
  length(sum_x, sum_y) <= 1e-6 * back
}

// The length of a catenary, less what its tension has stretched it by.
pub spec fn unstretched(arc: Arc, stiffness: F64) -> F64 {
  Arc { from, to, start, end, pull, scale } = arc
  hanging = scale * (start.cosh + end.cosh) * ((to.x - from.x) / scale / 2.0).tanh()
  terms = 2.0 * (to.x - from.x)
    + hanging * (start.cosh + end.cosh)
    + (to.y - from.y) * (start.sinh + end.sinh)
  hanging - pull * terms / 4.0 / stiffness
}
