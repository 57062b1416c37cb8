// In newtons: x is toward the last tower, and y is upward.
pub data Force { x: F64, y: F64 }

// Forces balance if what's left over is at most this share of the cable's tension.
pub const balance_tolerance = 1e-6

pub fn Force.plus(self, other: Force) -> Force { Force { x: @x + other.x, y: @y + other.y } }
pub fn Force.times(self, factor: F64) -> Force { Force { x: @x * factor, y: @y * factor } }
pub fn Force.magnitude(self) -> F64 { (@x * @x + @y * @y).sqrt() }

// Whether a cable's pull is as strong as `tension`, as nearly as forces have to balance.
pub fn Force.has_tension(self, tension: F64) -> Bool {
  @magnitude().is_near(tension, balance_tolerance * tension)
}
