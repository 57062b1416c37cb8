// Hyperbolic functions from the C library, with every result checked before it's used.
import ./libm { Libm }

// Up to here cosh and its square are finite, so an infinity from the library is a fault.
const largest_angle = 300.0

// The library is good to a few parts in 1e16.
const tolerance = 1e-13

pub type Fault =
  | out_of_range(F64)  // The library wasn't asked.
  | wrong_cosh_or_sinh(F64)
  | wrong_asinh(F64)

// Stet's own functions, for a search that would be too slow with a call into the sandbox for each.
// They may only choose what to try. The curves of an answer have to come from the C library.
// Tests that solve thousands of shapes also use them in its place.
pub data Estimates {}

pub Estimates is Libm {
  fn cosh(self, x: F64) -> F64 { x.cosh() }
  fn sinh(self, x: F64) -> F64 { x.sinh() }
  fn asinh(self, x: F64) -> F64 { x.asinh() }
}

// A hyperbolic angle. As the direction of a cable, its sinh is the slope, and its cosh is the ratio
// of the tension to the horizontal pull.
pub type Angle { pub readonly value: F64, pub readonly cosh: F64, pub readonly sinh: F64 }
  claim @cosh.is_finite() and @sinh.is_finite()
  claim is_close(1.0 + @sinh * @sinh, @cosh * @cosh)
  claim is_close(@cosh + @sinh.abs(), @value.abs().exp())
  claim if @value == 0.0 { @sinh == 0.0 } else { 1.0 - 1e-13 <= @sinh / @value <= @cosh + 1e-13 }

// The claims don't use `agrees` or `tolerance`, so that a slip in those can't change them too.
pub spec fn is_close(found: F64, expected: F64) -> Bool {
  (found - expected).abs() <= 1e-13 * expected.abs()
}

pub fn Angle.of(value: F64) -> Angle {
  claim if succeeds { result.value == value }
  claim if fails Fault.out_of_range(_) { Libm.cosh never called and Libm.sinh never called }

  if not (value.abs() <= largest_angle) { fail Fault.out_of_range(value) }
  cosh = Libm.cosh(value)
  sinh = Libm.sinh(value)
  if not (cosh.is_finite() and sinh.is_finite() and is_consistent(value, cosh, sinh)) {
    fail Fault.wrong_cosh_or_sinh(value)
  }

  Angle { value, cosh, sinh }
}

pub fn Angle.from_slope(slope: F64) -> Angle {
  claim if succeeds { is_close(result.sinh, slope) }
  claim if fails Fault.out_of_range(_) { Libm.asinh never called }

  if not (slope.abs() <= 1e100) { fail Fault.out_of_range(slope) }
  value = Libm.asinh(slope)
  if not (value.abs() <= largest_angle) { fail Fault.wrong_asinh(slope) }
  angle = Angle.of(value)
  if not agrees(angle.sinh, slope) { fail Fault.wrong_asinh(slope) }
  angle
}

fn is_consistent(x: F64, cosh: F64, sinh: F64) -> Bool {
  // The last test holds a tiny sinh to its sign and size, which the other two can't see.
  agrees(1.0 + sinh * sinh, cosh * cosh)
    and agrees(cosh + sinh.abs(), x.abs().exp())
    and if x == 0.0 { sinh == 0.0 } else { 1.0 - tolerance <= sinh / x <= cosh + tolerance }
}

fn agrees(found: F64, expected: F64) -> Bool { found.is_near(expected, tolerance * expected.abs()) }
