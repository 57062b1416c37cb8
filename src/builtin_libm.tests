// A test's call into the sandboxed C library takes tens of microseconds. Tests that solve thousands
// of shapes use Stet's own functions in its place.
import ./libm { Libm }

pub data BuiltinLibm {}

pub BuiltinLibm is Libm {
  fn cosh(self, x: F64) -> F64 { x.cosh() }
  fn sinh(self, x: F64) -> F64 { x.sinh() }
  fn asinh(self, x: F64) -> F64 { x.asinh() }
}
