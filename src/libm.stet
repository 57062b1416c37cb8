// The C library's hyperbolic functions, unchecked. libm.c answers the port, and only the module
// hyperbolic may call it.

pub port Libm {
  cosh(x: F64) readonly -> F64
  sinh(x: F64) readonly -> F64
  asinh(x: F64) readonly -> F64
}
