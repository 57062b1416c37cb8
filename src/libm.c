// The C side of libm.stet.
// cc: -lm
#include <math.h>
#include "stet.h"

static double libm_cosh(double x) { return cosh(x); }
static double libm_sinh(double x) { return sinh(x); }
static double libm_asinh(double x) { return asinh(x); }
