// These tests call the real C library, except where they set its next answer.

test "a known angle" {
  angle = Angle.from_slope(-0.75)
  expect angle.value.is_near(-(2.0.ln()), 1e-15)
  expect angle.cosh.is_near(1.25, 1e-15)
}

test "the real library passes the checks at every size" {
  sign = each(1.0, -1.0)
  expect Angle.of(sign * 0.0).cosh == 1.0
  for power in -320..=99 {
    number = sign * F64.from_decimal(37, power - 1)
    _ = Angle.from_slope(number)
    if number.abs() <= 300.0 { _ = Angle.of(number) }
  }

  for step in 0..=3000 { _ = Angle.of(sign * F64(step) / 10.0) }
}

test "an argument that would overflow isn't blamed on the library" {
  expect Angle.of(each(301.0, -1e9, F64.nan())) fails Fault.out_of_range(_)
  expect Angle.from_slope(each(F64.infinity(), F64.nan())) fails Fault.out_of_range(_)
  expect Libm.cosh never called
}

test "a wrong cosh is refused" {
  Libm.cosh.answer_next(each(F64.nan(), F64.infinity(), 1.5430807, -(1.0.cosh())))
  expect Angle.of(1.0) fails Fault.wrong_cosh_or_sinh(_)
}

test "a wrong sinh is refused, even for a tiny angle" {
  x = each(1.0, -1.0, 1e-20)
  Libm.sinh.answer_next(x.sinh() * each(F64.nan(), F64.infinity(), 1.000001, -1.0, 0.0))
  expect Angle.of(x) fails Fault.wrong_cosh_or_sinh(_)
}

test "a cosh and a sinh that agree, but are of another angle, are refused" {
  Libm.cosh.answer_next(1.1.cosh())
  Libm.sinh.answer_next(1.1.sinh())
  expect Angle.of(1.0) fails Fault.wrong_cosh_or_sinh(_)
}

test "a wrong asinh is refused" {
  Libm.asinh.answer_next(each(F64.nan(), F64.infinity(), 0.8813736, -(1.0.asinh())))
  expect Angle.from_slope(1.0) fails Fault.wrong_asinh(_)
}
