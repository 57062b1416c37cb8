fn root_is(expected: F64, f: fn(F64) -> F64) -> Bool {
  highest_root(-10.0, 5.0, 1e-14, f) is some(x) and x.is_near(expected, 1e-9)
}

test "the higher of two roots is found, however close they are" (center: i8) {
  middle = F64(center) / 37.0
  half_gap = each(1.0, 0.05, 1e-4)
  expect root_is(middle + half_gap, x => (x - middle) * (x - middle) - half_gap * half_gap)
}

test "a root is found between two infinite walls" {
  expect root_is(1.04, x => if 1.03 < x < 1.2 { x - 1.04 } else { F64.infinity() })
}

test "a function that stays positive has no root" {
  expect highest_root(-10.0, 5.0, 1e-14, x => x * x + 1e-6) is none
  expect highest_root(-10.0, 5.0, 1e-14, x => x.exp()) is none
  expect highest_root(-10.0, 5.0, 1e-14, _ => F64.infinity()) is none
}

test "the bottom of a valley is found, even at an end of the range" {
  bottom = each(0.0, 0.001, 0.5, 0.77, 1.0)
  expect valley_bottom(0.0, 1.0, x => (x - bottom).abs()).is_near(bottom, 1e-6)
}

test "a rising function's root is found however far off it is, but not past the limit" {
  root = each(0.0, 0.3, 1.0, 99.0)
  expect rising_root(1.0, 100.0, 1e-12, x => x.powi(3) - root.powi(3)) is some(found)
    and found.is_near(root, 1e-9)
  expect rising_root(1.0, root - 0.1, 1e-12, x => x - root) is none
}
