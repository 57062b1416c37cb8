import ./sample_sites

test "each problem names its span or its tower, and gives the reason" {
  layout = site.parse(sample_sites.troubled)
  (found, reason): (Problem, Str) = each(
    (:span(2, :no_tension), "the cable's own weight uses up all of the tension on the way down"),
    (:span(2, :cable_too_heavy), "the tension is too low to hold up even the empty cable"),
    (:span(2, :load_too_heavy(250.0)), "the tension is too low to hold up the load at 250.0 m"),
    (:span(2, :unbalanced(210.0)), "the forces don't balance with the load at 210.0 m"),
    (:arithmetic(2, :out_of_range(1e200)), "it's too near to vertical to work out"),
    (:arithmetic(2, :wrong_cosh_or_sinh(0.5)), "the C library gave a wrong cosh or sinh of 0.5"),
    (:arithmetic(2, :wrong_asinh(0.5)), "the C library gave a wrong asinh of 0.5"),
  )
  expect problem(layout, found) == "span 3-4, from tower 3 (First dip) to 4, won't solve: {reason}"
  expect problem(layout, :unbalanced_tower(4)) == "the forces don't balance at tower 5 (Second dip)"
}
