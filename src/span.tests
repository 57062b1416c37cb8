import random
import ./libm { Libm }
import ./model { make_span, random_span }

test "a light cable makes a V, whose two halves each carry half the load" {
  // Each half slopes by 3 in 4, so it lifts with 3/5 of its tension.
  shape = make_span(80.0, 0.0, 1000.0, 1e-6, 1200.0).hang(40.0)
  expect shape.height_at(40.0).is_near(-30.0, 1e-4)
  expect shape.height_at(each(20.0, 60.0)).is_near(-15.0, 1e-4)
}

test "an empty cable is the shallow catenary" {
  // This is y = 100 cosh(x / 100), from -50 to 50.
  arc = make_span(100.0, 0.0, 1000.0 * 0.5.cosh(), 10.0, 500.0).hang_empty()
  expect arc.height_at(50.0).is_near(-12.762597, 1e-6)
  expect arc.pull.is_near(1000.0, 1e-6)
}

test "a shape matches the slow model" (seed: u32) {
  var rng = random.new(seed)
  span = random_span(edit rng)
  load_x = span.to.x * F64(rng.below(11)) / 10.0
  shape = span.hang(min(load_x, span.to.x))
  cable = model.hang(span, load_x)
  for x in [load_x, span.to.x * rng.float()] {
    expect shape.height_at(x).is_near(cable.at(x).y, 1e-5)
  }
}

test "a level span solves right down to the least tension that can hold it" {
  // That's 0.75444 times the weight of as much cable as the span is long.
  _ = make_span(100.0, 0.0, 754.5, 10.0, 0.0).hang_empty()
  expect make_span(100.0, 0.0, 754.4, 10.0, 0.0).hang_empty() fails Trouble.cable_too_heavy
}

test "a load that the tension can't lift is refused" {
  expect make_span(100.0, 0.0, 1000.0, 0.01, each(1999.0, 2000.0, 1e6))
    .hang(50.0) fails Trouble.load_too_heavy(_)
}

test "a span in which the tension runs out is refused" {
  expect make_span(100.0, each(-100.0, -200.0), 1000.0, 10.0, 0.0)
    .hang(50.0) fails Trouble.no_tension
}

test "a fault in the library isn't taken for a slack cable" {
  // The first answer is for the chord, and the second is inside the search.
  Libm.cosh.answer_next(1.0)
  Libm.cosh.answer_next(F64.infinity())
  expect make_span(100.0, 0.0, 50_000.0, 10.0, 5000.0).hang(50.0) fails Fault.wrong_cosh_or_sinh(_)
}

test "the check refuses a shape that's for another load, tension or tower" {
  span = make_span(100.0, 30.0, 50_000.0, 10.0, 5000.0)
  shape = span.hang(40.0)
  other = each(
    Span { ..span, load: 5001.0 },
    Span { ..span, load: F64.nan() },
    Span { ..span, from_tension: 50_001.0 },
    Span { ..span, to_tension: span.to_tension + 1.0 },
    Span { ..span, from: Point { x: 0.0, y: 0.001 } },
    Span { ..span, to: Point { x: 100.0, y: 30.001 } },
  )
  expect not is_balanced(other, shape.left, shape.right)
  expect not is_balanced(span, shape.left, span.hang(40.001).right)
}
