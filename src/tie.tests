import random
import ./model { make_span }
import ./sample_ties { random_tie, tie_off }

test "a 200 m span set at 50 kN reaches 97 kN under 1,200 kg" {
  tie = tie_off([make_span(200.0, 0.0, 50e3, 1.9 * 9.80665, 1200.0 * 9.80665)], 21e6)
  expect tie.hang(0, 100.0).rise.is_near(47e3, 500.0)
}

test "a load that's on a tower leaves the tension alone" {
  tie = tie_off([make_span(200.0, 60.0, 50e3, 20.0, 12e3)], each(1e6, 1e9))
  expect tie.hang(0, each(0.0, 200.0)).rise.is_near(0.0, 0.001)
}

test "by the slow model, a loaded line holds as much cable as the empty one" (seed: u32) {
  var rng = random.new(seed)
  tie = random_tie(edit rng)
  loaded = rng.below(tie.spans.size)
  Span { from, to, .. } = tie.spans[loaded]
  load_x = from.x + rng.float() * (to.x - from.x)
  rise = tie.hang(loaded, load_x).rise

  var gained = 0.0
  for i, span in tie.spans {
    x = if i == loaded { load_x } else { span.from.x }
    gained += model.unstretched_length(model.tightened(span, rise, i == loaded), x, tie.stiffness)
      - model.unstretched_length(model.tightened(span, 0.0, false), x, tie.stiffness)
  }

  expect gained.abs() <= 1e-5
}

test "a tension that reaches the stiffness is refused, empty or under the load" {
  // The tension at the top is 20 kN when the cable is empty.
  tie = tie_off([make_span(100.0, 1900.0, 1000.0, 10.0, 500.0)], each(20_000.0, 20_000.001))
  expect tie.hang(0, 50.0) fails Trouble.overstretched(_)
}

test "the answer comes from the C library, though the search doesn't" {
  tie = tie_off([make_span(200.0, 0.0, 50e3, 20.0, 12e3)], 21e6)
  Libm.cosh.answer_next(F64.nan())
  expect tie.hang(0, 100.0) fails hyperbolic.Fault.wrong_cosh_or_sinh(_)
}
