// Measures the work of solving by the calls to the C library, which take nearly all of the time.
import random
import ./fake_libm { FakeLibm, calls_to_solve }
import ./libm { Libm }
import ./model
import ./span { Span }
import ./sweep { Sweep }

test "a line with no load takes no more work than with one" {
  unloaded = """
    cable 2 kg/m
    tension 120 kN at last
    load 0 kg
    clearance 4 m
    tower 0 14
    tower 200 14
    ground 0 0
    ground 200 1
    """
  expect calls_to_solve(unloaded).all <= calls_to_solve(unloaded.replace("load 0", "load 1000")).all
}

test "a tied-off span takes no more work than a held one, though its search is far longer" {
  held = """
    cable 2 kg/m
    tension 60 kN at last
    load 1000 kg
    clearance 4 m
    tower 0 14
    tower 200 14
    ground 0 0
    ground 200 10
    """
  expect calls_to_solve("{held}\ntied with stiffness 21000 kN").all <= calls_to_solve(held).all
}

test "however light the load is, a span's sweep costs no more than 300 shapes" (seed: u32) {
  var rng = random.new(seed)
  heavy = model.random_span(edit rng)
  share = if rng.below(4) == 0 { 0.0 } else { 10.0.pow(-16.0 * rng.float()) }
  span = Span { ..heavy, load: heavy.load * share }

  var for_sweep = FakeLibm {}, for_shapes = FakeLibm {}
  with Libm = edit for_sweep { _ = Sweep.along(span) }
  with Libm = edit for_shapes {
    for i in 0..300 { _ = span.hang(span.to.x * F64(i) / 300.0) }
  }

  expect for_sweep.calls.all <= for_shapes.calls.all
}
