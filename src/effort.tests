// Measures the work of solving by the calls to the C library, which take nearly all of the time.
import ./libm { Libm }
import ./plan
import ./site

type CountingLibm { calls: Int = 0 }

fn CountingLibm.answer(edit self, value: F64) -> F64 {
  @calls += 1
  value
}

CountingLibm is Libm {
  fn cosh(edit self, x: F64) -> F64 { @answer(x.cosh()) }
  fn sinh(edit self, x: F64) -> F64 { @answer(x.sinh()) }
  fn asinh(edit self, x: F64) -> F64 { @answer(x.asinh()) }
}

fn calls_to_solve(text: Str) -> Int {
  var library = CountingLibm {}
  with Libm = edit library { _ = plan.solve(site.parse(text)) }
  library.calls
}

test "a line with no load takes no more work than with one" {
  unloaded = """
    cable 2 kg/m
    tension 120 kN at last
    load 0 kg
    clearance 4 m
    tower 0 14
    tower 200 14
    ground 0 0
    ground 200 1
    """
  expect calls_to_solve(unloaded) <= calls_to_solve(unloaded.replace("load 0", "load 1000"))
}
