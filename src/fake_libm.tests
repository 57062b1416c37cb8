// Stands in for the C library, to count the calls to it or to spoil one of its answers.
import ./libm { Libm }
import ./plan
import ./site

pub table Damage | factor: F64 {
  not_a_number   | F64.nan()
  infinite       | F64.infinity()
  wrong_sign     | -1.0
  slightly_off   | 1.000001
}

// An answer of zero can't be spoiled, since a factor may not change it.
pub data Calls { all: Int = 0, spoilable: Int = 0 }

// `bad_call` is one of the spoilable calls, counted from 0.
pub data FakeLibm { calls: Calls = Calls {}, bad_call: Int? = none, damage: Damage = :not_a_number }

fn FakeLibm.answer(edit self, right: F64) -> F64 {
  @calls.all += 1
  if right == 0.0 { return right }
  @calls.spoilable += 1
  if @bad_call == @calls.spoilable - 1 { right * @damage.factor } else { right }
}

pub FakeLibm is Libm {
  fn cosh(edit self, x: F64) -> F64 { @answer(x.cosh()) }
  fn sinh(edit self, x: F64) -> F64 { @answer(x.sinh()) }
  fn asinh(edit self, x: F64) -> F64 { @answer(x.asinh()) }
}

pub fn calls_to_solve(text: Str) -> Calls {
  var library = FakeLibm {}
  with Libm = edit library { _ = plan.solve(site.parse(text)) }
  library.calls
}
