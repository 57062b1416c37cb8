// Spoils one of the C library's answers, anywhere in the solving of a whole line.
import random
import ./libm { Libm }
import ./plan { Unsolved }
import ./site

table Damage   | factor: F64 {
  not_a_number | F64.nan()
  infinite     | F64.infinity()
  wrong_sign   | -1.0
  slightly_off | 1.000001
}

// Calls are counted from 0. An answer of zero isn't counted, since a factor may not change it.
type FaultyLibm { calls: Int = 0, bad_call: Int? = none, damage: Damage = :not_a_number }

fn FaultyLibm.answer(edit self, right: F64) -> F64 {
  if right == 0.0 { return right }
  @calls += 1
  if @bad_call == @calls - 1 { right * @damage.factor } else { right }
}

FaultyLibm is Libm {
  fn cosh(edit self, x: F64) -> F64 { @answer(x.cosh()) }
  fn sinh(edit self, x: F64) -> F64 { @answer(x.sinh()) }
  fn asinh(edit self, x: F64) -> F64 { @answer(x.asinh()) }
}

const one_span = """
  cable 1 kg/m
  tension 50 kN at first
  load 500 kg
  clearance 9 m
  ground 0 0
  ground 200 0
  tower 0 10
  tower 100 12
  """
const two_spans = one_span + "\ntower 200 10"

fn calls_to_solve(text: Str) -> Int {
  var library = FaultyLibm {}
  with Libm = edit library { _ = plan.solve(site.parse(text)) }
  library.calls
}

test "one wrong answer, whenever it comes, names its span and gives no plan" (
  seed: u32,
  damage: Damage,
) {
  set_time_limit(120s)
  (first_span_calls, all_calls) = (calls_to_solve(one_span), calls_to_solve(two_spans))

  // A span's last calls, which find its floors and trace its outline, are few among the search's.
  var rng = random.new(seed)
  for bad_call in [rng.below(all_calls), first_span_calls - 1 - rng.below(3000)] {
    var library = FaultyLibm { bad_call, damage }
    with Libm = edit library {
      _ = plan.solve(site.parse(two_spans)) catch Unsolved { problems, .. } {
        [:arithmetic(index, fault)] = problems else panic("expected one fault")
        expect index == if bad_call < first_span_calls { 0 } else { 1 }
        expect fault is not :out_of_range(_)
        continue
      }
    }

    panic("call {bad_call} was wrong, and there's a plan")
  }
}

test "on a tied-off line too, one wrong answer names a span and gives no plan" (
  seed: u32,
  damage: Damage,
) {
  set_time_limit(120s)
  tied = one_span + "\ntied with stiffness 21000 kN"
  all_calls = calls_to_solve(tied)

  // The first calls try the span held, and the last find its floors and trace its outline.
  var rng = random.new(seed)
  for bad_call in [rng.below(all_calls), all_calls - 1 - rng.below(20_000)] {
    var library = FaultyLibm { bad_call, damage }
    with Libm = edit library {
      expect plan.solve(site.parse(tied)) fails Unsolved {
        problems: [:arithmetic(0, _)],
        is_held_limit: false,
      }
    }
  }
}
