// Spoils one of the C library's answers, anywhere in the solving of a whole line.
import random
import ./fake_libm { Damage, FakeLibm, calls_to_solve }
import ./libm { Libm }
import ./plan
import ./site
import ./unsolved { Unsolved }

const one_span = """
  cable 1 kg/m
  tension 50 kN at first
  load 500 kg
  clearance 9 m
  ground 0 0
  ground 200 0
  tower 0 10
  tower 100 12
  """
const two_spans = one_span + "\ntower 200 10"

test "one wrong answer, whenever it comes, names its span and gives no plan" (
  seed: u32,
  damage: Damage,
) {
  set_time_limit(120s)
  first_span_calls = calls_to_solve(one_span).spoilable
  all_calls = calls_to_solve(two_spans).spoilable

  // A span's last calls, which find its floors and trace its outline, are few among the search's.
  var rng = random.new(seed)
  for bad_call in [rng.below(all_calls), first_span_calls - 1 - rng.below(3000)] {
    var library = FakeLibm { bad_call, damage }
    with Libm = edit library {
      _ = plan.solve(site.parse(two_spans)) catch Unsolved { problems, .. } {
        [:arithmetic(index, fault)] = problems else panic("expected one fault")
        expect index == if bad_call < first_span_calls { 0 } else { 1 }
        expect fault is not :out_of_range(_)
        continue
      }
    }

    panic("call {bad_call} was wrong, and there's a plan")
  }
}

test "on a tied-off line too, one wrong answer names a span and gives no plan" (
  seed: u32,
  damage: Damage,
) {
  set_time_limit(120s)
  tied = one_span + "\ntied with stiffness 21000 kN"
  all_calls = calls_to_solve(tied).spoilable

  // The first calls try the span held, and the last find its floors and trace its outline.
  var rng = random.new(seed)
  for bad_call in [rng.below(all_calls), all_calls - 1 - rng.below(20_000)] {
    var library = FakeLibm { bad_call, damage }
    with Libm = edit library {
      expect plan.solve(site.parse(tied)) fails Unsolved {
        problems: [:arithmetic(0, _)],
        is_held_limit: false,
      }
    }
  }
}
