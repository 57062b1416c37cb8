import random
import ./hyperbolic { Estimates }
import ./libm { Libm }

with Libm = Estimates {}

// Towers of these heights, 100 m apart on level ground, with a cable of 1 kg/m.
fn level_site(heights: [F64], tension: Str = "50 kN at first", load_kg: F64 = 500.0) -> Site {
  var text = "cable 1 kg/m\ntension {tension}\nload {load_kg} kg\nclearance 4 m\n"
  for i, height in heights { text.add("tower {100 * i} {height}\n") }
  site.parse(text + "ground 0 0\nground {100 * heights.size} 0")
}

test "tension grows with elevation, from the end where it's held" {
  (end, first) = each(("first", 50_000.0), ("last", 50_000.0 - 98.0665))
  supports = solve(level_site([10.0, 30.0, 20.0], "50 kN at {end}")).supports
  for i, gain in [0.0, 196.133, 98.0665] { expect supports[i].tension.is_near(first + gain, 1e-6) }
}

test "a tower between level spans carries a span of cable, and the load as it passes" {
  plan = solve(level_site([10.0, 10.0, 10.0]))
  (most, least) = plan.supports[1].range(force => force.y)
  expect least.is_near(-980.7, 0.1) and most.is_near(-980.7 - 4903.3, 0.1)
  expect plan.passes()
}

test "the cable lifts off a tower that's below where it would hang without it" {
  // Over 200 m, the empty cable sags by 0.98 m.
  expect solve(level_site([20.0, 19.03, 20.0])).passes()
  plan = solve(level_site([20.0, 19.01, 20.0]))
  expect plan.supports.map(tower => tower.lifts_off()) == [false, true, false]
  expect not plan.passes()
}

test "one low span fails the plan" {
  plan = solve(level_site([6.0, 6.0, 10.0]))
  expect plan.spans.map(solved => solved.clearance.low_stretches.size) == [1, 0]
  expect not solve(level_site([6.0, 6.0])).passes()
}

test "every span that won't solve is named" {
  // The tension is 2 kN at the top, 0.53 kN lower down, and runs out before the bottom.
  expect solve(
    level_site([300.0, 300.0, 150.0, 150.0, 10.0], "2 kN at first", 1.0)
  ) fails Unsolved {
    problems: [:span(2, :cable_too_heavy), :span(3, :no_tension)],
    is_held_limit: false,
  }
}

// The same, with a load that travels between the towers with these indexes, held or tied off.
fn with_travel(whole: Site, from: Int, to: Int, stiffness: F64?) -> Site {
  Site { ..whole, travel: site.Travel { from, to }, stiffness }
}

test "only the towers that the load reaches bear its weight" {
  plan = solve(with_travel(level_site(List.filled(5, 10.0)), 1, 2, each(none, 21e6)))
  for i, added in [0.0, 4903.3, 4903.3, 0.0, 0.0] {
    tower = plan.supports[i]
    expect (tower.empty.total().y - tower.range(force => force.y).0).is_near(added, 0.1)
  }
}

test "a span that the load never enters has to hold up only the empty cable" {
  // The second span is 300 m lower than the first, and its tension is 1.06 kN.
  whole = level_site([310.0, 310.0, 10.0, 10.0], "4 kN at first", 100.0)
  stiffness = each(none, 21e6)
  expect solve(with_travel(whole, 0, 1, stiffness)).spans.size == 3
  expect solve(with_travel(whole, 2, 3, stiffness)) fails Unsolved {
    problems: [:span(2, :load_too_heavy(_))],
    is_held_limit: _,
  }

  expect solve(with_travel(Site { ..whole, tension: 3500.0 }, 0, 1, stiffness)) fails Unsolved {
    problems: [:span(2, :cable_too_heavy)],
    is_held_limit: _,
  }
}

test "a span that isn't traveled fails the plan only if its empty cable is too low" {
  // The empty cable sags by 0.25 m, and this load adds up to 0.49 m.
  stiffness = each(none, 21e6)
  expect solve(with_travel(level_site([5.4, 4.4, 4.4], load_kg: 100.0), 0, 1, stiffness)).passes()
  expect not solve(with_travel(level_site([5.4, 4.4, 4.4], load_kg: 100.0), 0, 2, stiffness))
    .passes()
  plan = solve(with_travel(level_site([5.4, 4.4, 4.0], load_kg: 100.0), 0, 1, stiffness))
  expect plan.spans.map(solved => solved.clearance.low_stretches.size) == [0, 1]
  expect not plan.passes()
}

test "a span where the tension reaches the stiffness is named, though it isn't traveled" {
  // The tension is 2 kN at the foot, and grows by 1 kN in every 102 m of height.
  whole = level_site([10.0, 10.0, 20.0, 4000.0, 4100.0], "2 kN at first", 10.0)
  expect solve(with_travel(whole, 0, 1, 40_000.0)) fails Unsolved {
    problems: [
      :span(0, :overstretched(_)),
      :span(2, :overstretched(_)),
      :span(3, :overstretched(_)),
    ],
    is_held_limit: false,
  }

  // The empty cable's greatest tension is 42,109 N, so here it takes the load to reach it.
  expect solve(with_travel(whole, 0, 1, 42_110.0)) fails Unsolved {
    problems: [:span(0, :overstretched(_)), :span(3, :overstretched(_))],
    is_held_limit: false,
  }

  expect solve(with_travel(whole, 0, 1, 50_000.0)).spans.size == 4
}

test "an overstretched span that isn't traveled is named after one that is, though it's before" {
  whole = level_site([4100.0, 20.0, 10.0, 10.0], "2 kN at last", 10.0)
  expect solve(with_travel(whole, 2, 3, 40_000.0)) fails Unsolved {
    problems: [:span(2, :overstretched(_)), :span(0, :overstretched(_))],
    is_held_limit: false,
  }
}

test "a fault in the library names its span, and gives no plan" {
  Libm.asinh.answer_next(F64.nan())
  expect solve(level_site([10.0, 10.0, 10.0])) fails Unsolved {
    problems: [:arithmetic(0, :wrong_asinh(_))],
    is_held_limit: false,
  }
}

test "the towers together carry the empty cable's weight, and no sideways force" (seed: u32) {
  var rng = random.new(seed)
  plan = solve(level_site(List.filled_by(2 + rng.below(3), _ => 80.0 * rng.float())))

  // The cable is measured as a chain of short straight links.
  var length = 0.0
  for solved in plan.spans {
    for i in 0..200 {
      x = solved.empty.from.x + F64(i) / 2.0
      length += (solved.empty.height_at(x + 0.5) - solved.empty.height_at(x)).hypot(0.5)
    }
  }

  expect plan.supports.sum(tower => tower.empty.total().x).is_near(0.0, 1e-3)
  expect plan.supports.sum(tower => tower.empty.total().y).is_near(-9.80665 * length, 1e-3)
}
