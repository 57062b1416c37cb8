// Solves the whole line: carries the tension across the towers, solves each span, and gathers the
// forces on each tower.
part of plan

import ./hyperbolic
import ./span { Trouble }
import ./sweep { Sweep, TiedSpan }
import ./unsolved { Problem, Unsolved, is_named }

pub fn solve(site: Site) -> Plan {
  claim if succeeds {
    identical(result.site, site) and solve_span never failed and try_held never failed
  }

  // Every span is tried, and each one that won't solve is named.
  claim site.stiffness is none or try_held.calls.size == site.towers.size - 1
  claim if try_held never failed { solve_span.calls.size == site.towers.size - 1 }
  claim if fails unsolved.Unsolved { problems, .. } {
    (every solve_span(span, _, _, _) failed _ { unsolved.is_named(span, problems, site) })
      and every try_held(span) failed _ { unsolved.is_named(span, problems, site) }
  }

  tensions = carry_tension(site)
  tie = if site.stiffness is some(stiffness) { tie_off(site, tensions, stiffness) } else { none }
  spans = solve_spans(site, tensions, tie)

  var supports = List<Support>()
  for i in 0..site.towers.size {
    invariant supports.size == i
    invariant every at, tower in supports { bears_all(tower, at, spans, tie is not none) }
    invariant every at, tower in supports {
      tower.is_end == (at == 0 or at == spans.size)
        and identical(tower.tension, tensions[at])
        and (at == 0 or identical(tower.empty.back, spans[at - 1].empty.pull_on_end()))
        and (at == spans.size or identical(tower.empty.onward, spans[at].empty.pull_on_start()))
    }

    before = if i > 0 { spans[i - 1].at_end() } else { none }
    after = if i < spans.size { spans[i].at_start() } else { none }
    tied = if tie is none { none } else { tied_loadings(spans, i) }
    load = if site.is_reached(i) { site.load } else { 0.0 }
    supports.push(Support.between(before, after, tensions[i], load, tied) catch _ {
      fail unsolved.Unsolved { problems: [:unbalanced_tower(i)] }
    })
  }

  Plan { site, spans, supports, tie }
}

spec fn is_carried(tensions: [F64], site: Site) -> Bool {
  tensions.size == site.towers.size
    and every i, tension in tensions { identical(tension, tension_at(site, i)) }
}

fn span_after(site: Site, tensions: [F64], i: Int) -> Span {
  proved require is_carried(tensions, site)
  claim is_span_of(result, site, i)

  Span {
    from: site.towers[i].top,
    to: site.towers[i + 1].top,
    from_tension: tensions[i],
    to_tension: tensions[i + 1],
    cable_weight: site.cable_weight,
    load: if site.is_traveled(i) { site.load } else { 0.0 },
  }
}

// A line that's tied off has to solve when held, since the search for its tension starts there.
fn tie_off(site: Site, tensions: [F64], stiffness: F64) -> Tie {
  proved require is_carried(tensions, site), identical(site.stiffness, stiffness)
  claim if succeeds { is_tie_of(result, site) }
  claim succeeds == (try_held never failed)
  claim try_held.calls.size == site.towers.size - 1
  claim if fails unsolved.Unsolved { problems, .. } {
    every try_held(span) failed _ { unsolved.is_named(span, problems, site) }
  }

  var spans = List<Span>(), empty = List<Arc>(), problems = List<unsolved.Problem>()
  for i in 0..site.towers.size - 1 {
    invariant if problems.is_empty() {
      spans.size == i and empty.size == i and every at, done in spans {
        is_span_of(done, site, at) and done.is_empty_cable(empty[at])
      }
    }

    span = span_after(site, tensions, i)
    arc = try_held(span) catch failure {
      problems.push(match failure {
        Trouble(trouble) => :span(i, trouble)
        hyperbolic.Fault(fault) => :arithmetic(i, fault)
      })

      continue
    }

    spans.push(span)
    empty.push(arc)
  }

  if not problems.is_empty() {
    is_held_limit = problems.any(problem => not problem.is_wrong_answer())
    fail unsolved.Unsolved { problems, is_held_limit }
  }

  Tie { spans, empty, stiffness }
}

// Returns the empty cable, if the span can carry its load all the way with its tension held.
fn try_held(span: Span) -> Arc {
  claim if succeeds { span.is_empty_cable(result) }

  empty = span.hang_empty()
  _ = Sweep.along(span)
  empty
}

fn solve_spans(site: Site, tensions: [F64], tie: Tie?) -> List<SolvedSpan> {
  proved require is_carried(tensions, site), is_tie_of(tie, site)
  claim if succeeds {
    solve_span never failed and result.size == site.towers.size - 1 and every i, solved in result {
      is_judged(solved, site, i) and is_part_of(solved, tie, site, i)
    }
  }

  claim solve_span.calls.size == site.towers.size - 1
  claim if fails unsolved.Unsolved { problems, .. } {
    every solve_span(span, _, _, _) failed _ { unsolved.is_named(span, problems, site) }
  }

  var spans = List<SolvedSpan>(), problems = List<unsolved.Problem>()
  for i in 0..site.towers.size - 1 {
    invariant if problems.is_empty() {
      spans.size == i and every at, solved in spans {
        is_judged(solved, site, at) and is_part_of(solved, tie, site, at)
      }
    }

    span = span_after(site, tensions, i)

    // The other spans are still tried, so that she hears of all that fail.
    solved = solve_span(span, i, tie, site) catch failure {
      problems.push(match failure {
        Trouble(trouble) => :span(i, trouble)
        hyperbolic.Fault(fault) => :arithmetic(i, fault)
      })

      continue
    }

    spans.push(solved)
  }

  if not problems.is_empty() {
    fail unsolved.Unsolved { problems: problems + overstretched_tails(site, tensions, problems) }
  }

  spans
}

fn solve_span(span: Span, i: Size, tie: Tie?, site: Site) -> SolvedSpan {
  proved require is_span_of(span, site, i), is_tie_of(tie, site)
  claim if succeeds {
    is_judged(result, site, i) and is_part_of(result, tie, site, i)
  }

  empty = if tie is some(whole) { whole.empty[i] } else { span.hang_empty() }
  sweep = if not site.is_traveled(i) {
    Sweep.untraveled(span, empty)
  } else if tie is some(whole) {
    Sweep.along_tied(TiedSpan { tie: whole, index: i })
  } else {
    Sweep.along(span)
  }

  SolvedSpan.of(empty, sweep, site)
}

// A tension that reaches the stiffness is met while solving the span that has the load. This names
// the spans that it's in, if they aren't traveled and so never have their own turn with the load.
fn overstretched_tails(
  site: Site,
  tensions: [F64],
  problems: [unsolved.Problem],
) -> List<unsolved.Problem> {
  some(:span(_, trouble)) =
    problems.first_where(problem => problem is :span(_, :overstretched(_))) else return []
  stiffness = site.stiffness else panic("only a tied-off cable stretches")
  greatest = tensions.max() else panic("there's a tower")
  var tails = List<unsolved.Problem>()
  for i in 0..tensions.size - 1 {
    if not site.is_traveled(i) and max(tensions[i], tensions[i + 1]) >= min(greatest, stiffness) {
      tails.push(:span(i, trouble))
    }
  }

  tails
}

// Returns what acts on a tower of a tied-off line, for each position of the load in its travel.
fn tied_loadings(spans: [SolvedSpan], tower: Int) -> List<Loading> {
  claim has_all(result, tower, spans)
  claim every loading in result { loading.weight == 0.0 }

  spans.flat_map(solved => {
    if solved.sweep.kind is not :tied(_) { return [] }
    solved.sweep.positions.map(position => position.loadings[tower])
  })
}

// Returns the tension at each tower. Neither a tower nor a rolling load changes it, so it differs
// only by the weight of as much cable as the difference in elevation.
fn carry_tension(site: Site) -> List<F64> {
  tensioned = site.towers[site.tensioned_tower()]
  site.towers.map(tower => site.tension + site.cable_weight * (tower.top.y - tensioned.top.y))
}
