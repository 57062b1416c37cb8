// Solves the whole line: carries the tension across the towers, solves each span, and gathers the
// forces on each tower.
part of plan

import ./sweep { Sweep, TiedSpan }
import ./unsolved { Unsolved, is_named }

pub fn solve(site: Site) -> Plan {
  claim if succeeds {
    identical(result.site, site) and solve_span never failed and try_held never failed
  }

  // Every span is tried, and each one that won't solve is named.
  claim site.stiffness is none or try_held.calls.size == site.towers.size - 1
  claim if try_held never failed { solve_span.calls.size == site.towers.size - 1 }
  claim if fails Unsolved { problems, .. } {
    (every solve_span(span, _, _, _) failed _ { is_named(span, problems, site) })
      and every try_held(span) failed _ { is_named(span, problems, site) }
  }

  tie = if site.stiffness is some(stiffness) { tie_off(site, stiffness) } else { none }
  spans = solve_spans(site, tie)
  prove spans.size + 1 == site.towers.size
  supports = gather_forces(site, spans, tie is not none)
  Plan { site, spans, supports, tie }
}

// Returns the tension at tower i. Neither a tower nor a rolling load changes it, so it differs from
// the given one only by the weight of as much cable as the difference in elevation.
fn carry_tension(site: Site, i: Int) -> F64 {
  claim identical(result, tension_at(site, i))

  tensioned = site.towers[site.tensioned_tower()]
  site.tension + site.cable_weight * (site.towers[i].top.y - tensioned.top.y)
}

fn span_after(site: Site, i: Int) -> Span {
  claim is_span_of(result, site, i)

  Span {
    from: site.towers[i].top,
    to: site.towers[i + 1].top,
    from_tension: carry_tension(site, i),
    to_tension: carry_tension(site, i + 1),
    cable_weight: site.cable_weight,
    load: if site.is_traveled(i) { site.load } else { 0.0 },
  }
}

// A line that's tied off has to solve when held, since the search for its tension starts there.
fn tie_off(site: Site, stiffness: F64) -> Tie {
  proved require identical(site.stiffness, stiffness)
  claim if succeeds { is_tie_of(result, site) }
  claim succeeds == (try_held never failed)
  claim try_held.calls.size == site.towers.size - 1
  claim if fails Unsolved { problems, .. } {
    every try_held(span) failed _ { is_named(span, problems, site) }
  }

  spans = List.filled_by(site.towers.size - 1, i => span_after(site, i))
  (empty, problems) = unsolved.try_each_span(spans.size, i => try_held(spans[i]))
  if not problems.is_empty() { fail Unsolved.when_held(problems) }
  Tie { spans, empty, stiffness }
}

// Returns the empty cable, if the span can carry its load all the way with its tension held.
fn try_held(span: Span) -> Arc {
  claim if succeeds { span.is_empty_cable(result) }

  empty = span.hang_empty()
  _ = Sweep.along(span)
  empty
}

fn solve_spans(site: Site, tie: Tie?) -> List<SolvedSpan> {
  proved require is_tie_of(tie, site)
  claim if succeeds {
    solve_span never failed and result.size == site.towers.size - 1 and every i, solved in result {
      is_judged(solved, site, i) and is_part_of(solved, tie, site, i)
    }
  }

  claim solve_span.calls.size == site.towers.size - 1
  claim if fails Unsolved { problems, .. } {
    every solve_span(span, _, _, _) failed _ { is_named(span, problems, site) }
  }

  (spans, problems) =
    unsolved.try_each_span(site.towers.size - 1, i => solve_span(span_after(site, i), i, tie, site))
  if not problems.is_empty() { fail Unsolved.when_rigged(problems, site, tie) }
  spans
}

fn solve_span(span: Span, i: Size, tie: Tie?, site: Site) -> SolvedSpan {
  proved require is_span_of(span, site, i), is_tie_of(tie, site)
  claim if succeeds {
    is_judged(result, site, i) and is_part_of(result, tie, site, i)
  }

  empty = if tie is some(whole) { whole.empty[i] } else { span.hang_empty() }
  sweep = if not site.is_traveled(i) {
    Sweep.untraveled(span, empty)
  } else if tie is some(whole) {
    Sweep.along_tied(TiedSpan { tie: whole, index: i })
  } else {
    Sweep.along(span)
  }

  SolvedSpan.of(empty, sweep, site)
}

// Gathers the forces on each tower, and checks that they balance.
fn gather_forces(site: Site, spans: [SolvedSpan], is_tied: Bool) -> List<Support> {
  claim if succeeds { result.size == site.towers.size }
  claim if succeeds {
    every i, tower in result {
      i <= spans.size
        and tower.is_end == (i == 0 or i == spans.size)
        and identical(tower.tension, tension_at(site, i))
        and (i == 0 or identical(tower.empty.back, spans[i - 1].empty.pull_on_end()))
        and (i == spans.size or identical(tower.empty.onward, spans[i].empty.pull_on_start()))
        and bears_all(tower, i, spans, is_tied)
        and support.bears(tower, load_between(site, i, i))
    }
  }

  List.filled_by(site.towers.size, i => {
    before = if i > 0 { spans[i - 1].at_end() } else { none }
    after = if i < spans.size { spans[i].at_start() } else { none }
    tied = if is_tied { tied_loadings(spans, i) } else { none }
    load = if site.is_reached(i) { site.load } else { 0.0 }
    Support.between(before, after, carry_tension(site, i), load, tied) catch _ {
      fail Unsolved { problems: [:unbalanced_tower(i)] }
    }
  })
}

// Returns what acts on a tower of a tied-off line, for each position of the load in its travel.
fn tied_loadings(spans: [SolvedSpan], tower: Int) -> List<Loading> {
  claim has_all(result, tower, spans)
  claim every loading in result { loading.weight == 0.0 }

  spans.flat_map(solved => {
    if solved.sweep.kind is not :tied(_) { return [] }
    solved.sweep.positions.map(position => position.loadings[tower])
  })
}
