// What a plan is, and what's proved of every one. The part solving makes a plan from a site, and
// the part verdict says whether it passes.
part solving, verdict

import ./catenary { Arc }
import ./clearance
import ./force { Force }
import ./site { Site }
import ./solved_span { SolvedSpan }
import ./span { Span }
import ./support { Loading, Support }
import ./tie { Tie }

// Span i runs from tower i to tower i + 1. One that isn't traveled is solved with a load of 0, so
// all of its shapes are the empty cable.
pub type Plan {
  pub readonly site: Site,
  pub readonly spans: List<SolvedSpan>,
  pub readonly supports: List<Support>,
  pub readonly tie: Tie?,
}
  claim @spans.size + 1 == @site.towers.size and @supports.size == @site.towers.size
  claim every i, solved in @spans { is_judged(solved, @site, i) }
  claim every i, solved in @spans { rests_on(solved, @supports[i], @supports[i + 1]) }
  claim every i, tower in @supports {
    tower.is_end == (i == 0 or i == @spans.size) and identical(tower.tension, tension_at(@site, i))
  }

  // A line is solved as tied off just if its site says so, and then as a whole.
  claim is_tie_of(@tie, @site)
  claim every i, solved in @spans { is_part_of(solved, @tie, @site, i) }
  claim every i, tower in @supports { bears_all(tower, i, @spans, @tie is not none) }

  // The load gets onto each tower of its travel, and no other, and no other span is solved with it.
  claim every i, tower in @supports { support.bears(tower, load_between(@site, i, i)) }
  claim every i, solved in @spans {
    is_in_travel(@site, i, i + 1)
      or every position in solved.sweep.positions { position.shape.span.load == 0.0 }
  }

// The load goes everywhere from one of these towers to the other.
pub spec fn is_in_travel(site: Site, first: Int, last: Int) -> Bool {
  travel = site.travel else return true
  travel.from <= first and last <= travel.to
}

pub spec fn load_between(site: Site, first: Int, last: Int) -> F64 {
  if is_in_travel(site, first, last) { site.load } else { 0.0 }
}

pub spec fn is_tie_of(tie: Tie?, site: Site) -> Bool {
  whole = tie else return site.stiffness is none
  identical(site.stiffness, whole.stiffness)
    and whole.spans.size == site.towers.size - 1
    and whole.empty.size == whole.spans.size
    and every i, span in whole.spans {
      is_span_of(span, site, i) and span.is_empty_cable(whole.empty[i])
    }
}

pub spec fn is_span_of(span: Span, site: Site, i: Int) -> Bool {
  0 <= i < site.towers.size - 1
    and identical(span.from, site.towers[i].top)
    and identical(span.to, site.towers[i + 1].top)
    and identical(span.from_tension, tension_at(site, i))
    and identical(span.to_tension, tension_at(site, i + 1))
    and identical(span.cable_weight, site.cable_weight)
    and identical(span.load, load_between(site, i, i + 1))
}

// Span i is solved as tied off just if it's traveled on a tied-off line, and then as part of `tie`.
pub spec fn is_part_of(solved: SolvedSpan, tie: Tie?, site: Site, i: Int) -> Bool {
  (if tie is some(whole) { identical(whole.empty.get(i), solved.empty) })
    and match solved.sweep.kind {
      :held => is_in_travel(site, i, i + 1) and tie is none
      :tied(tied) => is_in_travel(site, i, i + 1) and identical(tie, tied.tie) and tied.index == i
      :untraveled(_) => not is_in_travel(site, i, i + 1)
    }
}

// Tower i of a tied-off line is judged for every position of the load, in every span that it
// enters. By `is_part_of`, those are the ones that are solved as tied off.
pub spec fn bears_all(tower: Support, i: Int, spans: [SolvedSpan], is_tied: Bool) -> Bool {
  tower.is_tied == is_tied and (not is_tied or has_all(tower.loadings, i, spans))
}

pub spec fn has_all(loadings: [Loading], tower: Int, spans: [SolvedSpan]) -> Bool {
  every solved in spans {
    solved.sweep.kind is not :tied(_) or every position in solved.sweep.positions {
      0 <= tower < position.loadings.size
        and support.has_loading(loadings, position.loadings[tower])
    }
  }
}

// This is the site's span i, and its clearance is judged against the survey from tower to tower.
pub spec fn is_judged(solved: SolvedSpan, site: Site, i: Int) -> Bool {
  span = solved.sweep.span
  is_span_of(span, site, i)
    and span.is_empty_cable(solved.empty)
    and clearance.is_surveyed(solved.clearance.basis, span.from.x, span.to.x, site.ground)
    and solved.clearance.is_fair(site.clearance)
}

// The span was solved for these towers' tensions, and they're judged by its own empty cable.
pub spec fn rests_on(solved: SolvedSpan, first: Support, second: Support) -> Bool {
  Arc { pull, start, end, .. } = solved.empty
  identical(solved.sweep.span.from_tension, first.tension)
    and identical(solved.sweep.span.to_tension, second.tension)
    and identical(first.empty.onward, Force { x: pull, y: pull * start.sinh })
    and identical(second.empty.back, Force { x: -pull, y: -pull * end.sinh })
}

// The tension that's given, plus the weight of as much cable as tower i is above the tower where
// it's given.
pub spec fn tension_at(site: Site, i: Int) -> F64 {
  tensioned = if site.tensioned_end is :first { 0 } else { site.towers.size - 1 }
  if not (0 <= i < site.towers.size) { return 0.0 }
  site.tension + site.cable_weight * (site.towers[i].top.y - site.towers[tensioned].top.y)
}
