// Solves the whole line: carries the tension across the towers, and judges each span and tower.
import ./catenary { Arc }
import ./clearance { Clearance }
import ./force { Force }
import ./hyperbolic
import ./site { Site }
import ./span { Shape, Span, Trouble }
import ./support { Loading, Side, Support }
import ./sweep { TiedSpan, Sweep }
import ./terrain { Point }
import ./tie { Tie }

pub data SolvedSpan { empty: Arc, sweep: Sweep, clearance: Clearance, outline: Outline }

// The curves to draw. They're traced here so that a fault in the C library names its span.
pub data Outline { empty: List<Point>, lowest: List<Point>, at_worst: List<Point> }

// Span i runs from tower i to tower i + 1. One that isn't traveled is solved as if it were held,
// with a load of 0, so all of its shapes are the empty cable.
pub type Plan {
  pub readonly site: Site,
  pub readonly spans: List<SolvedSpan>,
  pub readonly supports: List<Support>,
  pub readonly tie: Tie?,
}
  claim @spans.size + 1 == @site.towers.size and @supports.size == @site.towers.size
  claim every i, solved in @spans { is_judged(solved, @site, i) }
  claim every i, solved in @spans { rests_on(solved, @supports[i], @supports[i + 1]) }
  claim every i, tower in @supports {
    tower.is_end == (i == 0 or i == @spans.size) and identical(tower.tension, tension_at(@site, i))
  }

  // A line is solved as tied off just if its site says so, and then as a whole.
  claim is_tie_of(@tie, @site)
  claim every i, solved in @spans { is_part_of(solved, @tie, @site, i) }
  claim every i, tower in @supports { bears_all(tower, i, @spans, @tie is not none) }

  // The load gets onto each tower of its travel, and no other, and no other span is solved with it.
  claim every i, tower in @supports { support.bears(tower, load_between(@site, i, i)) }
  claim every i, solved in @spans {
    is_in_travel(@site, i, i + 1)
      or every position in solved.sweep.positions { position.shape.span.load == 0.0 }
  }

// The load goes everywhere from one of these towers to the other.
pub spec fn is_in_travel(site: Site, first: Int, last: Int) -> Bool {
  travel = site.travel else return true
  travel.from <= first and last <= travel.to
}

pub spec fn load_between(site: Site, first: Int, last: Int) -> F64 {
  if is_in_travel(site, first, last) { site.load } else { 0.0 }
}

pub spec fn is_tie_of(tie: Tie?, site: Site) -> Bool {
  whole = tie else return site.stiffness is none
  identical(site.stiffness, whole.stiffness)
    and whole.spans.size == site.towers.size - 1
    and whole.empty.size == whole.spans.size
    and every i, span in whole.spans {
      is_span_of(span, site, i) and span.is_empty_cable(whole.empty[i])
    }
}

pub spec fn is_span_of(span: Span, site: Site, i: Int) -> Bool {
  0 <= i < site.towers.size - 1
    and identical(span.from, site.towers[i].top)
    and identical(span.to, site.towers[i + 1].top)
    and identical(span.from_tension, tension_at(site, i))
    and identical(span.to_tension, tension_at(site, i + 1))
    and identical(span.cable_weight, site.cable_weight)
    and identical(span.load, load_between(site, i, i + 1))
}

pub spec fn is_part_of(solved: SolvedSpan, tie: Tie?, site: Site, i: Int) -> Bool {
  whole = tie else return solved.sweep.tied is none
  identical(whole.empty.get(i), solved.empty)
    and if is_in_travel(site, i, i + 1) {
      solved.sweep.tied is some(tied_span)
        and identical(whole, tied_span.tie)
        and tied_span.index == i
    } else {
      solved.sweep.tied is none
    }
}

// Tower i of a tied-off line is judged for every position of the load, in every span that it
// enters. By `is_part_of`, those are the ones that are solved as tied off.
pub spec fn bears_all(tower: Support, i: Int, spans: [SolvedSpan], is_tied: Bool) -> Bool {
  tower.is_tied == is_tied and (not is_tied or has_all(tower.loadings, i, spans))
}

pub spec fn has_all(loadings: [Loading], tower: Int, spans: [SolvedSpan]) -> Bool {
  every solved in spans {
    solved.sweep.tied is none or every position in solved.sweep.positions {
      0 <= tower < position.loadings.size
        and support.has_loading(loadings, position.loadings[tower])
    }
  }
}

// This is the site's span i, and its clearance is judged against the survey from tower to tower.
pub spec fn is_judged(solved: SolvedSpan, site: Site, i: Int) -> Bool {
  span = solved.sweep.span
  is_span_of(span, site, i)
    and span.is_empty_cable(solved.empty)
    and clearance.is_surveyed(solved.clearance.basis, span.from.x, span.to.x, site.ground)
    and solved.clearance.is_fair(site.clearance)
}

// The span was solved for these towers' tensions, and they're judged by its own empty cable.
pub spec fn rests_on(solved: SolvedSpan, first: Support, second: Support) -> Bool {
  Arc { pull, start, end, .. } = solved.empty
  identical(solved.sweep.span.from_tension, first.tension)
    and identical(solved.sweep.span.to_tension, second.tension)
    and identical(first.empty.onward, Force { x: pull, y: pull * start.sinh })
    and identical(second.empty.back, Force { x: -pull, y: -pull * end.sinh })
}

// The tension that's given, plus the weight of as much cable as tower i is above the tower where
// it's given.
pub spec fn tension_at(site: Site, i: Int) -> F64 {
  tensioned = if site.tensioned_end is :first { 0 } else { site.towers.size - 1 }
  if not (0 <= i < site.towers.size) { return 0.0 }
  site.tension + site.cable_weight * (site.towers[i].top.y - site.towers[tensioned].top.y)
}

pub type Problem =
  | span(index: Int, Trouble)
  | arithmetic(span_index: Int, hyperbolic.Fault)
  | unbalanced_tower(index: Int)

// Whether the C library is to blame, and not the line.
fn Problem.is_wrong_answer(self) -> Bool {
  self is :arithmetic(_, :wrong_cosh_or_sinh(_) | :wrong_asinh(_))
}

pub data Unsolved {
  problems: List<Problem>,
  is_held_limit: Bool = false,  // the line is tied off, and is refused for not solving when held
}

pub spec fn is_named(span: Span, problems: [Problem], site: Site) -> Bool {
  any problem in problems { names(problem, span, site) }
}

pub spec fn names(problem: Problem, span: Span, site: Site) -> Bool {
  match problem {
    :span(i, _) | :arithmetic(i, _) =>
      0 <= i < site.towers.size - 1 and identical(span.from, site.towers[i].top)
    :unbalanced_tower(_) => false
  }
}

pub fn solve(site: Site) -> Plan {
  claim if succeeds {
    identical(result.site, site) and solve_span never failed and try_held never failed
  }

  // Every span is tried, and each one that won't solve is named.
  claim site.stiffness is none or try_held.calls.size == site.towers.size - 1
  claim if try_held never failed { solve_span.calls.size == site.towers.size - 1 }
  claim if fails Unsolved { problems, .. } {
    (every solve_span(span, _, _, _) failed _ { is_named(span, problems, site) })
      and every try_held(span) failed _ { is_named(span, problems, site) }
  }

  tensions = carry_tension(site)
  tie = if site.stiffness is some(stiffness) { tie_off(site, tensions, stiffness) } else { none }
  spans = solve_spans(site, tensions, tie)

  var supports = List<Support>()
  for i in 0..site.towers.size {
    invariant supports.size == i
    invariant every at, tower in supports { bears_all(tower, at, spans, tie is not none) }
    invariant every at, tower in supports {
      tower.is_end == (at == 0 or at == spans.size)
        and identical(tower.tension, tensions[at])
        and (at == 0 or identical(tower.empty.back, spans[at - 1].empty.pull_on_end()))
        and (at == spans.size or identical(tower.empty.onward, spans[at].empty.pull_on_start()))
    }

    before = if i > 0 { spans[i - 1].at_end() } else { none }
    after = if i < spans.size { spans[i].at_start() } else { none }
    tied = if tie is none { none } else { tied_loadings(spans, i) }
    load = if site.is_reached(i) { site.load } else { 0.0 }
    supports.push(Support.between(before, after, tensions[i], load, tied) catch _ {
      fail Unsolved { problems: [:unbalanced_tower(i)] }
    })
  }

  Plan { site, spans, supports, tie }
}

spec fn is_carried(tensions: [F64], site: Site) -> Bool {
  tensions.size == site.towers.size
    and every i, tension in tensions { identical(tension, tension_at(site, i)) }
}

fn span_after(site: Site, tensions: [F64], i: Int) -> Span {
  proved require is_carried(tensions, site)
  claim is_span_of(result, site, i)

  Span {
    from: site.towers[i].top,
    to: site.towers[i + 1].top,
    from_tension: tensions[i],
    to_tension: tensions[i + 1],
    cable_weight: site.cable_weight,
    load: if site.is_traveled(i) { site.load } else { 0.0 },
  }
}

// A line that's tied off has to solve when held, since the search for its tension starts there.
fn tie_off(site: Site, tensions: [F64], stiffness: F64) -> Tie {
  proved require is_carried(tensions, site), identical(site.stiffness, stiffness)
  claim if succeeds { is_tie_of(result, site) }
  claim succeeds == (try_held never failed)
  claim try_held.calls.size == site.towers.size - 1
  claim if fails Unsolved { problems, .. } {
    every try_held(span) failed _ { is_named(span, problems, site) }
  }

  var spans = List<Span>(), empty = List<Arc>(), problems = List<Problem>()
  for i in 0..site.towers.size - 1 {
    invariant if problems.is_empty() {
      spans.size == i and empty.size == i and every at, done in spans {
        is_span_of(done, site, at) and done.is_empty_cable(empty[at])
      }
    }

    span = span_after(site, tensions, i)
    arc = try_held(span) catch failure {
      problems.push(match failure {
        Trouble(trouble) => :span(i, trouble)
        hyperbolic.Fault(fault) => :arithmetic(i, fault)
      })

      continue
    }

    spans.push(span)
    empty.push(arc)
  }

  if not problems.is_empty() {
    is_held_limit = problems.any(problem => not problem.is_wrong_answer())
    fail Unsolved { problems, is_held_limit }
  }

  Tie { spans, empty, stiffness }
}

// Returns the empty cable, if the span can carry its load all the way with its tension held.
fn try_held(span: Span) -> Arc {
  claim if succeeds { span.is_empty_cable(result) }

  empty = span.hang_empty()
  _ = Sweep.along(span)
  empty
}

fn solve_spans(site: Site, tensions: [F64], tie: Tie?) -> List<SolvedSpan> {
  proved require is_carried(tensions, site), is_tie_of(tie, site)
  claim if succeeds {
    solve_span never failed and result.size == site.towers.size - 1 and every i, solved in result {
      is_judged(solved, site, i) and is_part_of(solved, tie, site, i)
    }
  }

  claim solve_span.calls.size == site.towers.size - 1
  claim if fails Unsolved { problems, .. } {
    every solve_span(span, _, _, _) failed _ { is_named(span, problems, site) }
  }

  var spans = List<SolvedSpan>(), problems = List<Problem>()
  for i in 0..site.towers.size - 1 {
    invariant if problems.is_empty() {
      spans.size == i and every at, solved in spans {
        is_judged(solved, site, at) and is_part_of(solved, tie, site, at)
      }
    }

    span = span_after(site, tensions, i)
    tied = if tie is some(whole) { TiedSpan { tie: copy whole, index: i } } else { none }

    // The other spans are still tried, so that she hears of all that fail.
    solved = solve_span(span, tied, site, site.is_traveled(i)) catch failure {
      problems.push(match failure {
        Trouble(trouble) => :span(i, trouble)
        hyperbolic.Fault(fault) => :arithmetic(i, fault)
      })

      continue
    }

    spans.push(solved)
  }

  if not problems.is_empty() {
    fail Unsolved { problems: problems + overstretched_tails(site, tensions, problems) }
  }

  spans
}

// A tension that reaches the stiffness is met while solving the span that has the load. This names
// the spans that it's in, if they aren't traveled and so never have their own turn with the load.
fn overstretched_tails(site: Site, tensions: [F64], problems: [Problem]) -> List<Problem> {
  some(:span(_, trouble)) =
    problems.first_where(problem => problem is :span(_, :overstretched(_))) else return []
  stiffness = site.stiffness else panic("only a tied-off cable stretches")
  greatest = tensions.max() else panic("there's a tower")
  var tails = List<Problem>()
  for i in 0..tensions.size - 1 {
    if not site.is_traveled(i) and max(tensions[i], tensions[i + 1]) >= min(greatest, stiffness) {
      tails.push(:span(i, trouble))
    }
  }

  tails
}

// Returns what acts on a tower of a tied-off line, for each position of the load in its travel.
fn tied_loadings(spans: [SolvedSpan], tower: Int) -> List<Loading> {
  claim has_all(result, tower, spans)
  claim every loading in result { loading.weight == 0.0 }

  spans.flat_map(solved => {
    if solved.sweep.tied is none { return [] }
    solved.sweep.positions.map(position => position.loadings[tower])
  })
}

// Returns the tension at each tower. Neither a tower nor a rolling load changes it, so it differs
// only by the weight of as much cable as the difference in elevation.
fn carry_tension(site: Site) -> List<F64> {
  tensioned = site.towers[site.tensioned_tower()]
  site.towers.map(tower => site.tension + site.cable_weight * (tower.top.y - tensioned.top.y))
}

fn solve_span(span: Span, tied: TiedSpan?, site: Site, is_traveled: Bool) -> SolvedSpan {
  proved require if tied is some(tied_span) {
    identical(tied_span.tie.spans.get(tied_span.index), span)
      and tied_span.tie.empty.get(tied_span.index) is some(arc)
      and span.is_empty_cable(arc)
  }

  claim if succeeds {
    identical(result.sweep.tied, if is_traveled { tied } else { none })
  }

  claim if succeeds and tied is some(tied_span) {
    identical(tied_span.tie.empty.get(tied_span.index), result.empty)
  }

  claim if succeeds {
    identical(result.sweep.span, span)
      and span.is_empty_cable(result.empty)
      and clearance.is_surveyed(result.clearance.basis, span.from.x, span.to.x, site.ground)
      and result.clearance.is_fair(site.clearance)
  }

  empty = if tied is some(tied_span) {
    tied_span.tie.empty[tied_span.index]
  } else {
    span.hang_empty()
  }

  // A load in another span of a tied-off line only tightens this one, so it's lowest when empty.
  var sweep = if is_traveled and tied is some(tied_span) {
    Sweep.along_tied(tied_span)
  } else {
    Sweep.along(span)
  }

  var found = clearance.judge(edit sweep, site.ground, site.clearance)
  if not is_traveled { found.at = clearance.closest_place(empty, site.ground) }
  lowest = sweep.lowest_points()
  outline = Outline {
    empty: lowest.map(point => Point { ..point, y: empty.height_at(point.x) }),
    at_worst: lowest.map(point => Point { ..point, y: found.shape.height_at(point.x) }),
    lowest,
  }

  SolvedSpan { empty, sweep, clearance: found, outline }
}

fn SolvedSpan.at_start(self) -> Side {
  Side { empty: @empty.pull_on_start(), loaded: @held_pulls(shape => shape.left.pull_on_start()) }
}

fn SolvedSpan.at_end(self) -> Side {
  Side { empty: @empty.pull_on_end(), loaded: @held_pulls(shape => shape.right.pull_on_end()) }
}

// A tied-off span has none, since its load also changes the pull on the tower's other side.
fn SolvedSpan.held_pulls(self, pull: fn(Shape) -> Force) -> List<Force> {
  if @sweep.tied is not none { return [] }
  @sweep.positions.map(position => pull(position.shape))
}

pub fn Plan.passes(self) -> Bool {
  claim result
    == ((every solved in @spans { solved.clearance.worst.y >= @site.clearance })
      and (every tower in @supports { tower.is_end or support.is_pressed_down(tower) })
      and @is_strong_enough())

  @spans.all(solved => solved.clearance.low_stretches.is_empty())
    and @supports.all(tower => not tower.lifts_off())
    and not @is_overloaded()
}

// In no loading is a tower's tension over the strength divided by the factor, by one part in a
// trillion. A tied-off cable has 2 N to spare.
pub spec fn Plan.is_strong_enough(self) -> Bool {
  strength = @site.strength else return true
  every tower in @supports {
    every loading in tower.loadings {
      tower.tension + loading.rise + (if tower.is_tied { 2.0 } else { 0.0 })
        <= strength.breaking / strength.safety_factor * (1.0 + 1e-12)
    }
  }
}

// The tension grows with elevation, and no part of a span is above both of its towers.
pub fn Plan.is_overloaded(self) -> Bool {
  claim result != @is_strong_enough()

  strength = @site.strength else return false
  @supports.any(tower => {
    margin = if tower.is_tied { support.tied_margin } else { 0.0 }
    tower.loadings.any(
      loading => site.exceeds(tower.tension + loading.rise + margin, strength.allowed())
    )
  })
}

// Returns the index of the first of the highest towers, which has the greatest tension.
pub fn Plan.highest_tower(self) -> Size {
  highest = @site.towers.map(tower => tower.top.y).max() else panic("there's a tower")

  // A top is the sum of two decimals, so level ones can differ by rounding.
  @site.towers.find_where(tower => tower.top.y >= highest - 1e-9) else panic("one is highest")
}
