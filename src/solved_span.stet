// One span of a plan: how it hangs, its clearance, and its pulls on its two towers.
import ./catenary { Arc }
import ./clearance { Clearance }
import ./force { Force }
import ./site { Site }
import ./span { Shape, Span }
import ./support { Side }
import ./sweep { Sweep, TiedSpan }
import ./terrain { Point }

pub data SolvedSpan { empty: Arc, sweep: Sweep, clearance: Clearance, outline: Outline }

// The curves to draw. They're traced here so that a fault in the C library names its span.
pub data Outline { empty: List<Point>, lowest: List<Point>, at_worst: List<Point> }

pub fn solve_span(span: Span, tied: TiedSpan?, site: Site, is_traveled: Bool) -> SolvedSpan {
  proved require if tied is some(tied_span) {
    identical(tied_span.tie.spans.get(tied_span.index), span)
      and tied_span.tie.empty.get(tied_span.index) is some(arc)
      and span.is_empty_cable(arc)
  }

  claim if succeeds {
    identical(result.sweep.tied, if is_traveled { tied } else { none })
  }

  claim if succeeds and tied is some(tied_span) {
    identical(tied_span.tie.empty.get(tied_span.index), result.empty)
  }

  claim if succeeds {
    identical(result.sweep.span, span)
      and span.is_empty_cable(result.empty)
      and clearance.is_surveyed(result.clearance.basis, span.from.x, span.to.x, site.ground)
      and result.clearance.is_fair(site.clearance)
  }

  empty = if tied is some(tied_span) {
    tied_span.tie.empty[tied_span.index]
  } else {
    span.hang_empty()
  }

  // A load in another span of a tied-off line only tightens this one, so it's lowest when empty.
  var sweep = if is_traveled and tied is some(tied_span) {
    Sweep.along_tied(tied_span)
  } else {
    Sweep.along(span)
  }

  var found = clearance.judge(edit sweep, site.ground, site.clearance)
  if not is_traveled { found.at = clearance.closest_place(empty, site.ground) }
  lowest = sweep.lowest_points()
  outline = Outline {
    empty: lowest.map(point => Point { ..point, y: empty.height_at(point.x) }),
    at_worst: lowest.map(point => Point { ..point, y: found.shape.height_at(point.x) }),
    lowest,
  }

  SolvedSpan { empty, sweep, clearance: found, outline }
}

pub fn SolvedSpan.at_start(self) -> Side {
  Side { empty: @empty.pull_on_start(), loaded: @held_pulls(shape => shape.left.pull_on_start()) }
}

pub fn SolvedSpan.at_end(self) -> Side {
  Side { empty: @empty.pull_on_end(), loaded: @held_pulls(shape => shape.right.pull_on_end()) }
}

// A tied-off span has none, since its load also changes the pull on the tower's other side.
fn SolvedSpan.held_pulls(self, pull: fn(Shape) -> Force) -> List<Force> {
  if @sweep.tied is not none { return [] }
  @sweep.positions.map(position => pull(position.shape))
}
