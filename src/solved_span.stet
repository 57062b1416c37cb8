// One span of a plan: how it hangs, its clearance, and its pulls on its two towers.
import ./catenary { Arc }
import ./clearance { Clearance }
import ./force { Force }
import ./site { Site }
import ./span { Shape }
import ./support { Side }
import ./sweep { Sweep }
import ./terrain { Point }

pub data SolvedSpan { empty: Arc, sweep: Sweep, clearance: Clearance, outline: Outline }

// The curves to draw. They're traced here so that a fault in the C library names its span.
pub data Outline { empty: List<Point>, lowest: List<Point>, at_worst: List<Point> }

// Judges a sweep against the site's ground and clearance, and traces its curves.
pub fn SolvedSpan.of(empty: Arc, take sweep: Sweep, site: Site) -> SolvedSpan {
  claim if succeeds {
    span = result.sweep.span
    identical(result.empty, empty)
      and identical(span, old sweep.span)
      and identical(result.sweep.kind, old sweep.kind)
      and clearance.is_surveyed(result.clearance.basis, span.from.x, span.to.x, site.ground)
      and result.clearance.is_fair(site.clearance)
  }

  found = clearance.judge(edit sweep, site.ground, site.clearance)
  lowest = sweep.lowest_points()
  outline = Outline {
    empty: lowest.map(point => Point { ..point, y: empty.height_at(point.x) }),
    at_worst: lowest.map(point => Point { ..point, y: found.shape.height_at(point.x) }),
    lowest,
  }

  SolvedSpan { empty, sweep, clearance: found, outline }
}

pub fn SolvedSpan.at_start(self) -> Side {
  Side { empty: @empty.pull_on_start(), loaded: @held_pulls(shape => shape.left.pull_on_start()) }
}

pub fn SolvedSpan.at_end(self) -> Side {
  Side { empty: @empty.pull_on_end(), loaded: @held_pulls(shape => shape.right.pull_on_end()) }
}

// A tied-off span has none, since its load also changes the pull on the tower's other side.
fn SolvedSpan.held_pulls(self, pull: fn(Shape) -> Force) -> List<Force> {
  if @sweep.kind is :tied(_) { return [] }
  @sweep.positions.map(position => pull(position.shape))
}
