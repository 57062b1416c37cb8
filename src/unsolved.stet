// Why a line has no plan, and which spans or towers are named for it.
import ./hyperbolic
import ./site
import ./span

pub type Problem =
  | span(index: Int, span.Trouble)
  | arithmetic(span_index: Int, hyperbolic.Fault)
  | unbalanced_tower(index: Int)

// Whether the C library is to blame, and not the line.
pub fn Problem.is_wrong_answer(self) -> Bool {
  self is :arithmetic(_, :wrong_cosh_or_sinh(_) | :wrong_asinh(_))
}

pub data Unsolved {
  problems: List<Problem>,
  is_held_limit: Bool = false,  // the line is tied off, and is refused for not solving when held
}

pub spec fn is_named(span: span.Span, problems: [Problem], site: site.Site) -> Bool {
  any problem in problems { names(problem, span, site) }
}

pub spec fn names(problem: Problem, span: span.Span, site: site.Site) -> Bool {
  match problem {
    :span(i, _) | :arithmetic(i, _) =>
      0 <= i < site.towers.size - 1 and identical(span.from, site.towers[i].top)
    :unbalanced_tower(_) => false
  }
}
