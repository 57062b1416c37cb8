// Why a line has no plan, and which spans or towers are named for it.
import ./hyperbolic { Fault }
import ./site { Site }
import ./span { Span, Trouble }
import ./tie { Tie }

pub type Problem =
  | span(index: Int, Trouble)
  | arithmetic(span_index: Int, Fault)
  | unbalanced_tower(index: Int)

// Whether the C library is to blame, and not the line.
fn Problem.is_wrong_answer(self) -> Bool {
  self is :arithmetic(_, :wrong_cosh_or_sinh(_) | :wrong_asinh(_))
}

pub data Unsolved {
  problems: List<Problem>,
  is_held_limit: Bool = false,  // the line is tied off, and is refused for not solving when held
}

pub spec fn is_named(span: Span, problems: [Problem], site: Site) -> Bool {
  any problem in problems { names(problem, span, site) }
}

pub spec fn names(problem: Problem, span: Span, site: Site) -> Bool {
  match problem {
    :span(i, _) | :arithmetic(i, _) =>
      0 <= i < site.towers.size - 1 and identical(span.from, site.towers[i].top)
    :unbalanced_tower(_) => false
  }
}

// Calls `attempt` with each span's index, and returns what it gave for the spans that solved, and
// the problems of the rest. It goes on after a failure, so that the rigger hears of them all.
pub inline fn try_each_span<T>(
  count: Int,
  attempt: fn(Int) -> T fails Trouble | Fault,
) -> (List<T>, List<Problem>) {
  var solved = List<T>(), problems = List<Problem>()
  for i in 0..count {
    answer = attempt(i) catch failure {
      problems.push(match failure {
        Trouble(trouble) => :span(i, trouble)
        Fault(fault) => :arithmetic(i, fault)
      })

      continue
    }

    solved.push(answer)
  }

  (solved, problems)
}

// For a tied-off line that had these problems when it was tried held.
pub fn Unsolved.when_held(problems: [Problem]) -> Unsolved {
  Unsolved { problems, is_held_limit: problems.any(problem => not problem.is_wrong_answer()) }
}

// For a line that had these problems when it was solved as it's rigged. That the tension reaches
// the stiffness only comes out under the load, so the span that has the load is named for it. A
// span that isn't traveled never has the load, so it's named here if the tension gets that great in
// it, after the rest and with the first one's reason.
pub fn Unsolved.when_rigged(problems: [Problem], site: Site, tie: Tie?) -> Unsolved {
  first = problems.first_where(problem => problem is :span(_, :overstretched(_)))
  some(:span(_, trouble)) = first else return Unsolved { problems }
  whole = tie else panic("only a tied-off cable stretches")
  untraveled = whole.overstretched_spans().filter(i => not site.is_traveled(i))
  Unsolved { problems: problems + untraveled.map(i => Problem.span(i, trouble)) }
}
