// Tied-off lines that several modules' tests share.
import random
import ./model
import ./span { Span }
import ./terrain { Point }
import ./tie { Tie }

pub fn tie_off(spans: [Span], stiffness: F64) -> Tie {
  Tie { spans, empty: spans.map(span => span.hang_empty()), stiffness }
}

pub fn random_tie(edit rng: random.Rng) -> Tie {
  spans = model.random_line(edit rng)
  tie_off(spans, model.random_stiffness(edit rng, spans[0].from_tension))
}

// Level spans of 100 m, which collapse under their own weight at a tension of 754 N.
pub fn slack_tie(tension: F64, load: F64, count: Int = 3) -> Tie {
  spans = List.filled_by(count, i => Span {
    ..model.make_span(100.0, 0.0, tension, 10.0, load),
    from: Point { x: 100.0 * F64(i), y: 0.0 },
    to: Point { x: 100.0 * F64(i + 1), y: 0.0 },
  })

  tie_off(spans, 20.0 * tension)
}
