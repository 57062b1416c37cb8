// Tied-off lines that several modules' tests share.
import random
import ./model
import ./span { Span }
import ./tie { Tie }

pub fn tie_off(spans: [Span], stiffness: F64) -> Tie {
  Tie { spans, empty: spans.map(span => span.hang_empty()), stiffness }
}

pub fn random_tie(edit rng: random.Rng) -> Tie {
  spans = model.random_line(edit rng)
  tie_off(spans, model.random_stiffness(edit rng, spans[0].from_tension))
}
