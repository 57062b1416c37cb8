// Chooses where to try several figures that vary along a span, so as to meet each one's low points.

// The first and the last step are halved this many times, since a stiff cable's tension leaps as
// soon as the load leaves a tower.
const end_halvings = 12

// A valley is followed down to a billionth of a step, where only rounding is left.
const valley_halvings = 30

data Sample { x: F64, figures: List<F64> }

// Calls `figures_at` at even steps, and then in each valley of each figure until it has been called
// within 1 of the bottom. So each figure should be in units of the error that's allowed in it.
// A valley isn't seen if it's so narrow that the first calls only rise or only fall across it.
pub fn explore<E>(from: F64, to: F64, steps: Int, figures_at: fn(F64) -> List<F64> fails E) {
  first = first_places(from, to, steps).map(x => Sample { x, figures: figures_at(x) })
  var samples = copy first
  for i, sample in first {
    (before, after) = (first[max(i - 1, 0)], first[min(i + 1, first.size - 1)])
    for which, figure in sample.figures {
      if figure > min(before.figures[which], after.figures[which]) { continue }
      for _ in 0..valley_halvings {
        places = next_places(samples, which, before.x, after.x)
        if places.is_empty() { break }
        for x in places {
          at = samples.partition_point(known => known.x < x)
          samples.insert(at, Sample { x, figures: figures_at(x) })
        }
      }
    }
  }
}

fn first_places(from: F64, to: F64, steps: Int) -> List<F64> {
  step = (to - from) / F64(steps)
  var places = List.filled_by(steps, i => from + step * F64(i)) + [to]
  for halvings in 1..=end_halvings {
    part = step * 0.5.powi(halvings)
    places += [from + part, to - part]
  }

  places.sort_by(x => x)
  places.dedup()
  places
}

// Returns the places halfway to each neighbor of a valley's lowest sample, unless that's already
// near enough to the bottom.
fn next_places(samples: [Sample], which: Int, from: F64, to: F64) -> List<F64> {
  start = samples.partition_point(sample => sample.x < from)
  end = samples.partition_point(sample => sample.x <= to)
  lowest = start
    + (samples[start..end].find_min_by(sample => sample.figures[which])
      else panic("a valley has a sample"))
  if depth_left(samples[max(min(lowest - 1, samples.size - 3), 0)..].first_items(3), which) <= 1.0 {
    return []
  }

  var places = List<F64>()
  for i in max(lowest, 1)..min(lowest + 2, samples.size) {
    middle = (samples[i - 1].x + samples[i].x) / 2.0
    if samples[i - 1].x < middle < samples[i].x { places.push(middle) }
  }

  places
}

// A valley that curves upward can't fall below three samples by more than their steeper slope would
// take it across all three.
fn depth_left(near: [Sample], which: Int) -> F64 {
  var slope = 0.0
  for i in 1..near.size {
    change = near[i].figures[which] - near[i - 1].figures[which]
    slope = max(slope, change.abs() / (near[i].x - near[i - 1].x))
  }

  slope * (near[near.size - 1].x - near[0].x)
}
