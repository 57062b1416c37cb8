// Searches along one variable. Nothing here is trusted: callers check what they're given.

const stride = 0.125

// Returns the highest x from `lowest` to `start` where f is zero, to within `tolerance`. f must be
// positive at `start` and have a single valley, and may be infinite on either side of it.
pub fn highest_root<E>(lowest: F64, start: F64, tolerance: F64, f: fn(F64) -> F64 fails E) -> F64? {
  var high = Sample { x: start, value: f(start) }
  while high.x > lowest {
    low = Sample { x: high.x - stride, value: f(high.x - stride) }
    if low.value <= 0.0 { return root_between(low, high, tolerance, f) }

    if low.value > high.value {
      // The strides have passed the bottom, and may have stepped over a narrow dip below zero.
      top = min(high.x + stride, start)
      x = valley_bottom(low.x, top, f)
      bottom = Sample { x, value: f(x) }
      if bottom.value > 0.0 { return none }
      return root_between(bottom, Sample { x: top, value: f(top) }, tolerance, f)
    }

    high = low
  }

  none
}

// Returns where a rising f reaches zero, from 0 up to `limit`, or none if it doesn't by then.
pub fn rising_root<E>(
  first_try: F64,
  limit: F64,
  tolerance: F64,
  f: fn(F64) -> F64 fails E,
) -> F64? {
  require first_try > 0.0

  var low = Sample { x: 0.0, value: f(0.0) }
  while low.x < limit {
    x = min(max(first_try, 2.0 * low.x), limit)
    high = Sample { x, value: f(x) }
    if high.value >= 0.0 { return root_between(low, high, tolerance, f) }
    low = high
  }

  none
}

data Sample { x: F64, value: F64 }

// Ridders' method, which at least halves the bracket in each round.
fn root_between<E>(below: Sample, above: Sample, tolerance: F64, f: fn(F64) -> F64 fails E) -> F64 {
  var low = copy below, high = copy above
  loop {
    if -low.value <= tolerance { return low.x }
    if high.value <= tolerance { return high.x }
    half = (low.x + high.x) / 2.0
    if not (low.x < half < high.x) { return low.x }

    middle = Sample { x: half, value: f(half) }
    spread = (middle.value * middle.value - low.value * high.value).sqrt()
    guess = half - (half - low.x) * middle.value / spread
    if middle.value <= 0.0 { low = middle } else { high = middle }

    // An infinite value makes the guess useless, and then the halving has to do.
    if low.x < guess < high.x {
      closer = Sample { x: guess, value: f(guess) }
      if closer.value <= 0.0 { low = closer } else { high = closer }
    }
  }
}

// Returns where f is least, to within a millionth of the range, by golden-section search. f must
// have a single valley there. Where it's level, the search moves toward `to`.
pub fn valley_bottom<E>(from: F64, to: F64, f: fn(F64) -> F64 fails E) -> F64 {
  share = (3.0 - 5.0.sqrt()) / 2.0
  var low = from, high = to
  first = low + share * (high - low)
  var best = Sample { x: first, value: f(first) }
  for _ in 0..30 {
    is_above = high - best.x > best.x - low
    x = best.x + share * (if is_above { high - best.x } else { low - best.x })
    probe = Sample { x, value: f(x) }
    (left, right) = if is_above { (best, probe) } else { (probe, best) }
    if left.value < right.value {
      high = right.x
      best = left
    } else {
      low = left.x
      best = right
    }
  }

  best.x
}
