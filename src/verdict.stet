// Says whether a plan passes, and where its tension is greatest.
part of plan

pub fn Plan.passes(self) -> Bool {
  claim result
    == ((every solved in @spans { solved.clearance.worst.y >= @site.clearance })
      and (every tower in @supports { tower.is_end or support.is_pressed_down(tower) })
      and @is_strong_enough())

  @spans.all(solved => solved.clearance.low_stretches.is_empty())
    and @supports.all(tower => not tower.lifts_off())
    and not @is_overloaded()
}

// In no loading is a tower's tension over the strength divided by the factor, by one part in a
// trillion. A tied-off cable has 2 N to spare.
pub spec fn Plan.is_strong_enough(self) -> Bool {
  strength = @site.strength else return true
  every tower in @supports {
    every loading in tower.loadings {
      tower.tension + loading.rise + (if tower.is_tied { 2.0 } else { 0.0 })
        <= strength.breaking / strength.safety_factor * (1.0 + 1e-12)
    }
  }
}

// The tension grows with elevation, and no part of a span is above both of its towers.
pub fn Plan.is_overloaded(self) -> Bool {
  claim result != @is_strong_enough()

  strength = @site.strength else return false
  @supports.any(tower => {
    margin = if tower.is_tied { support.tied_margin } else { 0.0 }
    tower.loadings.any(
      loading => site.exceeds(tower.tension + loading.rise + margin, strength.allowed())
    )
  })
}

// Returns the index of the first of the highest towers, which has the greatest tension.
pub fn Plan.highest_tower(self) -> Size {
  highest = @site.towers.map(tower => tower.top.y).max() else panic("there's a tower")

  // A top is the sum of two decimals, so level ones can differ by rounding.
  @site.towers.find_where(tower => tower.top.y >= highest - 1e-9) else panic("one is highest")
}
