// The forces on one tower, over every position of the load.
import ./force { Force, balance_tolerance }
import ./statics

// The pulls of one span's cable on the tower.
pub data Side { empty: Force, loaded: List<Force> }

// In newtons. A tied-off line's worst forces are searched for, so it needs this much to spare.
pub const tied_margin = 2.0

// What acts on the tower's top at one moment. An end tower has cable on one side only. `rise` is
// what the load adds to the tension of a tied-off cable.
pub data Loading { back: Force?, onward: Force?, weight: F64 = 0.0, rise: F64 = 0.0 }

pub fn Loading.total(self) -> Force {
  var total = Force { x: 0.0, y: -@weight }
  if @back is some(pull) { total = total.plus(pull) }
  if @onward is some(pull) { total = total.plus(pull) }
  total
}

// A tower pushes back on the cable only square to its saddle, which has no friction. So the forces
// along the saddle balance only if each side has the tension that was carried to this tower.
pub fn is_balanced(loading: Loading, tension: F64) -> Bool {
  risen = tension + loading.rise
  if loading.back is some(pull) and not pull.has_tension(risen) { return false }
  if loading.onward is some(pull) and not pull.has_tension(risen) { return false }
  true
}

pub data Unbalanced {}

pub type Support {
  pub readonly tension: F64,  // of the empty cable
  pub readonly is_tied: Bool,
  pub readonly is_end: Bool,
  pub readonly empty: Loading,
  pub readonly loadings: List<Loading>,  // all of them, including the empty one
}
  claim @loadings.size > 0 and identical(@loadings[0], @empty)
  claim every loading in @loadings {
    (if loading.back is some(pull) { statics.is_tension(pull.x, pull.y, @tension + loading.rise) })
      and (if loading.onward is some(pull) {
        statics.is_tension(pull.x, pull.y, @tension + loading.rise)
      })
  }

  claim @is_tied or every loading in @loadings { loading.rise == 0.0 }

// A load on a tied-off cable moves both sides at once, so those loadings come whole, in `tied`.
pub fn Support.between(
  before: Side?,
  after: Side?,
  tension: F64,
  load: F64,
  tied: List<Loading>? = none,
) -> Support {
  claim if succeeds { result.is_tied == (tied is not none) }
  claim if succeeds and tied is some(given) {
    every loading in given { has_loading(result.loadings, loading) }
  }

  claim if succeeds { result.is_end == (before is none or after is none) }
  claim if succeeds { identical(result.tension, tension) }
  claim if succeeds
      and (if tied is some(given) {
        every loading in given { loading.weight == 0.0 }
      }) {
    bears(result, load)
  }

  claim if succeeds {
    identical(result.empty, Loading { back: before?.empty, onward: after?.empty })
  }

  // A load in one span of a held cable leaves the others as they hang when empty.
  empty = Loading { back: before?.empty, onward: after?.empty }
  var loadings: List<Loading> = [empty, Loading { ..empty, weight: load }]
  if before is some(side) {
    loadings += side.loaded.map(pull => Loading { ..empty, back: pull })
  }

  if after is some(side) {
    loadings += side.loaded.map(pull => Loading { ..empty, onward: pull })
  }

  if tied is some(given) { loadings.extend(given) }
  if not loadings.all(loading => is_balanced(loading, tension)) { fail Unbalanced {} }
  Support {
    tension,
    is_tied: tied is not none,
    is_end: before is none or after is none,
    empty,
    loadings,
  }
}

pub spec fn has_loading(loadings: [Loading], loading: Loading) -> Bool {
  any own in loadings { identical(own, loading) }
}

// This weight stands on the tower in one of its loadings, and no other weight does in any.
pub spec fn bears(support: Support, weight: F64) -> Bool {
  has_loading(support.loadings, Loading { ..support.empty, weight })
    and every loading in support.loadings {
      loading.weight == 0.0 or identical(loading.weight, weight)
    }
}

// In every loading, the forces on the tower's top add up to a downward one, of more than a
// millionth of the tension, or of more than 2 N where a tied-off cable could lift off.
pub spec fn is_pressed_down(support: Support) -> Bool {
  limit = if support.is_tied and not support.is_end { -2.0 } else { -1e-6 * support.tension }
  every loading in support.loadings { upward_force(loading) < limit }
}

pub spec fn upward_force(loading: Loading) -> F64 {
  var upward = -loading.weight
  if loading.back is some(pull) { upward += pull.y }
  if loading.onward is some(pull) { upward += pull.y }
  upward
}

// Whether the cable ever stops pressing down, by more than the forces are sure to.
pub fn Support.is_pulled_up(self) -> Bool {
  claim result != is_pressed_down(self)

  limit = if @is_tied and not @is_end { -tied_margin } else { -balance_tolerance * @tension }
  not @loadings.all(loading => loading.total().y < limit)
}

// The cable is fastened at an end tower, and only rests on the others.
pub fn Support.lifts_off(self) -> Bool { not @is_end and @is_pulled_up() }

// Returns the least and the greatest value that `part` takes of the force on the tower.
pub fn Support.range(self, part: fn(Force) -> F64) -> (F64, F64) {
  values = @loadings.map(loading => part(loading.total()))
  (values.min() else panic("there's a loading"), values.max() else panic("there's a loading"))
}

pub fn Support.greatest_tension(self) -> F64 {
  @loadings.map(loading => @tension + loading.rise).max() else panic("there's a loading")
}
