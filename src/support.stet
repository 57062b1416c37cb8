// The forces on one tower, over every position of the load.
import ./force { Force, balance_tolerance }
import ./statics

// The pulls of one span's cable on the tower.
pub data Side { empty: Force, loaded: List<Force> }

// What acts on the tower's top at one moment. An end tower has cable on one side only.
pub data Loading { back: Force?, onward: Force?, weight: F64 = 0.0 }

pub fn Loading.total(self) -> Force {
  var total = Force { x: 0.0, y: -@weight }
  if @back is some(pull) { total = total.plus(pull) }
  if @onward is some(pull) { total = total.plus(pull) }
  total
}

// A tower pushes back on the cable only square to its saddle, which has no friction. So the forces
// along the saddle balance only if each side has the tension that was carried to this tower.
pub fn is_balanced(loading: Loading, tension: F64) -> Bool {
  has_tension(loading.back, tension) and has_tension(loading.onward, tension)
}

fn has_tension(side: Force?, tension: F64) -> Bool {
  pull = side else return true
  pull.magnitude().is_near(tension, balance_tolerance * tension)
}

pub data Unbalanced {}

pub type Support {
  pub readonly tension: F64,
  pub readonly is_end: Bool,
  pub readonly empty: Loading,
  pub readonly loadings: List<Loading>,  // all of them, including the empty one
}
  claim @loadings.size > 0 and identical(@loadings[0], @empty)
  claim every loading in @loadings {
    (if loading.back is some(pull) { statics.is_tension(pull.x, pull.y, @tension) })
      and (if loading.onward is some(pull) { statics.is_tension(pull.x, pull.y, @tension) })
  }

pub fn Support.between(before: Side?, after: Side?, tension: F64, load: F64) -> Support {
  claim if succeeds { result.is_end == (before is none or after is none) }
  claim if succeeds { identical(result.tension, tension) }
  claim if succeeds {
    identical(result.empty, Loading { back: before?.empty, onward: after?.empty })
  }

  // The load is in one span at a time, and leaves the others as they hang when empty.
  empty = Loading { back: before?.empty, onward: after?.empty }
  var loadings: List<Loading> = [empty, Loading { ..empty, weight: load }]
  if before is some(side) {
    loadings += side.loaded.map(pull => Loading { ..empty, back: pull })
  }

  if after is some(side) {
    loadings += side.loaded.map(pull => Loading { ..empty, onward: pull })
  }

  if not loadings.all(loading => is_balanced(loading, tension)) { fail Unbalanced {} }
  Support { tension, is_end: before is none or after is none, empty, loadings }
}

// In every loading, the forces on the tower's top add up to a downward one, of more than a
// millionth of the tension.
pub spec fn is_pressed_down(support: Support) -> Bool {
  every loading in support.loadings { upward_force(loading) < -1e-6 * support.tension }
}

pub spec fn upward_force(loading: Loading) -> F64 {
  var upward = -loading.weight
  if loading.back is some(pull) { upward += pull.y }
  if loading.onward is some(pull) { upward += pull.y }
  upward
}

// Whether the cable ever stops pressing down, by more than the forces are sure to.
pub fn Support.is_pulled_up(self) -> Bool {
  claim result != is_pressed_down(self)

  not @loadings.all(loading => loading.total().y < -balance_tolerance * @tension)
}

// The cable is fastened at an end tower, and only rests on the others.
pub fn Support.lifts_off(self) -> Bool { not @is_end and @is_pulled_up() }

// Returns the least and the greatest value that `part` takes of the force on the tower.
pub fn Support.range(self, part: fn(Force) -> F64) -> (F64, F64) {
  values = @loadings.map(loading => part(loading.total()))
  (values.min() else panic("there's a loading"), values.max() else panic("there's a loading"))
}
