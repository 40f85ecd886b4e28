// Readings are shown to the nearest hundredth, and that's what is held against the targets. So a
// level may be half a hundredth from what's shown. Floats can't hit that half exactly, so each use
// leans the way that's safe for it. They're in order, from the least.
//
// The first two are for making plans, and the rest are for the claims that judge them. Keep those
// apart, so that one slip can't change both. The tests have their own for the same reason.

// A level that's this far outside a range is sure to show as inside it. It's for proposing a
// change, which is wasted if it then misses.
pub const sure_leeway = 0.004_999

// One that's any further out than this can't. It's for telling what's in reach, which mustn't rule
// out a plan that exists.
pub const possible_leeway = 0.005

// How far a reading may be from the level that it shows: the half, and the floats' error in
// rounding it.
pub const rounding_error = 0.005_001

// How far a prediction may be from the exact mix of one change: that, and the floats' error in
// mixing. `predictions_follow` has to write this one out.
pub const change_error = 0.005_002

// How far it may be from the exact mix of every change up to it: that, and the `drift` of 365
// changes. README.md gives this one.
pub const plan_error = 0.005_1
