// How exact a reversed point has to be.

// Shifts are rounded, so a few new points have no exact source. So an old point will do if it
// converts to within this many micrometers of the target, along each axis.
pub const max_miss = 1
