// The times that README.md promises, as claims state them. They're written out apart from the
// code's constants, so that a slip in one of those fails a proof, and doesn't change the promise
// with it.

// The last second of the warning that screens get of a change that's made `now`.
pub spec fn end_of_warning(now: Int) -> Int { now + 15 }

// The first second that such a change may alter.
pub spec fn after_warning(now: Int) -> Int { end_of_warning(now) + 1 }

// No screen's loop may last longer, whatever its settings are or were.
pub spec fn longest_loop_seconds() -> Int { 600 }
