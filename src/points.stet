// The limit on the points that one line's ranges and repeats make, which keeps a short line from
// building an enormous list.

// The code enforces this one.
pub const max_line_points = 100_000

// The claims use this one, which is README.md's figure. It's kept apart from the code's on purpose,
// so that a slip in either fails a proof.
pub spec fn promised_line_points() -> Int { 100_000 }
