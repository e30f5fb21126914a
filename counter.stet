// Running totals, which have no limit but that of an Int.

// This panics if the total reaches 2^63, which would take centuries of writing. It's a function so
// that each `never panics` claim can leave out just that.
pub fn add_up(total: Int, more: Size) -> Int { total + more }
