// The range of time that a list of readings, an export or a report is asked for.
import error
import server/http
import ./series { Time }

// It includes `from`, but not `to`.
pub data Period is http.Query { from: Time, to: Time }

pub fn Period.check_order(self) {
  error.check(@from <= @to, "`from` can't be after `to`", code: "bad_range")
}

// The most that an export or a report can have. That's a year, with the default settings.
pub const max_windows = 3_000
