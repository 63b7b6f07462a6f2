// The days on which rows are entered.
import time
import unicode

pub type Date = time.Date where 1970 <= it.year <= 2099

// Returns none unless it's a real day in range, written as 2026-01-31.
pub fn read_date(written: Str) -> Date? { Date.of(try time.Date.parse(unicode.trim(written))) }
