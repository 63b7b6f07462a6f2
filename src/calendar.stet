// The days on which rows are entered, and their months.
import time
import unicode

pub type Date = time.Date where 1970 <= it.year <= 2099

// Months are counted from January 1970, so that the next one is always one more.
pub type Month = Int where 0 <= it < 130 * 12

// Returns none unless it's a real day in range, written as 2026-01-31.
pub fn read_date(written: Str) -> Date? { Date.of(try time.Date.parse(unicode.trim(written))) }

pub fn month_of(date: Date) -> Month { (date.year - 1970) * 12 + date.month - 1 }

pub fn month_text(month: Month) -> Text { "{1970 + month / 12}-{(month % 12 + 1).zero_pad(2)}" }
