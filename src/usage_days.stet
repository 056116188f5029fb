// How days of use are stored, and the pieces of SQL that depend on that.
//
// So that a long window takes no longer to read than a short one, days are stored a year to a row.
// Its `days` has a bit for each, and the first is for `year_start`.
// - usage_year has the days on which one person used one feature of a contract.
// - usage_load has the days that one load had any use on, so together a contract's rows have the
//   days on which anyone used it. If loads shared a row there, they'd have to take turns.
import sql
import time { Date }

// These turn a column named `day` into rows. The first gives its `year_start`, and the second gives
// the `days` of a group that has the same one.
pub const year_start_of_day: Sql = "date_trunc('year', day::timestamp)::date"
pub const days_of_group: Sql = "bit_or(set_bit(0::bit(366), day - year_start, 1))"

pub type DaysInWindow {}
pub type InWindow {}
pub type RemainingDays {}

// How many of a row's days are from `first` to `last`. Positions outside its year are left out.
pub fn days_between(first: Date, last: Date) -> sql.Fragment<DaysInWindow> {
  "bit_count(substring(days from {first}::date - year_start + 1 for {last}::date - {first}::date + 1))"
}

// Whether a row has any such day. Its year is tested first, since that's in an index. Even a leap
// year's last day is only 365 days after its start, so a year that starts earlier ends too soon.
pub fn has_day_between(first: Date, last: Date) -> sql.Fragment<InWindow> {
  "year_start between {first}::date - 365 and {last} and {days_between(first, last)} > 0"
}

// A row's `days` without `day`, which has to be in its year.
pub fn days_without(day: Date) -> sql.Fragment<RemainingDays> {
  "set_bit(days, {day}::date - year_start, 0)"
}
