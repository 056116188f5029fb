import ./samples { date, veteran }

fn starting(day: Str, starter_days: DayCount = 90) -> Protection? {
  window = Window { ..veteran().window, starter_days }
  Circumstances { ..veteran(), window, started_on: date(day) }.protection(none)
}

fn away(first_day: Str, last_day: Str?) -> Protection? {
  leave = Leave { first_day: date(first_day), last_day: last_day.map(day => date(day)) }
  Circumstances { ..veteran(), leave: [leave] }.protection(none)
}

test "someone is new for their first 90 days, even if the window is shorter" {
  expect starting("2026-11-30") is none
  expect starting(each("2026-12-01", "2027-02-28", "9999-12-31")) == :new_starter
}

test "someone who missed the start of the window is always new" {
  expect starting("2027-02-01", starter_days: 0) is none
  expect starting("2027-02-02", starter_days: 0) == :new_starter
}

test "leave counts from the window's first day up to today" {
  expect away("2027-01-01", "2027-01-31") is none
  expect away("2027-01-01", "2027-02-01") == :on_leave
  expect away("2027-02-10", "2027-02-10") == :on_leave
  expect away("2025-01-01", none) == :on_leave
  expect away("2027-03-10", none) == :on_leave
  expect away("2027-03-11", none) is none
}

expect veteran().protection(date("2027-02-01")) is none
expect veteran().protection(date("2027-02-02")) == :new_seat
