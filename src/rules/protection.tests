import ./samples { date, veteran }

fn starting(day: Str, starter_days: StarterDays = 90) -> Protection? {
  window = Window { ..veteran().window, starter_days }
  Circumstances { ..veteran(), window, started_on: date(day) }.protection(none)
}

fn spell(first_day: Str, last_day: Str?) -> Leave {
  Leave { first_day: date(first_day), last_day: last_day.map(day => date(day)) }
}

fn away(first_day: Str, last_day: Str?) -> Protection? {
  Circumstances { ..veteran(), leave: [spell(first_day, last_day)] }.protection(none)
}

fn counted(leave: [Leave]) -> Int { Circumstances { ..veteran(), leave }.days_of_leave() }

test "someone is new for their first 90 days, even if the window is shorter" {
  expect starting("2026-11-30") is none
  expect starting(each("2026-12-01", "2027-02-28", "9999-12-31")) == :new_starter
}

test "someone who missed the start of the window is always new" {
  expect starting("2027-02-01", starter_days: 0) is none
  expect starting("2027-02-02", starter_days: 0) == :new_starter
}

test "leave counts from the window's first day up to today" {
  expect away("2027-01-01", "2027-01-31") is none
  expect away("2027-01-01", "2027-02-01") == :on_leave
  expect away("2027-02-10", "2027-02-10") == :on_leave
  expect away("2025-01-01", none) == :on_leave
  expect away("2027-03-10", none) == :on_leave
  expect away("2027-03-11", none) is none
}

test "a spell's first and last days count, but none before the window or after today" {
  expect counted([]) == 0
  expect counted([spell("2027-02-05", "2027-02-08")]) == 4
  expect counted([spell("2026-06-01", "2027-02-03")]) == 3
  expect counted([spell("2027-03-08", "2027-09-01")]) == 3
  expect counted([spell("2027-03-08", none)]) == 3
  expect counted([spell("0001-01-01", "9999-12-31")]) == 38
}

test "spells add up in any order, and a day that's in two of them counts once" {
  (long, inside) = (spell("2027-02-01", "2027-02-20"), spell("2027-02-03", "2027-02-04"))
  expect counted([spell("2027-03-01", "2027-03-02"), long]) == 22
  expect counted([long, spell("2027-02-21", "2027-02-21")]) == 21
  expect counted([spell("2027-02-20", "2027-02-21"), inside, long, long]) == 21
}

test "all of the window counts on a server whose clock is behind" {
  leave: List<Leave> = [spell("2027-02-28", none)]
  person = Circumstances { ..veteran(), today: date("2027-02-27"), leave }
  expect person.days_of_leave() == 1 and person.protection(none) == :on_leave
}

expect veteran().protection(date("2027-02-01")) is none
expect veteran().protection(date("2027-02-02")) == :new_seat
