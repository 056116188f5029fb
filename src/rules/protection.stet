// Who can't be marked idle, because they haven't had the whole window to use a seat.
import json { Json }
import sql { Row }
import time { Date }

pub type StarterDays = Int where it >= 0
pub type LeaveDays = Int where it >= 1

// Both days are in the window. Someone is a new starter for their first `starter_days` days, and
// it takes `leave_days` days of leave to protect someone who's back.
pub data Window {
  first_day: Date,
  last_day: Date,
  starter_days: StarterDays = 90,
  leave_days: LeaveDays = 1,
} where first_day <= last_day

pub Window is Json
pub Window is Row

// Both days are part of the leave. With no `last_day`, it goes on until further notice.
pub data Leave is Row { first_day: Date, last_day: Date? }

pub data Circumstances { window: Window, today: Date, started_on: Date, leave: List<Leave> }

pub type Protection = new_starter | on_leave | new_seat | no_usage_data
pub Protection is Json

// Says why a seat that this person was given on `assigned_on` can't be idle.
pub fn Circumstances.protection(self, assigned_on: Date?) -> Protection? {
  claim (result is none)
    == not (@is_new_starter() or @has_enough_leave() or is_new_seat(assigned_on, @window))

  // The reason that's given is true, so nobody keeps an unused seat without one.
  claim if result == :new_starter { is_new(self) }
  claim (result == :on_leave) == (not is_new(self) and is_away_enough(self))
  claim if result == :new_seat { assigned_on is some(day) and @window.first_day < day }
  claim result != :no_usage_data

  if @is_new_starter() { return :new_starter }
  if @has_enough_leave() { return :on_leave }
  if is_new_seat(assigned_on, @window) { return :new_seat }
  none
}

fn Circumstances.is_new_starter(self) -> Bool {
  @started_on > @window.first_day
    or time.days_between(@started_on, @window.last_day) < @window.starter_days
}

// Nobody is idle while they're on leave, however little of it they've had so far.
fn Circumstances.has_enough_leave(self) -> Bool {
  claim result == is_away_enough(self)

  needed = if @is_on_leave_today() { 1 } else { @window.leave_days }
  @days_of_leave() >= needed
}

fn Circumstances.is_on_leave_today(self) -> Bool {
  claim result == is_away_on(self, @today)

  @leave.any(leave => leave.first_day <= @today <= (leave.last_day else @today))
}

// Leave since the window ended counts too, since they may not be here to speak for their seat.
fn Circumstances.days_of_leave(self) -> Int {
  claim result == days_away(self)

  // This server's clock may be behind that of the one that opened the review.
  latest = max(@today, @window.last_day)

  // The days before `next` are counted already, or are before the window.
  var days = 0, next: Int = @window.first_day.day_number()
  spells = @leave.sorted_by(leave => leave.first_day)
  spec first = @window.first_day.day_number()
  for at, leave in spells {
    invariant days == days_away_in(self, first, next)
    invariant every done in spells[..at] {
      every day in next..=latest.day_number() { not includes(done, day) }
    }

    start = max(next, leave.first_day.day_number())
    end = min(leave.last_day else latest, latest).day_number() + 1
    if start < end {
      proof add_days(self, first, next, start, is_away: false)
      proof add_days(self, first, start, end, is_away: true)
      days += end - start
      next = end
    }
  }

  proof add_days(self, first, next, latest.day_number() + 1, is_away: false)
  days
}

fn is_new_seat(assigned_on: Date?, window: Window) -> Bool {
  assigned_on is some(day) and day > window.first_day
}

// This is the promise as a person would put it, day by day. It shares no code with the rule.
pub spec fn is_new_or_away(person: Circumstances) -> Bool {
  window = person.window
  is_new(person)
    or is_away_on(person, person.today) and window.first_day <= person.today
    or days_away(person) >= window.leave_days
    or window.leave_days == 1 and any day: Date {
      is_since_window_began(person, day) and is_away_on(person, day)
    }
}

spec fn is_new(person: Circumstances) -> Bool {
  window = person.window
  person.started_on > window.first_day
    or person.started_on.day_number() + window.starter_days > window.last_day.day_number()
}

spec fn is_away_on(person: Circumstances, day: Date) -> Bool {
  any leave in person.leave { leave.first_day <= day and day <= (leave.last_day else day) }
}

spec fn is_away_enough(person: Circumstances) -> Bool {
  days_away(person) >= person.window.leave_days
    or is_away_on(person, person.today) and days_away(person) >= 1
}

spec fn days_away(person: Circumstances) -> Int {
  last = max(person.today.day_number(), person.window.last_day.day_number())
  days_away_in(person, person.window.first_day.day_number(), last + 1)
}

// Days go by their numbers here, and `end` is left out.
spec fn days_away_in(person: Circumstances, start: Int, end: Int) -> Int {
  range_list(start, end).count(day => is_day_off(person, day))
}

spec fn is_day_off(person: Circumstances, day: Int) -> Bool {
  any leave in person.leave { includes(leave, day) }
}

spec fn includes(leave: Leave, day: Int) -> Bool {
  leave.first_day.day_number() <= day
    and if leave.last_day is some(last) { day <= last.day_number() }
}

// A run of days from `start` to `end` adds all of them to the count, or none.
proof fn add_days(person: Circumstances, first: Int, start: Int, end: Int, is_away: Bool) {
  require first <= start <= end
  require every day in start..end { is_day_off(person, day) == is_away }
  decreases end - start

  claim days_away_in(person, first, end)
    == days_away_in(person, first, start) + if is_away { end - start } else { 0 }

  if start < end { add_days(person, first, start, end - 1, is_away) }
}

proof fn day_counts(person: Circumstances, day: Date) {
  claim is_away_on(person, day) == is_day_off(person, day.day_number())
  claim if is_away_on(person, day) and is_since_window_began(person, day) { days_away(person) >= 1 }

  first = person.window.first_day.day_number()
  end = max(person.today.day_number(), person.window.last_day.day_number()) + 1
  prove if is_since_window_began(person, day) {
    range_list(first, end)[day.day_number() - first] == day.day_number()
  }
}

spec fn is_since_window_began(person: Circumstances, day: Date) -> Bool {
  person.window.first_day <= day and (day <= person.window.last_day or day <= person.today)
}

pub spec fn has_same_days_off(one: Circumstances, other: Circumstances) -> Bool {
  every day: Int { is_day_off(one, day) == is_day_off(other, day) }
}

// How my days of leave are split into records never changes whether my seat is protected, or why.
pub proof fn only_days_matter(person: Circumstances, leave: List<Leave>, assigned_on: Date?) {
  spec resplit = Circumstances { ..person, leave }

  require has_same_days_off(resplit, person)

  claim resplit.protection(assigned_on) == person.protection(assigned_on)

  // The two agree on whether today is a day off, and on the count.
  day_counts(person, person.today)
  day_counts(resplit, person.today)
  prove days_away(resplit) == days_away(person)
}

pub proof fn too_little_leave_is_none(person: Circumstances, assigned_on: Date?) {
  require not is_away_enough(person)

  claim person.protection(assigned_on)
    == Circumstances { ..person, leave: [] }.protection(assigned_on)
}

pub proof fn new_or_away_is_protected(person: Circumstances, assigned_on: Date?) {
  claim if is_new_or_away(person) { person.protection(assigned_on) is not none }

  prove every day: Date {
    if is_away_on(person, day) and is_since_window_began(person, day) { days_away(person) >= 1 }
  } by {
    day_counts(person, day)
  }
}
