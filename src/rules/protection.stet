// Who can't be marked idle, because they haven't had the whole window to use a seat.
import json { Json }
import sql { Row }
import time { Date }

pub type DayCount = Int where it >= 0
pub type LeaveDays = Int where it >= 1

// Both days are in the window. Someone is a new starter for their first `starter_days` days, and
// it takes `leave_days` days of leave to protect someone who's back.
pub data Window {
  first_day: Date,
  last_day: Date,
  starter_days: DayCount = 90,
  leave_days: LeaveDays = 1,
} where first_day <= last_day

pub Window is Json
pub Window is Row

// Both days are part of the leave. With no `last_day`, it goes on until further notice.
pub data Leave is Row { first_day: Date, last_day: Date? }

pub data Circumstances { window: Window, today: Date, started_on: Date, leave: List<Leave> }

pub type Protection = new_starter | on_leave | new_seat | no_usage_data
pub Protection is Json

// Says why a seat that this person was given on `assigned_on` can't be idle.
pub fn Circumstances.protection(self, assigned_on: Date?) -> Protection? {
  claim (result is none)
    == not (@is_new_starter() or @has_leave() or is_new_seat(assigned_on, @window))

  // The reason that's given is true, so nobody keeps an unused seat without one.
  claim if result == :new_starter { is_new(self) }
  claim if result == :on_leave {
    any leave in @leave {
      leave.first_day <= max(@today, @window.last_day)
        and @window.first_day <= (leave.last_day else @window.first_day)
    }
  }

  claim if result == :new_seat { assigned_on is some(day) and @window.first_day < day }
  claim result != :no_usage_data

  if @is_new_starter() { return :new_starter }
  if @has_leave() { return :on_leave }
  if is_new_seat(assigned_on, @window) { return :new_seat }
  none
}

fn Circumstances.is_new_starter(self) -> Bool {
  @started_on > @window.first_day
    or time.days_between(@started_on, @window.last_day) < @window.starter_days
}

// Nobody is idle while they're on leave, however little of it they've had so far.
fn Circumstances.has_leave(self) -> Bool {
  needed = if @is_on_leave_today() { 1 } else { @window.leave_days }
  @days_of_leave() >= needed
}

fn Circumstances.is_on_leave_today(self) -> Bool {
  @leave.any(leave => leave.first_day <= @today <= (leave.last_day else @today))
}

// Leave since the window ended counts too, since they may not be here to speak for their seat.
fn Circumstances.days_of_leave(self) -> Int {
  // This server's clock may be behind that of the one that opened the review.
  latest = max(@today, @window.last_day)

  // The days before `next` are counted already, or are before the window.
  var days = 0, next: Int = @window.first_day.day_number()
  for leave in @leave.sorted_by(each => each.first_day) {
    start = max(next, leave.first_day.day_number())
    end = min(leave.last_day else latest, latest).day_number() + 1
    if start < end {
      days += end - start
      next = end
    }
  }

  days
}

fn is_new_seat(assigned_on: Date?, window: Window) -> Bool {
  assigned_on is some(day) and day > window.first_day
}

// This is the promise as a person would put it, day by day. It shares no code with the rule.
pub spec fn is_new_or_away(person: Circumstances) -> Bool {
  window = person.window
  is_new(person)
    or is_away_on(person, person.today) and window.first_day <= person.today
    or window.leave_days == 1 and any day: Date {
      window.first_day <= day <= window.last_day and is_away_on(person, day)
    }
}

spec fn is_new(person: Circumstances) -> Bool {
  window = person.window
  person.started_on > window.first_day
    or person.started_on.day_number() + window.starter_days > window.last_day.day_number()
}

spec fn is_away_on(person: Circumstances, day: Date) -> Bool {
  any leave in person.leave { leave.first_day <= day and day <= (leave.last_day else day) }
}

pub proof fn new_or_away_is_protected(person: Circumstances, assigned_on: Date?) {
  claim if is_new_or_away(person) { person.protection(assigned_on) is not none }
}
