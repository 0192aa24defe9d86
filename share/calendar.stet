// Counting working days.
import time

// A date, as a count of days from 1 January 1970.
pub type Day = Int

// The days of the week on which a borrower can work.
pub table Week       | label: Str {
  monday_to_friday   | "Monday to Friday"
  sunday_to_thursday | "Sunday to Thursday"
  weekends           | "Weekends"
  every_day          | "Every day"
}

// Returns 0 for a Monday, up to 6 for a Sunday. Day 0 was a Thursday.
pub fn weekday(day: Day) -> Int { (day.floor_mod(7) + 3) % 7 }

pub fn Week.has(self, day: Day) -> Bool {
  claim result == is_working_day(self, day)

  match self {
    :monday_to_friday => weekday(day) <= 4
    :sunday_to_thursday => weekday(day) is not 4 | 5
    :weekends => weekday(day) >= 5
    :every_day => true
  }
}

// The next four are the definitions that the claims use. Day 1 was a Friday.
pub spec fn is_working_day(week: Week, day: Int) -> Bool {
  (friday, saturday, sunday) = (1, 2, 3)
  of_week = day.floor_mod(7)
  match week {
    :monday_to_friday => of_week != saturday and of_week != sunday
    :sunday_to_thursday => of_week != friday and of_week != saturday
    :weekends => of_week == saturday or of_week == sunday
    :every_day => true
  }
}

pub spec fn next_working_day(week: Week, day: Int) -> Int {
  opaque

  claim result > day and is_working_day(week, result)
  claim every skipped in day + 1..result { not is_working_day(week, skipped) }

  for next in day + 1..day + 7 {
    if is_working_day(week, next) { return next }
  }

  day + 7
}

// The last of the `count` working days that follow `start`.
pub spec fn last_working_day(week: Week, count: Int, start: Int) -> Int {
  decreases max(0, count)

  if count <= 0 {
    start
  } else {
    next_working_day(week, last_working_day(week, count - 1, start))
  }
}

// The number of working days after `start`, up to and including `end`.
pub spec fn working_days(week: Week, start: Int, end: Int) -> Int {
  decreases max(0, end - start)

  if end <= start {
    0
  } else {
    working_days(week, start, end - 1) + (if week.has(end) { 1 } else { 0 })
  }
}

// Counts the working days after `start`, up to and including `end`.
pub fn Week.count_after(self, start: Day, end: Day) -> Int {
  claim result == working_days(self, start, end)

  var day = start, count = 0
  while day < end {
    day += 1
    if @has(day) { count += 1 }
  }

  count
}

// Returns the last of the `count` working days that follow `start`.
pub fn Week.last_of(self, count: Size, start: Day) -> Day {
  claim result >= start + count and working_days(self, start, result) == count
  claim if count > 0 { @has(result) }
  claim result == last_working_day(self, count, start)

  var day = start, found = 0
  while found < count {
    spec latest = last_working_day(self, found, start)

    invariant latest <= day < next_working_day(self, latest) and (found < count or day == latest)

    day += 1
    if @has(day) { found += 1 }
  }

  day
}

pub fn date_of(day: Day) -> time.Date { time.Date.from_day_number(day) }

pub fn days_text(count: Int) -> Text { count.with_noun("day", "days") }
pub fn working_days_text(count: Int) -> Text { count.with_noun("working day", "working days") }
