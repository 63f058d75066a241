// The ways in which the caretaker names a time, for sessions, closures and wishes.
import json { Json }
import time
import ./almanac { Day, Weekday }

// Minutes since midnight, where the last one is 24:00.
pub type Minute = Int where 0 <= it <= 24 * 60

// A part of a day, written as 17:00-20:00.
pub data Hours { start: Minute, end: Minute } where start < end

pub Hours is Shown, FromText {
  misfit = "must be hours within one day, such as 17:00-20:00"

  fn text(self) -> Text { "{clock_text(@start)}-{clock_text(@end)}" }

  fn read(text: Str) -> Hours? {
    (before, after) = text.cut('-')
    start = try read_clock(before)
    end = try read_clock(try after)
    if start < end { Hours { start, end } } else { none }
  }
}

fn clock_text(minute: Minute) -> Text { "{(minute / 60).zero_pad(2)}:{(minute % 60).zero_pad(2)}" }

fn read_clock(text: Str) -> Minute? {
  if text == "24:00" { return 24 * 60 }
  if text.size != "00:00".size { return none }
  clock = try time.TimeOfDay.parse(text)
  clock.hour * 60 + clock.minute
}

pub spec fn Hours.has(self, minute: Int) -> Bool { @start <= minute < @end }

// A session may start at the moment that another one ends.
pub fn Hours.overlaps(self, other: Hours) -> Bool {
  claim result == any minute: Int { @has(minute) and other.has(minute) }

  spec both_begun = max(@start, other.start)
  prove if @start < other.end and other.start < @end { @has(both_begun) and other.has(both_begun) }
  @start < other.end and other.start < @end
}

// One date, or a run of them that includes both ends, written as 2027-07-01..2027-07-14.
pub data Dates { first: time.Date, last: time.Date } where first <= last

pub Dates is Shown, FromText {
  misfit = "must be a date, or a first and a last date such as 2027-07-01..2027-07-14"

  fn text(self) -> Text { "{@first}..{@last}" }

  fn read(text: Str) -> Dates? {
    (before, after) = text.cut_text("..")
    first = try time.Date.parse(before)
    last = try time.Date.parse(after else before)
    if first <= last { Dates { first, last } } else { none }
  }
}

pub type Weeks = odd | even

// This goes by the week's number, and not by counting weeks, since week 1 may follow week 53.
pub fn Weeks.of(day: Day) -> Weeks {
  claim every weeks: Weeks { (result == weeks) == weeks.has(day) }

  if day.week % 2 == 1 { :odd } else { :even }
}

pub type Weekdays = List<Weekday> where it.size > 0, "must name at least one day"

// The times that match all of the parts that are given.
pub data When {
  dates: Dates? = none,
  weeks: Weeks? = none,
  days: Weekdays? = none,
  hours: Hours? = none,
}
  where dates is not none or weeks is not none or days is not none or hours is not none,
    "must have dates, weeks, days or hours"

pub When is Json

// Says whether any of a session falls at such a time.
pub fn When.touches(self, day: Day, hours: Hours) -> Bool {
  claim result == any minute in hours.start..hours.end { @has(day, minute) }

  if @dates is some(dates) and not (dates.first <= day.date <= dates.last) { return false }
  if @weeks is some(weeks) and weeks != Weeks.of(day) { return false }
  if @days is some(days) and not days.has(day.weekday) { return false }
  if @hours is some(own) and not own.overlaps(hours) { return false }
  true
}

// The rest of this file says what a wish or a closure means, for the claims. It mustn't call the
// code above, or a slip there would change the rules too.
pub spec fn Weeks.has(self, day: Day) -> Bool {
  match self {
    :odd => day.week % 2 != 0
    :even => day.week % 2 == 0
  }
}

// Says whether one minute of a day is at such a time.
pub spec fn When.has(self, day: Day, minute: Int) -> Bool {
  is_in_dates = if @dates is some(dates) { dates.first <= day.date <= dates.last } else { true }
  is_in_weeks = if @weeks is some(weeks) { weeks.has(day) } else { true }
  is_in_days = if @days is some(days) { days.has(day.weekday) } else { true }
  is_in_hours = if @hours is some(hours) { hours.has(minute) } else { true }
  is_in_dates and is_in_weeks and is_in_days and is_in_hours
}
