fn python_day(text: Str) -> Day {
  date = time.Date.parse(text) else panic("that's a date")
  days_of(date.year)[date.day_of_year() - 1]
}

test "week 53 is followed by week 1, so two odd weeks come in a row" {
  expect python_day("2026-12-27") is Day { weekday: :sunday, week: 52, .. }
  expect python_day("2026-12-28") is Day { weekday: :monday, week: 53, .. }
  expect python_day("2027-01-03") is Day { weekday: :sunday, week: 53, .. }
  expect python_day("2027-01-04") is Day { weekday: :monday, week: 1, .. }
}

test "week 1 can begin in December" {
  expect python_day("2029-12-31") is Day { weekday: :monday, week: 1, .. }
}

test "a leap year has 366 days" {
  expect days_of(2027).size == 365 and days_of(2028).size == 366 and days_of(2100).size == 365
}

// Any 28 years that don't cross a century have every kind of year. The first days of 2101 and 2201
// are in the last week of a century year that isn't a leap year.
test "Python's weekdays and weeks agree with Stet's own" {
  for year in [1, 2100, 2101, 2201, 9999] + List.filled_by(28, n => 2020 + n) {
    for day in days_of(year) {
      expect Int(day.weekday) + 1 == day.date.weekday() and day.week == day.date.iso_week().1
    }
  }
}

test "a repeated, missing or foreign day is refused" {
  days = days_of(2027)
  Almanac.days.answer_next(each([days[0]] + days, copy days[1..], days_of(2026)))
  expect days_of(2027) fails WrongDays {}
}

// 31 December 2027 is a Friday in week 52.
test "a wrong weekday or week is refused" {
  var days = days_of(2027)
  days[364] = each(Day { ..days[364], weekday: :sunday }, Day { ..days[364], week: 53 })
  Almanac.days.answer_next(days)
  expect days_of(2027) fails WrongDays {}
}
