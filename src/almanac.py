"""The Python side of almanac.stet."""
import calendar
import datetime

from stet import Day, Weekday

WEEKDAYS = {
    calendar.MONDAY: Weekday.monday,
    calendar.TUESDAY: Weekday.tuesday,
    calendar.WEDNESDAY: Weekday.wednesday,
    calendar.THURSDAY: Weekday.thursday,
    calendar.FRIDAY: Weekday.friday,
    calendar.SATURDAY: Weekday.saturday,
    calendar.SUNDAY: Weekday.sunday,
}


def days(year: int) -> list[Day]:
    found = []
    for month in range(1, 13):
        for day, weekday in calendar.Calendar().itermonthdays2(year, month):
            if day == 0:  # This pads the first or the last week of the month.
                continue
            date = datetime.date(year, month, day)
            found.append(Day(date, WEEKDAYS[weekday], date.isocalendar().week))
    return found
