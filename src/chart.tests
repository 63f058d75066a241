import ./samples { building_file, days_from }
import ./timetable

test "the chart has a column for each time, and marks what's popular, closed, made up and free" {
  house = building.read(
    building_file(
      `{"hours":"17:00-21:00","popular":true},{"hours":"09:00-12:00","days":["saturday","sunday"]}`,
      `{"name":"Åberg","weeks":"odd"},{"name":"Ek","never":[{"days":["tuesday"]}]}`,
      `{"dates":"2027-02-28","hours":"09:00-10:00","reason":"Leak"},`
        + `{"dates":"2027-02-25","reason":"New dryer"}`,
    )
  )
  days = days_from("2027-02-23", 7)
  dealt = rota.deal(timetable.sessions_of(house, days), house.households, [Tally {}, Tally {}])
  expect door_chart(house, days, ["Åberg", "Ek"], dealt.entries) == """
    * A popular session.
    + It makes up for a session that was lost to a closure.
    A name after "closed" is the household whose turn it was.

    February 2027
    Week  Day     09:00-12:00   17:00-21:00
          Tue 23                (free) *
          Wed 24                Ek *
          Thu 25                (closed: Ek)  New dryer
          Fri 26                Ek * +
          Sat 27  Ek            Ek *
          Sun 28  (closed: Ek)  Ek *          Leak

    March 2027
    Week  Day     09:00-12:00  17:00-21:00
       9  Mon  1               Åberg *

    """
}

test "sessions that only start together get a column each, and a reason is given once" {
  house = building.read(
    building_file(
      `{"hours":"09:00-12:00","days":["monday"]},{"hours":"09:00-11:00","days":["tuesday"]},`
        + `{"hours":"09:00-12:00","days":["wednesday"]},{"hours":"17:00-21:00"}`,
      `{"name":"Ek","never":[{"days":["wednesday"],"hours":"17:00-18:00"}]}`,
      `{"dates":"2027-03-03","reason":"Leak"},{"days":["wednesday"],"reason":"Cleaning"}`,
    )
  )
  days = days_from("2027-03-01", 3)
  dealt = rota.deal(timetable.sessions_of(house, days), house.households, [Tally {}])
  expect door_chart(house, days, ["Ek"], dealt.entries).trim_prefix(legend) == """

    March 2027
    Week  Day     09:00-11:00  09:00-12:00   17:00-21:00
       9  Mon  1               Ek            Ek
          Tue  2  Ek                         Ek
          Wed  3               (closed: Ek)  (closed)     Leak

    """
}

test "the tallies tell this year's sessions from those brought forward" {
  opening = Tally { popular: Count { had: 20, lost: 3, made_up: 2 }, ordinary: Count { had: 7 } }
  closing = Tally { popular: Count { had: 45, lost: 9, made_up: 6 }, ordinary: Count { had: 8 } }
  expect tally_tables(["Åberg", "Ek"], [opening, Tally {}], [closing, Tally {}]) == """
    Popular sessions
    Household  Before  This year  Total  Lost  Made up  Still owed
    Åberg          20         25     45     6        4           3
    Ek              0          0      0     0        0           0

    Ordinary sessions
    Household  Before  This year  Total  Lost  Made up  Still owed
    Åberg           7          1      8     0        0           0
    Ek              0          0      0     0        0           0

    """
}
