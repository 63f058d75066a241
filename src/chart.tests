import ./samples { building_file, days_from }
import ./timetable

test "the chart has a column for each time, and marks what's popular, closed and free" {
  house = building.read(
    building_file(
      `{"hours":"17:00-21:00","popular":true},{"hours":"09:00-12:00","days":["saturday","sunday"]}`,
      `{"name":"Åberg","weeks":"odd"},{"name":"Ek","never":[{"days":["tuesday"]}]}`,
      `{"dates":"2027-02-28","hours":"09:00-10:00","reason":"Leak"}`,
    )
  )
  days = days_from("2027-02-23", 7)
  dealt = rota.deal(timetable.sessions_of(house, days), house.households, [Tally {}, Tally {}])
  expect door_chart(house, days, dealt.entries) == """
    * popular session

    February 2027
    Week  Day     09:00-12:00  17:00-21:00
          Tue 23               (free) *
          Wed 24               Ek *
          Thu 25               Ek *
          Fri 26               Ek *
          Sat 27  Ek           Ek *
          Sun 28  (closed)     Ek *         Leak

    March 2027
    Week  Day     09:00-12:00  17:00-21:00
       9  Mon  1               Åberg *

    """
}
