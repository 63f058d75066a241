import ./samples { day_at }

const linden = `{"name":"Linden","households":[{"name":"Berg"}],"sessions":[`
  + `{"hours":"12:00-15:00","days":["friday"]},{"hours":"07:00-10:00"},`
  + `{"hours":"17:00-20:00","days":["thursday","friday"],"popular":true}],"closures":[`
  + `{"dates":"2027-06-25","hours":"14:00-24:00","reason":"Midsummer"},`
  + `{"days":["saturday"],"weeks":"even","reason":"Cleaning"}]}`

fn listed(date: Str) -> Text {
  sessions = sessions_of(building.read(linden), [day_at(date)])
  sessions.map(session => "{session.hours} {session.closed_for else "open"}").join(", ")
}

// The popular session comes first, and a closure takes the whole of any session that it touches.
test listed {
  "2027-06-24" => "17:00-20:00 open, 07:00-10:00 open"
  "2027-06-25" => "17:00-20:00 Midsummer, 07:00-10:00 open, 12:00-15:00 Midsummer"
  "2027-06-26" => "07:00-10:00 open"
  "2027-07-03" => "07:00-10:00 Cleaning"
}

test "a year has every session of every day" {
  sessions = sessions_of(building.read(linden), almanac.days_of(2027))

  // 2027 has 52 Thursdays and 53 Fridays.
  expect sessions.size == 365 + 53 + (52 + 53)
  expect sessions.count(session => session.is_popular) == 52 + 53
}
