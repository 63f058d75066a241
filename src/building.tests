import ./samples { day_at, days_from, hours_at, mornings }

fn read_parts(sessions: Str = mornings, households: Str = `{"name":"Berg"}`) -> Building {
  read(`{"name":"Linden","sessions":[` + sessions + `],"households":[` + households + "]}")
}

test "a session is ordinary and daily, and a household takes any, unless the file says otherwise" {
  building = read_parts()
  expect building.slots[0].days == Weekday.all and not building.slots[0].is_popular
  expect building.households[0].accepts(day_at("2027-01-03"), hours_at("07:00-10:00"))
}

test "every wish of a household applies" {
  wishes = `{"name":"Berg","weeks":"odd","never":[{"days":["sunday"]},{"hours":"00:00-09:00"}]}`
  berg = read_parts(households: wishes).households[0]
  expect berg.accepts(day_at("2027-01-02"), hours_at("17:00-20:00"))
  expect berg.accepts(day_at("2027-01-04"), hours_at("17:00-20:00"))
  expect not berg.accepts(day_at("2027-01-11"), hours_at("17:00-20:00"))
  expect not berg.accepts(day_at("2027-01-03"), hours_at("17:00-20:00"))
  expect not berg.accepts(day_at("2027-01-04"), hours_at("07:00-10:00"))
}

test "a regular time matches the sessions that the same item of never rules out" {
  items = each(
    "",
    `{"days":["tuesday"],"hours":"07:00-12:00"}`,
    `{"hours":"11:59-12:01"}`,
    `{"hours":"05:00-07:00"}`,
    `{"weeks":"even"},{"dates":"2027-01-05..2027-01-06"}`,
  )
  both = `{"name":"A","regular":[` + items + `]},{"name":"B","never":[` + items + "]}"
  households = read_parts(households: both).households
  for day in days_from("2027-01-04", 14) {
    for hours in [hours_at("07:00-12:00"), hours_at("12:00-17:00")] {
      expect households[0].is_regular_at(day, hours) == not households[1].accepts(day, hours)
    }
  }
}

fn mistake_in(key: Str, list: Str) -> Text? {
  _ = read_parts(households: `{"name":"Berg","` + key + `":` + list + "}") catch e { return "{e}" }
  none
}

test "a regular time is refused for the same mistakes as an item of never" {
  list = each(
    `[{}]`,
    `[{"days":[]}]`,
    `[{"days":["tue"]}]`,
    `[{"day":["tuesday"]}]`,
    `[{"hours":"12:00-07:00"}]`,
    `[{"dates":"2027-02-29"}]`,
    `[{"weeks":"all"}]`,
    `{"days":["tuesday"]}`,
  )
  mistake = mistake_in("never", list) else panic("that's refused")
  expect mistake_in("regular", list) == mistake.replace("never", "regular")
}

test "sessions can't overlap on the same day" {
  saturday = `{"hours":"09:00-12:00","days":["saturday"]}`
  expect read_parts(`{"hours":"07:00-10:00"},` + saturday) fails Mistake.overlap(:saturday, _, _)
  expect read_parts("{saturday},{saturday}") fails Mistake.overlap(:saturday, _, _)
  expect read_parts(`{"hours":"07:00-10:00","days":["monday"]},` + saturday) succeeds
  expect read_parts(`{"hours":"07:00-09:00"},` + saturday) succeeds
}

test "a building needs sessions, and households with different names" {
  expect read_parts(sessions: "") fails Mistake.no_sessions
  expect read_parts(households: "") fails Mistake.no_households
  expect read_parts(households: `{"name":"Åberg"},{"name":"åberg "}`) fails Mistake.same_name(_)
  expect read_parts(households: `{"name":"IŞIK"},{"name":"Işık"}`) fails Mistake.same_name(_)
}

test "a misspelled wish or an unprintable name is refused" {
  household = each(
    `{"name":"Berg","week":"odd"}`,
    `{"name":"Berg","never":[{"days":["sun"]}]}`,
    `{"name":" "}`,
    `{"name":"Berg\nEk"}`,
    `{"name":"Berg\tEk"}`,
  )
  expect read_parts(households: household) fails json.Error { .. }
}

test "a closure has a time and a reason, and nothing else" {
  expect json.decode_strict<Closure>(`{"dates":"2027-06-25","reason":"Midsummer"}`) succeeds
  closure = each(
    `{"reason":"Leak"}`,
    `{"dates":"2027-06-25"}`,
    `{"dates":"2027-06-25","hour":"07:00-10:00","reason":"Leak"}`,
  )
  expect json.decode_strict<Closure>(closure) fails json.Error { .. }
}
