import ./samples { day_at, hours_at }

test "hours are read to the minute, and may end at midnight" {
  expect Hours.read("07:30-10:05") == Hours { start: 450, end: 605 }
  expect Hours.read("00:00-24:00") == Hours { start: 0, end: 1440 }
}

test "hours that are empty, pass midnight or are misspelled are refused" {
  text = each("10:00-10:00", "22:00-01:00", "7-10", "07:00", "07:00-24:01", "07:60-09:00", "")
  expect Hours.read(text) is none
}

test "hours read back as they're printed" (hours: Hours) { expect Hours.read("{hours}") == hours }
test "dates read back as they're printed" (dates: Dates) { expect Dates.read("{dates}") == dates }

test "dates that are backward, open or not in the calendar are refused" {
  expect Dates.read(each("2027-07-02..2027-07-01", "2027-07-01..", "2027-02-29", "")) is none
}

fn touches_evening(when: Str, date: Str) -> Bool {
  json.decode_strict<When>(when).touches(day_at(date), hours_at("17:00-20:00"))
}

test touches_evening {
  `{"dates":"2027-07-01"}`, "2027-07-01"                    => true
  `{"dates":"2027-07-01"}`, "2027-07-02"                    => false
  `{"dates":"2027-07-01..2027-07-14"}`, "2027-06-30"        => false
  `{"dates":"2027-07-01..2027-07-14"}`, "2027-07-14"        => true
  `{"dates":"2027-07-01..2027-07-14"}`, "2027-07-15"        => false
  `{"weeks":"odd"}`, "2027-01-03"                           => true
  `{"weeks":"odd"}`, "2027-01-04"                           => true
  `{"weeks":"odd"}`, "2027-01-11"                           => false
  `{"weeks":"even"}`, "2027-01-11"                          => true
  `{"days":["sunday"]}`, "2027-01-03"                       => true
  `{"days":["sunday"]}`, "2027-01-04"                       => false
  `{"hours":"08:00-17:00"}`, "2027-01-04"                   => false
  `{"hours":"08:00-17:01"}`, "2027-01-04"                   => true
  `{"hours":"20:00-24:00"}`, "2027-01-04"                   => false
  `{"days":["monday"],"hours":"18:00-19:00"}`, "2027-01-04" => true
  `{"days":["monday"],"hours":"18:00-19:00"}`, "2027-01-05" => false
}

test "a time that says nothing is refused, and isn't taken to mean always" {
  expect json.decode_strict<When>(
    each(`{}`, `{"days":[]}`, `{"day":["monday"]}`)
  ) fails json.Error { .. }
}
