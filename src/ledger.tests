import ./samples { building_file, day_at, days_from, four_a_day, with_evenings }
import ./timetable

fn carried_of(tallies: Map<Text, Tally>) -> Carried { Carried { tallies } }

test "tallies follow the name, and outlast a year away" {
  households = [Household { name: "Ek" }, Household { name: "New" }]
  carried: Map<Text, Tally> = Map.of_pairs([("Gone", with_evenings(5)), ("Ek", with_evenings(7))])
  expect openings(carried_of(carried), households)
    == Openings { tallies: [with_evenings(7), with_evenings(0)], warnings: [:no_tally("New")] }

  after = updated(carried, ["Ek", "New"], [with_evenings(9), with_evenings(3)])
  expect after.map((name, tally) => "{name} {tally.popular.had}").join(", ")
    == "Gone 5, Ek 9, New 3"
}

test "only the year that's asked for is read" {
  text = Ledger { year: 2027, tallies: Map() }.to_text()
  expect read(text, 2027) succeeds
  expect read(text, each(2026, 2028)) fails Mistake.wrong_year(2027, _)
}

fn read_tally(tally: Str) -> Ledger { read(`{"year":2027,"tallies":{"Ek":` + tally + "}}", 2027) }

test "a damaged tally is refused" {
  tally = each(`{"popular":{"had":-1}}`, `{"popular":{"made_up":1}}`, `{"poplar":{"had":1}}`, `{`)
  expect read_tally(tally) fails json.Error { .. }
}

test "a count that would overflow is refused" {
  tally = each(
    `{"popular":{"had":72057594037927936}}`,
    `{"popular":{"lost":72057594037927936}}`,
    `{"ordinary":{"had":72057594037927936}}`,
    `{"ordinary":{"lost":72057594037927936}}`,
    `{"by_time":{"monday 17:00-21:00":72057594037927936}}`,
    `{"missed":{"latest":"2027-12-27","by_time":{"monday 17:00-21:00":72057594037927936}}}`,
  )
  expect read_tally(tally) fails Mistake.impossible_count(_)
}

test "a newcomer can start like another household, until it has a tally of its own" {
  households = [Household { name: "New", starts_like: "Ek" }]
  var carried: Map<Text, Tally> = Map.of_pairs([("Berg", with_evenings(5))])
  expect openings(carried_of(carried), households) fails Mistake.nobody_to_start_like("New", "Ek")
  carried["Ek"] = with_evenings(7)
  expect openings(carried_of(carried), households).tallies == [with_evenings(7)]
  carried["New"] = with_evenings(30)
  expect openings(carried_of(carried), households).tallies == [with_evenings(30)]
}

test "starting like a household copies all of its tally, even if it has left" {
  gone = Tally {
    popular: Count { had: 9, lost: 3, made_up: 1 },
    ordinary: Count { had: 20, lost: 2 },
    latest: day_at("2027-12-30").date,
    by_time: Map.of_pairs([("thursday 17:00-21:00", 9)]),
  }

  households = [Household { name: "New", starts_like: "Gone" }]
  expect openings(carried_of(Map.of_pairs([("Gone", gone)])), households).tallies == [gone]
}

test "starts_like replaces an old tally, and what it was owed, however the names are typed" {
  owed = Tally { popular: Count { had: 5, lost: 2 } }
  tallies: Map<Text, Tally> =
    Map.of_pairs([("Gone", owed), ("Left", with_evenings(3)), ("Ek", with_evenings(7))])
  carried = handed_on(carried_of(tallies), [Household { name: "Ek" }], [with_evenings(9)])
  name = each("Gone", "GONE ")
  back = [
    Household { name },
    Household { name, starts_like: "ek" },
    Household { name, starts_like: "left" },
    Household { name, starts_like: "gone" },
  ]
  expect openings(carried, back).tallies == [owed, with_evenings(9), with_evenings(3), owed]
  old_tally = Warning.old_tally(name)
  expect back.map(household => opening_of(carried, household).warning)
    == [old_tally, none, old_tally, old_tally]
  expect openings(carried, [
    Household { name, starts_like: "Nobody" },
  ]) fails Mistake.nobody_to_start_like(_, "Nobody")

  staying = Household { name: "EK", starts_like: each("Gone", "Nobody") }
  expect openings(carried, [staying]).tallies == [with_evenings(9)]
  expect openings(carried, [staying]).warnings == []
}

test "a newcomer can't start like itself, or like another newcomer" {
  other = each("New", "Newer")
  households = [Household { name: "Newer" }, Household { name: "New", starts_like: other }]
  expect openings(carried_of(Map()), households) fails Mistake.nobody_to_start_like("New", _)
}

fn deal_days(house: building.Building, days: [almanac.Day], tallies: [Tally]) -> rota.Rota {
  rota.deal(timetable.sessions_of(house, days), house.households, tallies)
}

type Wish = odd_weeks | even_weeks | no_sundays | no_evenings | away_at_new_year
type Wishes = List<List<Wish>> where 1 <= it.size <= 6
type DayOfDecember = Int where 20 <= it <= 31

table ruled_out(wish: Wish) -> Str {
  :odd_weeks        => `{"weeks":"even"}`
  :even_weeks       => `{"weeks":"odd"}`
  :no_sundays       => `{"days":["sunday"]}`
  :no_evenings      => `{"hours":"18:00-24:00"}`
  :away_at_new_year => `{"dates":"2026-12-28..2027-01-02"}`
}

// This covers all that's carried, including what's still owed and what only breaks ties.
test "saving and carrying at New Year deals the same as going straight on" (
  wishes: Wishes,
  closed_from: DayOfDecember,
  is_closed_into_january: Bool,
) {
  var households = List<Text>()
  for who, own in wishes {
    ruled = own.map(wish => ruled_out(wish)).join(",")
    households.push(`{"name":"` + "{who}" + `","never":[` + ruled + "]}")
  }

  closed_until = if is_closed_into_january { "2027-01-05" } else { "2026-12-31" }
  closure = `{"reason":"Leak","dates":"` + "2026-12-{closed_from}..{closed_until}" + `"}`
  house = building.read(building_file(four_a_day, households.join(","), closure))
  (december, january) = (days_from("2026-12-11", 21), days_from("2027-01-01", 21))
  zeros = openings(carried_of(Map()), house.households).tallies

  first = deal_days(house, december, zeros)
  Carried { tallies, absent } = handed_on(Carried {}, house.households, first.closing)
  text = Ledger { year: 2026, tallies, absent }.to_text()
  second = deal_days(house, january, openings(read(text, 2026).carried(), house.households).tallies)

  straight = deal_days(house, december + january, zeros)
  expect first.entries + second.entries == straight.entries and second.closing == straight.closing
}

// Each letter has every way to type it here, and no two letters are the same.
type Letter = i | i_acute | z | z_dot | c_cedilla | a_ring
type Typing { letter: Letter, first: u8, second: u8 }
type Typings = List<Typing> where 1 <= it.size <= 6

fn typed(letter: Letter, choice: u8) -> Text {
  ways: List<Text> = match letter {
    :i => ["i", "I", "ı", "İ", "I\u{307}", "i\u{307}"]
    :i_acute => ["í", "Í", "i\u{301}", "ı\u{301}", "İ\u{301}"]
    :z => ["z", "Z"]
    :z_dot => ["ż", "Ż", "z\u{307}"]
    :c_cedilla => ["ç", "Ç", "C\u{327}"]
    :a_ring => ["å", "Å", "A\u{30a}"]
  }

  ways[choice % ways.size]
}

fn opening_as(name: Str, carried: Carried) -> Opening {
  opening_of(carried, Household { name: Label.of(name) else panic("it's made of letters") })
}

test "a tally follows every spelling of its name, and no other name" (
  typings: Typings,
  last_letter: Letter,
) {
  spelling = typings.map(typing => typed(typing.letter, typing.first)).join("")
  carried = carried_of(Map.of_pairs([(spelling, with_evenings(7))]))
  var retyped = typings.map(typing => typed(typing.letter, typing.second))
  expect opening_as(retyped.join(""), carried).tally == with_evenings(7)

  last = typings.size - 1
  retyped[last] = typed(last_letter, typings[last].second)
  expect (opening_as(retyped.join(""), carried).owner is none)
    == (last_letter != typings[last].letter)
}
