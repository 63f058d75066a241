import random
import ./almanac { Day }
import ./samples {
  building_file, days_from, evenings, four_a_day, mornings, named, tuesday_leak, with_regular,
}

fn deal_file(file: Str, days: [Day], opening: List<Tally>? = none) -> Rota {
  house = building.read(file)
  tallies = opening else List.filled(house.households.size, Tally {})
  deal(timetable.sessions_of(house, days), house.households, tallies)
}

// One letter for each session, from Monday of week 1. The households are A, B, C and so on. A
// small letter is a session that was lost, and a + follows one that makes up for it.
fn letters(file: Str, day_count: Size, opening: List<Tally>? = none) -> Text {
  letters_of(deal_file(file, days_from("2027-01-04", day_count), opening))
}

fn letters_of(rota: Rota) -> Text {
  rota.entries
    .map(entry => match entry.outcome {
      :given(who) => "{Char(u8('A' + who))}"
      :made_up(who) => "{Char(u8('A' + who))}+"
      :lost(who) => "{Char(u8('a' + who))}"
      :unclaimed => "."
    })
    .join("")
}

test "evenings go round" {
  expect letters(building_file(evenings, named("ABC")), 7) == "ABCABCA"
}

test "a household that had to pass is first in line when it can take one" {
  households = `{"name":"A","never":[{"days":["monday","tuesday"]}]},` + named("BC")
  expect letters(building_file(evenings, households), 7) == "BCABCAB"
}

test "a session that everybody ruled out is left free" {
  expect letters(building_file(evenings, `{"name":"A","weeks":"odd"}`), 9) == "AAAAAAA.."
}

test "the household that loses a session gets the next one" {
  expect letters(building_file(evenings, named("ABC"), tuesday_leak), 5) == "AbB+CA"
  expect letters(building_file(mornings, named("ABC"), tuesday_leak), 5) == "AbB+CA"
}

// B and C have had none, so they go before A's session is made up.
test "a long closure is shared, and all of it is made up" {
  closure = `{"dates":"2027-01-05..2027-01-08","reason":"Leak"}`
  expect letters(building_file(evenings, named("ABC"), closure), 10) == "AbcabB+C+A+B+C"
}

test "a closure of several days takes each session from the household whose turn it was" {
  closure = `{"dates":"2027-01-05..2027-01-08","reason":"Leak"}`
  expect letters(building_file(evenings, named("ABC")), 5) == "ABCAB"
  expect letters(building_file(evenings, named("ABC"), closure), 5) == "Abcab"
}

test "a session that's made up still follows the household's wishes" {
  households = `{"name":"A","never":[{"days":["tuesday"]}]},` + named("BC")
  closure = `{"dates":"2027-01-04","reason":"Leak"}`
  expect letters(building_file(evenings, households, closure), 4) == "aBA+C"
}

test "being owed wins a tie, but doesn't pass a household that has had fewer" {
  opening: List<Tally> = [
    Tally { popular: Count { had: 1 } },
    Tally { popular: Count { had: 1, lost: 1 } },
    Tally { popular: Count { had: 0 } },
  ]
  expect letters(building_file(evenings, named("ABC")), 3, opening) == "CB+A"
}

test "evenings from earlier years count" {
  opening = [3, 0, 1].map(had => Tally { popular: Count { had } })
  expect letters(building_file(evenings, named("ABC")), 8, opening) == "BCBCBACB"
}

test "a household that's behind doesn't get one day's every session" {
  ahead = Tally { ordinary: Count { had: 50 } }
  opening: List<Tally> = [Tally {}, ahead, ahead, ahead]
  expect letters(building_file(four_a_day, named("ABCD")), 2, opening) == "ABCDBACD"
}

test "a household that takes no evenings gets as many sessions in all" {
  households = `{"name":"A","never":[{"hours":"17:00-24:00"}]},` + named("BCDEFGHIJ")
  closing = deal_file(building_file(four_a_day, households), almanac.days_of(2027)).closing
  expect closing[0].popular.had == 0
  expect closing.all(tally => tally.popular.had + tally.ordinary.had == 146)
}

test "odd weeks go on through week 53 and week 1" {
  file = building_file(evenings, `{"name":"A","weeks":"odd"},{"name":"B","weeks":"even"}`)
  holders = deal_file(file, days_from("2026-12-27", 16)).entries.map(entry => entry.outcome)
  expect holders == [Outcome.given(1)] + List.filled(14, Outcome.given(0)) + [Outcome.given(1)]
}

// These sizes divide the week's sessions evenly, so a plain queue would repeat every week or two.
test "nobody is stuck with one weekday or one time of day" {
  households = named(each("ABCDEFG", "ABCDEFGHIJKL", "ABCDEFGHIJKLMN"))
  rota = deal_file(building_file(four_a_day, households), days_from("2027-01-01", 365))
  for who in 0..rota.closing.size {
    own = rota.entries.filter(entry => entry.outcome == :given(who)).map(entry => entry.session)
    expect own.filter(session => session.is_popular).group_by(session => session.day.weekday).size
      == 7
    expect own.group_by(session => session.hours.start).all((_, same) => same.size > own.size / 6)
  }
}

test "a closure that's added later leaves the days before it as they were" {
  days = days_from("2027-01-01", 60)
  planned = deal_file(building_file(four_a_day, named("ABCDE")), days)
  closure = `{"dates":"2027-02-01..2027-02-03","reason":"Leak"}`
  changed = deal_file(building_file(four_a_day, named("ABCDE"), closure), days)
  expect changed.entries[..31 * 4] == planned.entries[..31 * 4]
}

const tuesdays = `{"days":["tuesday"]}`

test "a household has its regular time every week, and it counts as its turn" {
  households = named("AB") + "," + with_regular("C", tuesdays)
  expect letters(building_file(mornings, households), 10) == "ACBACBACCB"
}

test "a household has its regular session even if it has one that day, and is far ahead" {
  households = named("A") + "," + with_regular("B", `{"hours":"09:59-10:01"}`)
  opening: List<Tally> = [
    Tally { popular: Count { had: 1 } },
    Tally { ordinary: Count { had: 50 } },
  ]
  expect letters(building_file(four_a_day, households), 1, opening) == "BBBA"
}

test "a household's own wishes come before its regular time" {
  wish = each(`"weeks":"even"`, `"never":[{"dates":"2027-01-04..2027-01-10"}]`)
  households = named("A") + `,{"name":"B","regular":[{"hours":"07:00-10:00"}],` + wish + "}"
  expect letters(building_file(mornings, households), 10) == "AAAAAAABBB"
}

test "households with the same regular time take turns at it" {
  households = [named("A"), with_regular("B", mornings), with_regular("C", mornings)].join(",")
  expect letters(building_file(mornings, households), 4) == "BCBC"
}

test "a closed regular session is lost by its household, and the next one makes it up" {
  households = named("A") + "," + with_regular("B", mornings)
  closure = `{"dates":"2027-01-05..2027-01-06","reason":"Leak"}`
  expect letters(building_file(mornings, households, closure), 6) == "BbbB+B+B"
}

test "a regular evening never passes a household that has had fewer" {
  households = named("AB") + "," + with_regular("C", `{"hours":"17:00-21:00"}`)
  expect letters(building_file(evenings, households), 6) == "CABCAB"
}

test "a regular evening passes a household that has had as many and is owed one" {
  opening: List<Tally> = [Tally { popular: Count { lost: 1 } }, Tally {}]
  households = named("A") + "," + with_regular("B", `{"days":["monday"]}`)
  expect letters(building_file(evenings, households), 2, opening) == "BA+"
}

test "a closed regular evening is only lost by a household whose turn it could be" {
  households = named("AB") + "," + with_regular("C", `{"hours":"17:00-21:00"}`)
  closure = `{"dates":"2027-01-05..2027-01-07","reason":"Leak"}`
  expect letters(building_file(evenings, households, closure), 4) == "Cabc"
}

test "a regular time that's empty, or matches no session or all of everybody's, changes nothing" {
  households = each(
    named("AB") + "," + with_regular("C", ""),
    named("AB") + "," + with_regular("C", `{"hours":"05:00-07:00"},{"dates":"2026-01-05"}`),
    ["A", "B", "C"].map(name => with_regular(name, `{"hours":"00:00-24:00"}`)).join(","),
  )
  days = days_from("2027-01-04", 21)
  expect deal_file(building_file(four_a_day, households, tuesday_leak), days)
    == deal_file(building_file(four_a_day, named("ABC"), tuesday_leak), days)
}

type ClosedDays = Int where 1 <= it <= 14

// The room may have been closed before, as long as that has been made up.
test "whole days that are closed are lost by those who had them on the door" (
  seed: u64,
  length: ClosedDays,
  has_regular: Bool,
) {
  var rng = random.new(seed)
  households =
    List.filled_by(1 + rng.below(7), number => random_household(edit rng, number, has_regular))
  earlier = `{"dates":"2027-01-04..2027-01-05","reason":"Leak"}`
  house = building.read(building_file(four_a_day, households.join(","), earlier))
  days = days_from("2027-01-01", 28 + length)
  opening = deal(
    timetable.sessions_of(house, days[..28]),
    house.households,
    List.filled(households.size, Tally {}),
  ).closing
  expect opening.all(tally => tally.popular.owed() == 0 and tally.ordinary.owed() == 0)

  planned = timetable.sessions_of(house, days[28..])
  closed = planned.map(session => Session { ..session, closed_for: "Pipe work" })
  door = deal(planned, house.households, opening).entries
  for at, entry in deal(closed, house.households, opening).entries {
    expect entry.outcome
      == if door[at].outcome.holder() is some(who) { Outcome.lost(who) } else { Outcome.unclaimed }
  }
}

// Deals eight evenings for A, B and C with the closures `before`, and keeps `kept` of them.
fn letters_after_change(before: Str, after: Str, kept: Size) -> Text {
  days = days_from("2027-01-04", 8)
  door = deal_file(building_file(evenings, named("ABC"), before), days).entries
  house = building.read(building_file(evenings, named("ABC"), after))
  outcomes = door[..kept].map(entry => entry.outcome)
  letters_of(
    redeal(timetable.sessions_of(house, days), outcomes, house.households, List.filled(3, Tally {}))
  )
}

test "a kept session that's now closed is lost, and isn't made up until after the kept ones" {
  expect letters_after_change("", "", 6) == "ABCABCAB"
  expect letters_after_change("", tuesday_leak, 6) == "AbCABCB+A"
}

test "a kept session that's open again goes to its loser, whose make-up becomes a plain one" {
  expect letters_after_change(tuesday_leak, tuesday_leak, 5) == "AbB+CABCA"
  expect letters_after_change(tuesday_leak, "", 5) == "ABBCACBA"
}

test "a kept make-up that's now closed leaves both sessions owed" {
  longer = `{"dates":"2027-01-05..2027-01-06","reason":"Leak"}`
  expect letters_after_change(tuesday_leak, longer, 5) == "AbbCAB+B+C"
}

test "a free session stays free, and a household that has left only keeps what it had" {
  house = building.read(building_file(evenings, named("A"), tuesday_leak))
  sessions = timetable.sessions_of(house, days_from("2027-01-04", 5))
  outcomes: List<Outcome> = [:given(1), :given(1), :unclaimed]
  rota = redeal(sessions, outcomes, house.households, [Tally {}, Tally {}])
  expect letters_of(rota) == "Bb.AA"
  expect rota.closing.map(tally => tally.popular) == [Count { had: 2 }, Count { had: 1, lost: 1 }]
}

// The rest of this file is a plain model of the order in NOTES.md. It keeps no tallies, and counts
// from the earlier entries each time.
data Past { had: List<Session>, lost: List<Session>, popular: Counted, ordinary: Counted }
data Counted { had: Int, owed: Int }

fn counted(start: Count, entries: [Entry], who: Size) -> Counted {
  var had: Int = start.had, owed: Int = start.lost - start.made_up
  for entry in entries {
    if entry.outcome == :given(who) or entry.outcome == :made_up(who) { had += 1 }
    if entry.outcome == :made_up(who) { owed -= 1 }
    if entry.outcome == :lost(who) { owed += 1 }
  }

  Counted { had, owed }
}

// The sessions that the household has lost since it was last owed nothing.
fn lost_lately(who: Size, opening: Tally, earlier: [Entry]) -> List<Session> {
  var lost = List<Session>(), owed = opening.popular.owed() + opening.ordinary.owed()
  for entry in earlier {
    if entry.outcome == :lost(who) {
      owed += 1
      lost.push(entry.session)
    }

    if entry.outcome == :made_up(who) { owed -= 1 }
    if owed == 0 { lost.clear() }
  }

  lost
}

fn past_of(who: Size, opening: Tally, earlier: [Entry]) -> Past {
  Past {
    had: earlier
      .filter(entry => entry.outcome == :given(who) or entry.outcome == :made_up(who))
      .map(entry => entry.session),
    lost: lost_lately(who, opening, earlier),
    popular: counted(opening.popular, earlier.filter(entry => entry.session.is_popular), who),
    ordinary: counted(opening.ordinary, earlier.filter(entry => not entry.session.is_popular), who),
  }
}

// The sessions that count as the household's own, when this one is dealt.
fn Past.turns(self, session: Session) -> List<Session> {
  if session.closed_for is none { @had } else { @had + @lost }
}

fn Past.days_waited(self, session: Session) -> Int {
  turns = @turns(session)
  latest = turns.map(own => own.day.date.day_number()).max() else return Int.max_value()
  repeats =
    turns.count(own => own.day.weekday == session.day.weekday and own.hours == session.hours)
  session.day.date.day_number() - latest - repeats
}

fn keep_lowest(edit line: List<Size>, key: fn(Size) -> Int) {
  lowest = line.map(who => key(who)).min()
  line.retain(who => key(who) == lowest)
}

fn keep_neediest(edit line: List<Size>, counts: [Counted], is_closed: Bool) {
  if is_closed {
    keep_lowest(edit line, who => counts[who].had + counts[who].owed)
  } else {
    keep_lowest(edit line, who => counts[who].had)
    keep_lowest(edit line, who => -counts[who].owed)
  }
}

fn model_outcome(session: Session, households: [Household], pasts: [Past]) -> Outcome {
  var line = List<Size>()
  for who, household in households {
    if household.accepts(session.day, session.hours) { line.push(who) }
  }

  is_closed = session.closed_for is not none
  totals = pasts.map(past => Counted {
    had: past.popular.had + past.ordinary.had,
    owed: past.popular.owed + past.ordinary.owed,
  })

  // This is rule 3 in NOTES.md, which comes before regular times.
  if session.is_popular {
    keep_lowest(edit line, who => {
      pasts[who].popular.had + if is_closed { pasts[who].popular.owed } else { 0 }
    })
  }

  regulars = line.filter(
    who => households[who].regular.any(when => when.touches(session.day, session.hours))
  )
  if not regulars.is_empty() { line = regulars }

  if session.is_popular {
    keep_neediest(edit line, pasts.map(past => past.popular), is_closed)
  }

  keep_lowest(edit line, who => if pasts[who].turns(session).any(own => own.day == session.day) {
    1
  } else {
    0
  })

  keep_neediest(edit line, totals, is_closed)
  keep_lowest(edit line, who => -pasts[who].days_waited(session))

  who = line.first() else return :unclaimed
  owed = if session.is_popular { pasts[who].popular.owed } else { pasts[who].ordinary.owed }
  if is_closed { :lost(who) } else if owed > 0 { :made_up(who) } else { :given(who) }
}

// Counts that are this small often tie, so the later rules get their turn.
fn random_count(edit rng: random.Rng) -> Count {
  made_up = rng.below(2)
  Count { had: made_up + rng.below(3), lost: made_up + rng.below(4), made_up }
}

fn random_household(edit rng: random.Rng, number: Int, has_regular: Bool) -> Text {
  wishes = ["", "", `{"weeks":"odd"}`, `{"days":["saturday","sunday"]}`, `{"hours":"18:00-24:00"}`]
  regulars = [
    "",
    tuesdays,
    `{"days":["tuesday","saturday"],"hours":"11:00-13:00"}`,
    `{"weeks":"even","hours":"20:00-21:00"}`,
  ]
  never_at = wishes[rng.below(wishes.size)]
  regular_at = if has_regular { regulars[rng.below(regulars.size)] } else { "" }
  `{"name":"` + "{number}" + `","never":[` + never_at + `],"regular":[` + regular_at + "]}"
}

test "every session goes where the plain model says" (seed: u64, has_regular: Bool) {
  var rng = random.new(seed)
  size = 1 + rng.below(7)
  households = List.filled_by(size, number => random_household(edit rng, number, has_regular))
  opening = List.filled_by(size, _ => Tally {
    popular: random_count(edit rng),
    ordinary: random_count(edit rng),
  })

  slots =
    `{"hours":"07:00-12:00"},{"hours":"12:00-17:00","days":["saturday"],"popular":true},` + evenings
  house = building.read(building_file(slots, households.join(",")))
  var sessions = timetable.sessions_of(house, days_from("2026-12-21", 28))
  for edit session in sessions {
    if rng.below(4) == 0 { session.closed_for = "Leak" }
  }

  entries = deal(sessions, house.households, opening).entries
  for at, session in sessions {
    pasts = List.filled_by(size, who => past_of(who, opening[who], entries[..at]))
    expect entries[at].outcome == model_outcome(session, house.households, pasts)
  }
}

test "keeping any part of a fresh deal changes no session and no tally" (
  seed: u64,
  has_regular: Bool,
) {
  var rng = random.new(seed)
  size = 1 + rng.below(7)
  households = List.filled_by(size, number => random_household(edit rng, number, has_regular))
  opening = List.filled_by(size, _ => Tally {
    popular: random_count(edit rng),
    ordinary: random_count(edit rng),
  })

  house = building.read(building_file(four_a_day, households.join(",")))
  var sessions = timetable.sessions_of(house, days_from("2027-01-01", 14))
  for edit session in sessions {
    if rng.below(4) == 0 { session.closed_for = "Leak" }
  }

  fresh = deal(sessions, house.households, opening)
  outcomes = fresh.entries.map(entry => entry.outcome)
  for kept in 0..=outcomes.size {
    expect redeal(sessions, outcomes[..kept], house.households, opening) == fresh
  }
}
