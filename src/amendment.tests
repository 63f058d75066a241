import ./building { Building }
import ./rota { Count }
import ./samples {
  building_file, day_at, days_from, evenings, mornings, named, tuesday_leak, with_evenings,
  with_regular,
}

fn house_of(households: Str, closures: Str = "", slots: Str = evenings) -> Building {
  building.read(building_file(slots, households, closures))
}

// Nine days, from Monday 4 January.
fn sessions_in(house: Building) -> List<Session> {
  timetable.sessions_of(house, days_from("2027-01-04", 9))
}

// The building is kept, since a plan is saved along with it.
data Dealt { house: Building, plan: Plan, warnings: List<Warning> = [] }

fn fresh(house: Building, carried: Carried? = none) -> Dealt {
  opening = ledger.openings(carried else Carried {}, house.households).tallies
  members = List.filled_by(opening.size, who => Member {
    name: house.households[who].name,
    opening: opening[who],
  })

  Dealt {
    house,
    plan: Plan { carried, members, rota: rota.deal(sessions_in(house), house.households, opening) },
  }
}

fn Dealt.saved(self) -> ledger.Ledger { @plan.to_ledger(2027, @house.name, @house.households) }

fn Dealt.amended(self, until_day: Int, house: Building) -> Dealt {
  until = day_at("2027-01-{until_day.zero_pad(2)}").date
  saved = ledger.read(@saved().to_text(), 2027)
  Amended { plan, warnings } =
    amend(door.chart_of(saved), saved.unlisted(), until, sessions_in(house), house.households)
  Dealt { house, plan, warnings }
}

fn Dealt.chart(self) -> Text {
  names = @plan.names()
  @plan.rota.entries
    .map(entry => match entry.outcome {
      :given(who) => "{names[who]}"
      :made_up(who) => "{names[who]}+"
      :lost(who) => "({names[who]})"
      :unclaimed => "."
    })
    .join(" ")
}

// Each household's evenings before the year, and at its end.
fn Dealt.counts(self) -> Text {
  List
    .filled_by(@plan.members.size, who => {
      member = @plan.members[who]
      "{member.name} {member.opening.popular.had}-{@plan.rota.closing[who].popular.had}"
    })
    .join(", ")
}

fn like(name: Str, other: Str) -> Text { `{"name":"` + name + `","starts_like":"` + other + `"}` }

test "kept sessions follow the name, however it's typed and wherever it's listed" {
  first = fresh(house_of(named("ABC")))
  expect first.chart() == "A B C A B C A B C"
  expect first.amended(8, house_of(named("CbA"), tuesday_leak)).chart() == "A (b) C A b b+ C A b"
}

test "a regular time that's added or taken out only counts after the date" {
  plain = house_of(named("ABC"), slots: mornings)
  regular = house_of(named("AB") + "," + with_regular("C", mornings), slots: mornings)
  expect fresh(plain).amended(7, regular).chart() == "A B C A C C C C C"
  expect fresh(regular).amended(7, plain).chart() == "C C C C A B A B A"
}

test "a kept session that's closed is lost by its holder, even at another's regular time" {
  households = named("AB") + "," + with_regular("C", mornings)
  first = fresh(house_of(named("ABC"), slots: mornings))
  expect first.amended(5, house_of(households, tuesday_leak, mornings))
    .chart()
    .starts_with("A (B) C C ")
}

test "the sessions may be grouped another way, but not changed" {
  first = fresh(house_of(named("AB")))
  weekdays = `{"hours":"17:00-21:00","popular":true,"days":["monday","tuesday","wednesday","thursday","friday"]}`
  weekend = `{"hours":"17:00-21:00","popular":true,"days":["sunday","saturday"]}`
  expect first.amended(5, house_of(named("AB"), slots: "{weekend},{weekdays}")).chart()
    == first.chart()

  slots = each(
    "{weekdays}",
    weekdays + "," + weekend.replace("true", "false"),
    weekdays + "," + weekend.replace("17:00", "17:01"),
    weekdays + "," + weekend.replace("21:00", "22:00"),
    evenings + `,{"hours":"07:00-10:00","days":["sunday"]}`,
  )
  expect first.amended(5, house_of(named("AB"), slots: slots)) fails Mistake.other_sessions
}

test "a wish may only rule out a kept session that's closed" {
  first = fresh(house_of(named("ABC")))
  households = `{"name":"B","never":[{"days":["tuesday"]}]},` + named("AC")
  expect first.amended(5, house_of(households)) fails Mistake.ruled_out("B", _, _)
  expect first.amended(4, house_of(households)).chart().starts_with("A C B ")

  closed = first.amended(5, house_of(households, tuesday_leak))
  expect closed.chart().starts_with("A (B) B+ ")
  expect closed.amended(5, house_of(households)) fails Mistake.ruled_out("B", _, _)
}

test "households that leave keep their sessions and their order, and are old next year" {
  second = fresh(house_of(named("ABCD"))).amended(7, house_of(named("ACD")))
  third = second.amended(9, house_of(named("D"), tuesday_leak))
  expect third.chart() == "A (B) C D A C D D D"
  expect third.counts() == "D 0-4, A 0-2, C 0-2, B 0-0"
  expect third.saved().absent == ["A", "C", "B"]
  expect third.saved().tallies.get("B")?.popular == Count { lost: 1 }

  back = third.amended(9, house_of(named("D") + "," + like("B", "D"), tuesday_leak))
  expect back.counts() == "D 0-2, B 0-2, A 0-2, C 0-2"
  expect back.saved().absent == ["A", "C"] and back.warnings == []
}

test "a newcomer starts like a leaver as it stands at the end of the date, with what it's owed" {
  first = fresh(house_of(named("AB")))
  moved = first.amended(7, house_of(named("A") + "," + like("N", "b"), tuesday_leak))
  expect moved.chart() == "A (B) A B N+ A N A N"
  expect moved.counts() == "A 0-4, N 1-4, B 0-1"
  expect moved.plan.members[1].opening == moved.plan.rota.closing[2]
  expect moved.warnings == []
}

test "any other newcomer opens from what the year carried" {
  carried = Carried {
    tallies: Map.of_pairs([
      ("A", with_evenings(5)),
      ("G", with_evenings(3)),
      ("H", with_evenings(4)),
    ]),
    absent: ["G"],
  }

  first = fresh(house_of(named("A")), carried)
  households = [like("A", "G"), named("g"), like("H", "A"), like("N", "H"), named("Z")]
  added = first.amended(12, house_of(households.join(",")))
  expect added.counts() == "A 5-14, g 3-3, H 14-14, N 4-4, Z 0-0"
  expect added.warnings == [:old_tally("g"), :no_tally("Z"), :stale_tally("N", false)]
  expect added.saved().is_carried

  // They're named in no session, so taking them out again leaves no trace.
  undone = added.amended(12, first.house).saved()
  expect undone.carried() == first.saved().carried()

  expect first.amended(
    5,
    house_of(named("Z") + "," + like("N", each("Z", "Q"))),
  ) fails ledger.Mistake.nobody_to_start_like("N", _)
}

test "an added household is only kept once a kept session names it" {
  first = fresh(house_of(named("AB")))
  added = first.amended(7, house_of(named("ABX")))
  expect added.chart() == "A B A B X X A B X"

  corrected = house_of(named("AB") + "," + like("N", "A"))
  expect added.amended(7, corrected).plan == first.amended(7, corrected).plan
  expect added.amended(
    7,
    house_of(named("AB") + "," + like("N", "X")),
  ) fails ledger.Mistake.nobody_to_start_like(_, _)

  // Its one kept session is lost, but that still names it.
  friday_leak = `{"dates":"2027-01-08","reason":"Leak"}`
  named_once = added.amended(8, house_of(named("AB") + "," + like("X", "A"), friday_leak))
  expect named_once.plan.members[2].opening == Tally {} and named_once.warnings == []
  expect named_once.amended(8, first.house).plan.names() == ["A", "B", "X"]
  expect named_once.amended(8, first.house).amended(7, first.house) fails Mistake.early_move("X", _)
  expect named_once.amended(7, first.house).chart() == first.chart()
  expect named_once.amended(7, first.house).saved().tallies.keys() == ["A", "B"]
}

test "a move keeps its date, even for a lost session, unless the household is listed again" {
  without_b = house_of(named("AC"), tuesday_leak)
  moved = fresh(house_of(named("ABC"))).amended(6, without_b)
  expect moved.chart().starts_with("A (B) C A C ")
  expect moved.amended(4, without_b) fails Mistake.early_move("B", _)
  expect moved.amended(5, without_b).chart() == moved.chart()
  expect moved.amended(9, without_b).amended(4, without_b) fails Mistake.early_move("B", _)
  expect moved.amended(4, house_of(named("AbC"))) succeeds
}

test "of several that were taken out, the one with the latest session by the clock is named" {
  slots = "{mornings},{evenings}"
  only_c = house_of(named("C"), slots: slots)
  moved = fresh(house_of(named("CDAB"), slots: slots)).amended(5, only_c)

  // A day's evening is dealt before its morning.
  expect moved.chart().starts_with("C D A B C C ")
  expect moved.amended(4, only_c) fails Mistake.early_move("A", _)
  expect moved.amended(4, house_of(named("CA"), slots: slots)) fails Mistake.early_move("B", _)
}
