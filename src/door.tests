import ./samples { building_file, days_from, evenings, named, tuesday_leak }

// A week in which B loses Tuesday and makes it up on Wednesday. Gone left the year before.
fn saved_week() -> Ledger {
  house = building.read(building_file(evenings, named("AB"), tuesday_leak))
  members = house.households.map(household => Member { name: household.name, opening: Tally {} })
  sessions = timetable.sessions_of(house, days_from("2027-01-04", 7))
  plan = Plan {
    carried: Carried { tallies: Map.of_pairs([("Gone", Tally {})]) },
    members,
    rota: rota.deal(sessions, house.households, openings(members)),
  }

  plan.to_ledger(2027, house.name, house.households)
}

fn read(source: [u8], year: Year) -> Door { chart_of(ledger.read(source, year)) }

test "a chart is read back, but only for its own year" {
  saved = saved_week()
  expect read(saved.to_text(), 2027) == saved.door
  expect read(saved.to_text(), 2028) fails ledger.Mistake.wrong_year(2027, 2028)
}

test "a file that was saved without its chart is refused" {
  expect read(`{"year":2027,"tallies":{}}`, 2027) fails Mistake.no_chart
}

type Damage =
  | other_holder
  | unknown_holder
  | make_up_not_owed
  | missing_turn
  | missing_member
  | same_name
  | other_opening
  | huge_opening
  | huge_carried
  | other_carried
  | other_closing
  | not_carried

test "a chart that's damaged is refused" {
  var saved = saved_week()
  edit door = saved.door else panic("it has a chart")
  huge = Tally { popular: rota.Count { had: 1 << 56 } }
  match each(Damage.all) {
    :other_holder => door.turns[0].outcome = :given(1)
    :unknown_holder => door.turns[0].outcome = :given(2)
    :make_up_not_owed => door.turns[1].outcome = :made_up(1)
    :missing_turn => _ = door.turns.pop()
    :missing_member => _ = door.members.pop()
    :same_name => door.members[1].name = "a"
    :other_opening => door.members[0].opening.popular.had = 1
    :huge_opening => door.members[0].opening = huge
    :huge_carried => door.carried = Carried {
      tallies: Map.of_pairs([("Gone", Tally {}), ("A", huge)]),
    }
    :other_carried => door.carried = Carried {}
    :other_closing => saved.tallies["A"] = Tally {}
    :not_carried => saved.is_carried = false
  }

  expect read(saved.to_text(), 2027) fails Mistake.damaged
}
