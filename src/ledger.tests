import ./rota { Count }

fn with_evenings(had: Size) -> Tally { Tally { popular: Count { had } } }

test "tallies follow the name, and outlast a year away" {
  households = [Household { name: "Ek" }, Household { name: "New" }]
  carried: Map<Text, Tally> = Map.of_pairs([("Gone", with_evenings(5)), ("Ek", with_evenings(7))])
  expect opening(carried, households) == [with_evenings(7), with_evenings(0)]

  after = updated(carried, households, [with_evenings(9), with_evenings(3)])
  expect after.map((name, tally) => "{name} {tally.popular.had}").join(", ")
    == "Gone 5, Ek 9, New 3"
}

test "only the year that's asked for is read" {
  text = Ledger { year: 2027, tallies: Map() }.to_text()
  expect read(text, 2027) succeeds
  expect read(text, each(2026, 2028)) fails Mistake.wrong_year(2027, _)
}

fn read_tally(tally: Str) -> Ledger { read(`{"year":2027,"tallies":{"Ek":` + tally + "}}", 2027) }

test "a damaged tally is refused" {
  tally = each(`{"popular":{"had":-1}}`, `{"popular":{"made_up":1}}`, `{"poplar":{"had":1}}`, `{`)
  expect read_tally(tally) fails json.Error { .. }
}

test "a count that would overflow is refused" {
  tally = each(
    `{"popular":{"had":72057594037927936}}`,
    `{"ordinary":{"lost":72057594037927936}}`,
    `{"by_time":{"monday 17:00-21:00":72057594037927936}}`,
  )
  expect read_tally(tally) fails Mistake.impossible_count(_)
}
