import server/scenarios { read_file, run_command, write_file }
import ./building { Household }
import ./command { after_a_year_away, expect_amendment_refused, expect_warnings }
import ./ledger { openings, updated }
import ./main { with_tool }
import ./samples { building_file, evenings, named, with_evenings }

test "of several spellings the exact one counts, or else the last, and only this year's is kept" {
  carried = Carried { tallies: Map.of_pairs([("Ek", with_evenings(5)), ("ek", with_evenings(7))]) }
  expect openings(carried, [Household { name: "Ek" }]).tallies == [with_evenings(5)]
  expect openings(carried, [Household { name: "EK" }]).tallies == [with_evenings(7)]
  expect openings(carried, [Household { name: "New", starts_like: "EK" }]).tallies
    == [with_evenings(7)]
  expect updated(carried.tallies, ["EK"], [with_evenings(9)]).keys() == ["EK"]
}

test "of several spellings, one that was listed comes before one that was absent" {
  tallies: Map<Text, Tally> =
    Map.of_pairs([("Ek", with_evenings(5)), ("ek", with_evenings(7)), ("Berg", with_evenings(9))])
  (absentee, had) = each(("Ek", 7), ("ek", 5))
  carried = Carried { tallies, absent: [absentee] }
  household = Household { name: each("Ek", "ek", "EK"), starts_like: "Berg" }
  expect openings(carried, [household]).tallies == [with_evenings(had)]
  expect openings(carried, [household]).warnings == []

  expect find(Carried { tallies, absent: ["Ek", "ek"] }, household.name)?.is_absent == true
  expect find(Carried { tallies, absent: ["BERG"] }, "Berg")?.is_absent == true
}

// Makes the file what an earlier version saved, with A and B as two spellings of one name.
fn respell_as_yilmaz(file: Str) {
  saved = read_file(file) else panic("it was saved")
  write_file(
    file,
    saved.replace(`"building":"Linden",`, "").replace(`"A"`, `"YILMAZ"`).replace(`"B"`, `"Yılmaz"`),
  )
}

fn write_yilmaz(spelling: Str) {
  households = `{"name":"` + spelling + `","starts_like":"C"},` + named("C")
  write_file("in", building_file(evenings, households))
}

test "of two saved spellings, the one that was listed keeps its tally, carried or amended"
    with scenarios {
  after_a_year_away(() => {
    respell_as_yilmaz("b")
    spelling = each("Yılmaz", "YILMAZ", "Yilmaz")
    write_yilmaz(spelling)
    if each(false, true) {
      for _ in 0..2 {
        expect_warnings(run_command("in 2028 --amend b --keep-until 2028-06-30 --save b"), "")
      }
    }

    next = run_command("in 2029 --carry b --save c")
    expect_warnings(next, "")
    expect next.stdout.contains("{spelling}        305 ")
    expect_warnings(run_command("in 2029 --amend c --keep-until 2029-06-30"), "")
  })
}

test "a chart with two spellings can be carried, but not amended" with scenarios {
  with_tool(() => {
    _ = run_command("in 2027 --save a")
    respell_as_yilmaz("a")
    write_yilmaz("Yılmaz")
    expect_warnings(run_command("in 2028 --carry a"), "")
    expect_amendment_refused(
      `a: this chart has two spellings of "Yılmaz", so it can be carried but not amended`
    )
  })
}
