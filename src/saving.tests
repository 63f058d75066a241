// What --save writes, what it may replace, and what a second run or a crash leaves.
import server/scenarios {
  check_all_or_nothing, check_concurrent, read_file, run_command, write_file,
}
import ./command {
  amend_until, expect_warnings, other_building_warning, refusal, with_sample, write_sample,
}
import ./main { with_tool }
import ./samples { building_file, evenings, named }

// A caretaker keeps this file for a year, so a later version has to go on from it as it stands.
test "a saved file keeps its format, down to the names of the weekly times" with scenarios {
  with_tool(() => {
    mondays = `{"hours":"17:00-21:00","days":["monday"],"popular":true}`
    write_file("in", building_file(mondays, named("A"), `{"dates":"2028-12-25","reason":"Leak"}`))
    write_file(
      "a",
      `{"year":2027,"tallies":{"A":{"popular":{"had":10,"lost":3,"made_up":1},`
        + `"ordinary":{"had":5,"lost":1,"made_up":0},"latest":"2027-12-27",`
        + `"by_time":{"monday 17:00-21:00":10}}}}`,
    )
    expect run_command("in 2028 --carry a --save b").exit_code == 0
    saved = read_file("b") else panic("it was saved")
    (tallies, chart) = saved.cut_text(`,"door":`)
    expect tallies
      == `{"year":2028,"building":"Linden","is_carried":true,`
        + `"tallies":{"A":{"popular":{"had":61,"lost":4,"made_up":3},`
        + `"ordinary":{"had":5,"lost":1,"made_up":0},"latest":"2028-12-18",`
        + `"by_time":{"monday 17:00-21:00":61},`
        + `"missed":{"latest":"2028-12-25","by_time":{"monday 17:00-21:00":1}}}},"absent":[]`

    opening = `{"popular":{"had":10,"lost":3,"made_up":1},`
      + `"ordinary":{"had":5,"lost":1,"made_up":0},"latest":"2027-12-27",`
      + `"by_time":{"monday 17:00-21:00":10}}`
    turns = List.filled_by(52, week => {
      outcome = if week < 2 { "made_up" } else if week < 51 { "given" } else { "lost" }
      date = samples.day_at("2028-01-03").date.plus_days(7 * week) else panic("that's in 2028")
      `{"date":"`
        + "{date}"
        + `","start":1020,"end":1260,"is_popular":true,"outcome":{"`
        + outcome
        + `":0}}`
    })

    expect chart
      == `{"carried":{"tallies":{"A":`
        + opening
        + `},"absent":[]},`
        + `"members":[{"name":"A","opening":`
        + opening
        + `,"is_added":false}],`
        + `"turns":[`
        + turns.join(",")
        + `],"is_amended":false}}`
  })
}

test "saving replaces an empty file" with scenarios {
  with_tool(() => {
    write_file("a", "")
    expect run_command("in 2027 --save a").exit_code == 0
    expect run_command("in 2028 --carry a").stdout.contains("C             121        122    243 ")
  })
}

test "saving only replaces the same year's tallies" with scenarios {
  with_tool(() => {
    first = run_command("in 2027 --save a")
    before = (read_file("in"), read_file("a"))
    expect run_command("in 2028 --carry a --save a")
      == refusal("won't replace a, which isn't the tallies of 2028")
    expect run_command("in 2028 --save in")
      == refusal("won't replace in, which isn't the tallies of 2028")
    expect run_command("in 2027 --save a") == first
    expect (read_file("in"), read_file("a")) == before
  })
}

test "a run that forgets --carry doesn't replace tallies that were carried" with scenarios {
  with_tool(() => {
    _ = run_command("in 2027 --save a")
    write_file("in", building_file(evenings, named("BC")))
    carried = run_command("in 2028 --carry a --save b")
    expect carried.stdout.contains("B             122        183    305 ")

    before = read_file("b")
    expect run_command("in 2028 --save b") == refusal(
      "won't replace b, which was dealt with --carry: "
        + "give --carry, or remove the file to start afresh"
    )
    expect read_file("b") == before
  })
}

// The last was saved by a version that didn't record how it was dealt.
type Existing = dealt_afresh | carried | carried_from_nobody | carried_over_afresh | unrecorded

test "a year's tallies are replaced unless they were carried and the new ones aren't"
    with scenarios {
  with_tool(() => {
    write_file("a", `{"year":2027,"tallies":{"A":{"popular":{"had":9}}}}`)
    write_file("nobody", `{"year":2027,"tallies":{}}`)
    existing = each(Existing.all)
    match existing {
      :dealt_afresh => _ = run_command("in 2028 --save b")
      :carried => _ = run_command("in 2028 --carry a --save b")
      :carried_from_nobody => _ = run_command("in 2028 --carry nobody --save b")
      :carried_over_afresh => {
        _ = run_command("in 2028 --save b")
        _ = run_command("in 2028 --carry a --save b")
      }
      :unrecorded => write_file("b", `{"year":2028,"tallies":{"A":{"popular":{"had":305}}}}`)
    }

    // This is a correction, so that what it saves differs from what's there.
    write_file("in", building_file(evenings, named("AB")))
    command = each("in 2028", "in 2028 --carry a")
    before = read_file("b")
    result = run_command("{command} --save b")
    if command.contains("--carry") or existing is :dealt_afresh | :unrecorded {
      expect result == run_command("{command} --save new") and result.exit_code == 0
      expect read_file("b") == read_file("new") and read_file("b") != before
    } else {
      expect result.exit_code == 1 and result.stdout == "" and read_file("b") == before
    }
  })
}

test "only an amendment replaces an amended file" with scenarios {
  with_tool(() => {
    _ = run_command("in 2026 --save last")
    _ = run_command("in 2027 {each("", "--carry last ")}--save a")
    expect run_command(amend_until("03-31")).exit_code == 0
    before = read_file("a")
    expect run_command("in 2027 {each("", "--carry last ")}--save a") == refusal(
      "won't replace a, which has been amended: give --amend, or remove the file to start afresh"
    )
    expect read_file("a") == before
    expect run_command("in 2028 --carry a").exit_code == 0
  })
}

test "an amendment counts as carried if its file did" with scenarios {
  with_tool(() => {
    _ = run_command("in 2026 --save last")
    _ = run_command("in 2027 --save a")
    _ = run_command("in 2027 --carry last --save b")
    expect run_command("in 2027 --amend b --keep-until 2027-03-31 --save b").exit_code == 0
    before = read_file("b")
    expect run_command(amend_until("03-31", save_to: "b")) == refusal(
      "won't replace b, which was dealt with --carry: amend that file, or remove the file to start afresh"
    )
    expect read_file("b") == before
    expect run_command("in 2027 --amend b --keep-until 2027-01-31 --save a").exit_code == 0
  })
}

const as_eken: (Text, Text) = ("Brf Linden", "Brf Eken")

test "another building's year doesn't replace my tallies" with scenarios {
  with_sample(() => {
    before = read_file("a")
    write_sample([as_eken])
    result = run_command("in 2027 --save a")
    expect result.exit_code == 1 and read_file("a") == before
    expect result == refusal(
      `won't replace a, which was saved for "Brf Linden": save "Brf Eken" to another file`
    )
  })
}

test "a renamed building is warned, and can go on in a new file" with scenarios {
  with_sample(() => {
    write_sample([as_eken])
    warning = other_building_warning("Brf Linden", "Brf Eken")
    expect_warnings(run_command("in 2028 --carry a --save b"), warning)
    expect_warnings(run_command("in 2029 --carry b"), "")
    expect_warnings(run_command(amend_until("03-31", save_to: "c")), warning)
    expect_warnings(run_command("in 2028 --carry c"), "")
  })
}

test "that warning names the file as it was typed" with scenarios {
  with_sample(() => {
    _ = run_command("in 2027 --save ö.json")
    write_sample([as_eken])
    expect run_command("in 2028 --carry ö.json").stderr
      .starts_with("laundry-rota: ö.json was saved")
  })
}

test "any run replaces a file under the same name or none, and no other" with scenarios {
  with_tool(() => {
    _ = run_command("in 2026 --save last")
    _ = run_command("in 2027 --save own")
    saved = read_file("own") else panic("it was saved")
    owner = each(`"building":"Eken",`, `"building":"Lindén",`, `"building":" LINDEN",`, "")
    write_file("a", saved.replace(`"building":"Linden",`, owner))

    before = read_file("a")
    result = run_command(
      each(
        "in 2027 --save a",
        "in 2027 --carry last --save a",
        amend_until("03-31"),
        "in 2027 --amend own --keep-until 2027-03-31 --save a",
      )
    )
    if owner == "" or owner.contains("LINDEN") {
      expect_warnings(result, "")
      expect read_file("a") is some(after) and after.contains(`"building":"Linden",`)
    } else {
      expect result.exit_code == 1 and result.stdout == "" and read_file("a") == before
      expect result.stderr.ends_with(": save Linden to another file\n")
    }
  })
}

test "two commands at once act as if one ran after the other" with scenarios {
  with_tool(
    () => check_concurrent("in 2027 --save a", each("in 2028 --save a", "in 2028 --carry a"))
  )
}

test "a run that forgets --carry can't slip past one that's saving" with scenarios {
  with_tool(() => {
    _ = run_command("in 2027 --save a")
    check_concurrent("in 2028 --save b", "in 2028 --carry a --save b")
  })
}

test "of two buildings that save to one new file at once, the second is refused" with scenarios {
  with_tool(() => {
    write_file("other", building_file(evenings, named("ABC")).replace("Linden", "Eken"))
    check_concurrent("in 2027 --save a", "other 2027 --save a")
  })
}

test "an amendment doesn't undo what another run saves meanwhile" with scenarios {
  with_tool(() => {
    _ = run_command("in 2027 --save a")
    write_file("other", building_file(evenings, named("ABD")))
    check_concurrent(
      amend_until("03-31"),
      each("other 2027 --amend a --keep-until 2027-01-31 --save a", "other 2027 --save a"),
      busy: ["changed meanwhile"],
    )
  })
}

test "whatever fails, the saved tallies are the old ones or the new ones" with scenarios {
  with_tool(() => {
    write_file("a", `{"year":2027,"tallies":{}}`)
    check_all_or_nothing("in 2027 --save a")
  })
}

test "whatever fails, an amended file is the old one or the new one" with scenarios {
  with_tool(() => {
    _ = run_command("in 2027 --save a")
    check_all_or_nothing(amend_until("03-31"))
  })
}
