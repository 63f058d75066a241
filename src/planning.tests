// Runs the command to carry a year into the next, and to amend one.
import server/scenarios { CommandResult, read_file, run_command, write_file }
import ./command {
  after_a_year_away, amend_until, expect_amendment_refused, expect_warnings, old_tally_warning,
  refusal, stale_warning, with_sample, write_sample,
}
import ./main { with_tool }
import ./samples { building_file, evenings, named }

test "without --carry everybody starts from zero, even with starts_like" with scenarios {
  with_tool(() => {
    plain = run_command("in 2027")
    write_file("in", building_file(evenings, named("AB") + `,{"name":"C","starts_like":"Gone"}`))
    expect plain.exit_code == 0 and run_command("in 2027") == plain
  })
}

test "the household that came up short is first in the next year" with scenarios {
  with_tool(() => {
    expect run_command("in 2027 --save a").exit_code == 0
    next = run_command("in 2028 --carry a --save b")
    expect next.stdout.contains("  52  Sat  1  C *\n")
    expect next.stdout.contains("C             121        122    243 ")
    expect run_command("in 2029 --carry b").stdout.contains("A             244        122    366 ")
  })
}

test "tallies that are missing or of the wrong year are refused" with scenarios {
  with_tool(() => {
    expect run_command("in 2028 --carry a") == refusal(`"a": no such file or folder`)
    _ = run_command("in 2027 --save a")
    expect run_command("in 2027 --carry a")
      == refusal("a: these are the tallies of 2027, and not of 2026")
    expect run_command("in 2029 --carry a")
      == refusal("a: these are the tallies of 2027, and not of 2028")
  })
}

test "a newcomer starts from zero with a warning, unless it starts like a neighbor" with scenarios {
  with_tool(() => {
    _ = run_command("in 2027 --save a")
    write_file("in", building_file(evenings, named("ABD")))
    from_zero = run_command("in 2028 --carry a")
    expect from_zero.exit_code == 0 and from_zero.stderr.starts_with("laundry-rota: D has no tally")
    expect from_zero.stdout.contains("D               0        203    203 ")

    write_file("in", building_file(evenings, named("AB") + `,{"name":"D","starts_like":"C"}`))
    level = run_command("in 2028 --carry a")
    expect level.stderr == "" and level.stdout.contains("D             121        122    243 ")

    write_file("in", building_file(evenings, `{"name":"D","starts_like":"E"}`))
    expect run_command("in 2028 --carry a")
      == refusal("a: there's no tally of E for D to start like")
  })
}

test "a household that comes back opens with its old tally, and a warning" with scenarios {
  after_a_year_away(() => {
    write_file("in", building_file(evenings, named("ABC")))
    back = run_command("in 2029 --carry b")
    expect back.exit_code == 0 and back.stderr == old_tally_warning("A")
    expect back.stdout.contains("A             122        243    365 ")
  })
}

test "a newcomer that starts like one that left long ago gets a warning" with scenarios {
  after_a_year_away(() => {
    write_file("in", building_file(evenings, named("BC") + `,{"name":"D","starts_like":"A"}`))
    new = run_command("in 2029 --carry b")
    expect new.exit_code == 0 and new.stderr == old_tally_warning("D")
    expect new.stdout.contains("D             122        243    365 ")
  })
}

test "a household that comes back can start like a neighbor, and then goes on" with scenarios {
  after_a_year_away(() => {
    write_file("in", building_file(evenings, `{"name":"A","starts_like":"B"},` + named("BC")))
    level = run_command("in 2029 --carry b --save c")
    expect level.stderr == "" and level.stdout.contains("A             305        122    427 ")
    expect level.stdout.contains("B             305        121    426 ")

    next = run_command("in 2030 --carry c")
    expect next.stderr == "" and next.stdout.contains("A             427        121    548 ")
  })
}

test "after a day's absence, starts_like replaces a tally with what it was owed" with scenarios {
  with_tool(() => {
    leak = `{"dates":"2027-12-30","reason":"Leak"}`
    write_file("in", building_file(evenings, named("ABC"), leak))
    _ = run_command("in 2027 --save a")
    write_file("in", building_file(evenings, named("BC"), leak))
    left = run_command("in 2027 --amend a --keep-until 2027-12-30 --save a")
    expect left.stdout.contains("A               0        121    121     1        0           1\n")

    write_file("in", building_file(evenings, `{"name":"A","starts_like":"B"},` + named("BC")))
    back = run_command("in 2028 --carry a")
    expect back.stderr == "" and not back.stdout.contains("A * +")
    expect back.stdout.count("A             122 ") == 1
  })
}

test "a file that doesn't say who was away has no old tallies, but the next one does"
    with scenarios {
  with_tool(() => {
    write_file("a", `{"year":2027,"tallies":{"A":{"popular":{"had":1}},"B":{"popular":{"had":9}}}}`)
    write_file("in", building_file(evenings, named("B")))
    _ = run_command("in 2028 --carry a --save b")

    write_file("in", building_file(evenings, `{"name":"A","starts_like":"B"}`))
    unknown = run_command("in 2028 --carry a")
    expect unknown.stderr == "" and unknown.stdout.contains("A               1        366    367 ")
    expect run_command("in 2029 --carry b").stdout.contains("A             375        365    740 ")
  })
}

// The rest of this file is about amending.

test "amending with an unchanged building file only adds a line under the title" with scenarios {
  with_tool(() => {
    _ = run_command("in 2027 --save a")
    write_file("in", building_file(evenings, named("BCD"), `{"days":["friday"],"reason":"Leak"}`))
    fresh = run_command("in 2028 --carry a --save b")
    until = each("2028-01-01", "2028-02-29", "2028-12-31")
    expect run_command("in 2028 --amend b --keep-until {until} --save c") == CommandResult {
      stdout: fresh.stdout.replace(
        "Linden, 2028\n",
        "Linden, 2028\nAmended, and kept until {until}\n",
      ),
    }

    expect read_file("c")
      == read_file("b").map(text => text.replace(`"is_amended":false`, `"is_amended":true`))
  })
}

test "only a whole chart of the same year can be amended" with scenarios {
  with_tool(() => {
    expect_amendment_refused(`"a": no such file or folder`)
    _ = run_command("in 2026 --save a")
    expect_amendment_refused("a: these are the tallies of 2026, and not of 2027")

    write_file("a", `{"year":2027,"tallies":{}}`)
    expect_amendment_refused(
      "a: an earlier version saved this without its chart: deal and save the year again"
    )

    _ = run_command("in 2027 --save a")
    saved = read_file("a") else panic("it was saved")
    write_file("a", saved.replace(`{"given":2}`, `{"given":1}`))
    expect_amendment_refused("a: this file is damaged: its chart doesn't add up to its tallies")

    write_file("a", saved[..saved.size / 2])
    cut_short = run_command(amend_until("03-31", save_to: "b"))
    expect cut_short.exit_code == 1 and cut_short.stdout == "" and read_file("b") is none
  })
}

test "an amendment that doesn't fit the saved chart is refused" with scenarios {
  with_tool(() => {
    _ = run_command("in 2027 --save a")
    write_file("in", building_file(`{"hours":"17:00-21:00"}`, named("ABC")))
    expect_amendment_refused(
      "a: the sessions' hours, days or popularity differ from the saved chart's"
    )

    write_file(
      "in",
      building_file(evenings, named("AB") + `,{"name":"C","never":[{"days":["sunday"]}]}`),
    )
    expect_amendment_refused(
      "a: the kept session on 2027-01-03, 17:00-21:00, is one that C now rules out: "
        + "give the wish `dates`, or keep less"
    )

    write_file("in", building_file(evenings, `{"name":"D","starts_like":"E"}`))
    expect_amendment_refused("a: there's no tally of E for D to start like")
  })
}

test "an amendment warns of an old tally, unless the household starts like one on the chart"
    with scenarios {
  after_a_year_away(() => {
    _ = run_command("in 2029 --carry b --save c")
    write_file("in", building_file(evenings, named("ABC")))
    back = run_command("in 2029 --amend c --keep-until 2029-01-10 --save c")
    expect back.stderr == old_tally_warning("A") and back.stdout.contains("A             122 ")
    expect run_command("in 2029 --amend c --keep-until 2029-01-11").stderr == ""

    write_file("in", building_file(evenings, `{"name":"A","starts_like":"B"},` + named("BC")))
    level = run_command("in 2029 --amend c --keep-until 2029-01-10")
    expect level.stderr == "" and level.stdout.contains("A             310 ")
  })
}

const olsson_for_chen: (Text, Text) = (`"Chen", "weeks": "even"`, `"Olsson", "starts_like": "Chen"`)

const june_leak: (Text, Text) =
  (`"closures": [`, `"closures": [{"dates": "2027-06-09", "reason": "Leak"},`)

test "a later amendment can't move a household out early" with scenarios {
  with_sample(() => {
    write_sample([olsson_for_chen])
    expect_warnings(run_command(amend_until("08-31")), "")

    write_sample([olsson_for_chen, june_leak])
    before = read_file("a")
    early = run_command(amend_until(each("06-30", "08-27")))
    expect early.exit_code == 1 and read_file("a") == before
    expect early == refusal(
      "a: an earlier amendment took out Chen, which still has sessions: keep until 2027-08-28 or later"
    )
    expect_warnings(run_command(amend_until("08-28")), "")
  })
}

test "a move is brought forward by listing the household again, and then removing it"
    with scenarios {
  with_sample(() => {
    write_sample([olsson_for_chen])
    direct = run_command("in 2027 --amend a --keep-until 2027-06-30")
    expect_warnings(run_command(amend_until("08-31")), "")
    write_sample([])
    expect_warnings(run_command(amend_until("06-30")), "")
    write_sample([olsson_for_chen])
    expect direct.exit_code == 0 and run_command(amend_until("06-30")) == direct
  })
}

const without_farah: (Text, Text) = (`{"name": "Farah"},`, "")

const olsson_for_farah: (Text, Text) = (`"Farah"`, `"Olsson", "starts_like": "Farah"`)

test "whoever takes a flat that stood empty is warned of, and the advice works" with scenarios {
  with_sample(() => {
    write_sample([without_farah])
    expect_warnings(run_command(amend_until("02-28")), "")
    if each(true, false) {
      write_sample([olsson_for_farah])
      expect_warnings(run_command(amend_until("08-31")), stale_warning("Olsson"))
    } else {
      write_sample([(`"Farah"`, each(`"Farah"`, `"Farah", "starts_like": "Haddad"`))])
      expect_warnings(
        run_command(amend_until("08-31")),
        stale_warning("Farah", "give it a new name, and "),
      )
    }

    write_sample([(`"Farah"`, `"Olsson", "starts_like": "Haddad"`)])
    expect_warnings(run_command(amend_until("08-31")), "")
  })
}

test "a tally is also stale if the flat has stood empty since New Year" with scenarios {
  with_sample(() => {
    write_sample([without_farah])
    expect_warnings(run_command("in 2028 --carry a --save b"), "")

    amend_august = "in 2028 --amend b --keep-until 2028-08-31 --save b"
    name = each("Olsson", "Farah")
    if name == "Olsson" { write_sample([olsson_for_farah]) } else { write_sample([]) }
    expect_warnings(run_command(amend_august), stale_warning(name))

    // Farah isn't on this year's chart, so it needs no new name.
    write_sample([(`"Farah"`, "\"{name}\", \"starts_like\": \"Haddad\"")])
    level = run_command(amend_august)
    expect_warnings(level, "")
    expect level.stdout.contains("\n{name.pad_end(16)}44 ")
  })
}

test "a tally goes stale 28 days after its last session, had or lost" with scenarios {
  with_tool(() => {
    closures = each("", `{"dates":"2027-01-01","reason":"Leak"}`)
    _ = run_command("in 2027 --save a")
    write_file("in", building_file(evenings, named("BC"), closures))
    expect_warnings(run_command(amend_until("01-01")), "")

    households = named("ABC") + `,{"name":"D","starts_like":"A"}`
    write_file("in", building_file(evenings, households, closures))
    expect_warnings(run_command("in 2027 --amend a --keep-until 2027-01-28"), "")
    expect_warnings(
      run_command(amend_until("01-29")),
      stale_warning("A", "give it a new name, and ") + stale_warning("D"),
    )
    expect_warnings(run_command(amend_until("06-30")), "")
  })
}
