import server/scenarios { read_file, run_command, write_file }
import ./command {
  after_a_year_away, all_but_tuesday, amend_until, expect_amendment_refused, expect_warnings,
  no_ordinary_session_warning, no_session_warning, refusal, tuesday_mornings, write_sample,
}
import ./samples { building_file, evenings, named }

// Only this file can name main, so the other tests of the command import this from here.
pub fn with_tool(scene: fn()) {
  scenarios.run(
    main,
    autostart: false,
    files: [("in", building_file(evenings, named("ABC")))],
    scene,
  )
}

test "the command prints twelve months and then the tallies" with scenarios {
  with_tool(() => {
    result = run_command("in 2027")
    expect result.exit_code == 0 and result.stderr == ""
    expect result.stdout.starts_with("Laundry rota for Linden, 2027\n")
    expect result.stdout.count(" 2027\nWeek") == 12
    expect result.stdout.contains("""
      Popular sessions
      Household  Before  This year  Total  Lost  Made up  Still owed
      A               0        122    122     0        0           0
      B               0        122    122     0        0           0
      C               0        121    121     0        0           0
      """)
  })
}

test "a mistake in the building file is named" with scenarios {
  with_tool(() => {
    expect run_command("x 2027") == refusal(`"x": no such file or folder`)
    write_file("x", building_file("{evenings},{evenings}", named("A")))
    expect run_command("x 2027")
      == refusal(`x: the sessions 17:00-21:00 and 17:00-21:00 overlap on mondays`)
    write_file("x", building_file(`{"hours":"7-10"}`, named("A")))
    expect run_command("x 2027")
      == refusal(`x: "sessions[0].hours": must be hours within one day, such as 17:00-20:00`)
  })
}

test "a year that Python doesn't have is refused" with scenarios {
  with_tool(() => {
    expect run_command("in 0").exit_code == 2 and run_command("in 10000").exit_code == 2
    expect run_command("in 1").exit_code == 0 and run_command("in 9999").exit_code == 0
  })
}

// The first spelling is an A and a separate ring, which looks just like Å.
test "a household keeps its tally when its name is typed another way" with scenarios {
  with_tool(() => {
    write_file("in", building_file(evenings, named("ÅBC")))
    _ = run_command("in 2027 --save a")

    retyped = each("A\u{30a}", "å", "Å ")
    write_file("in", building_file(evenings, `{"name":"` + retyped + `"},` + named("BC")))
    second = run_command("in 2028 --carry a --save b")
    expect second.stderr == "" and second.stdout.contains(" 122        122    244 ")

    write_file("in", building_file(evenings, named("ÅBC")))
    expect run_command("in 2029 --carry b").stdout.contains("Å             244        122    366 ")
  })
}

test "the options for amending go together, without --carry, and with a day of the year"
    with scenarios {
  with_tool(() => {
    _ = run_command("in 2027 --save a")
    options = each(
      "--amend a",
      "--keep-until 2027-03-31",
      "--amend a --keep-until 2027-03-31 --carry a",
      "--amend a --keep-until 2026-12-31",
      "--amend a --keep-until 2028-01-01",
      "--amend a --keep-until 2027-02-29",
    )
    result = run_command("in 2027 {options} --save b")
    expect result.exit_code == 2 and result.stdout == "" and read_file("b") is none
  })
}

// Tuesday mornings are Farah's regular time, and Haddad can only take a part of Tuesdays.
fn write_haddad_without(hours: Str) {
  never_list = `"never":[` + all_but_tuesday + `,{"hours":"` + hours + `"}]`
  write_sample([(`"Farah"`, `"Farah",` + tuesday_mornings), (`"Haddad"`, `"Haddad",` + never_list)])
}

test "a household that gets no session is warned of" with scenarios {
  with_tool(() => {
    write_haddad_without("12:00-24:00")
    expect_warnings(run_command("in 2027 --save a"), no_session_warning("Haddad"))
    expect_warnings(run_command(amend_until("06-30")), no_session_warning("Haddad"))
  })
}

test "a household that only gets popular sessions is warned of, if it could take others"
    with scenarios {
  with_tool(() => {
    write_haddad_without("12:00-17:00")
    expect_warnings(run_command("in 2027"), no_ordinary_session_warning("Haddad"))

    write_haddad_without("00:00-17:00")
    expect_warnings(run_command("in 2027"), "")
  })
}

test "a kept session counts as laundry, but a lost one doesn't" with scenarios {
  with_tool(() => {
    households = `{"name":"A","never":[{"dates":"2027-01-02..2027-12-31"}]},` + named("B")
    write_file("in", building_file(evenings, households))
    expect_warnings(run_command("in 2027 --save a"), "")
    expect_warnings(run_command(amend_until("06-30")), "")

    write_file("in", building_file(evenings, households, `{"dates":"2027-01-01","reason":"Leak"}`))
    expect_warnings(run_command(amend_until("06-30")), no_session_warning("A"))
  })
}

test "nobody misses ordinary sessions that are all closed" with scenarios {
  with_tool(() => {
    closure = `{"hours":"07:00-10:00","reason":"Cleaning"}`
    write_file("in", building_file(`{"hours":"07:00-10:00"},` + evenings, named("AB"), closure))
    expect_warnings(run_command("in 2027"), "")
  })
}

test "a Turkish name keeps its tally when its case changes" with scenarios {
  with_tool(() => {
    (saved, retyped) = each(("YILMAZ", "Yılmaz"), ("ÇELİK", "Çelik"))
    write_sample([("Farah", saved)])
    _ = run_command("in 2027 --save a")

    write_sample([("Farah", retyped)])
    next = run_command("in 2028 --carry a")
    expect_warnings(next, "")
    for had in [24, 61] { expect next.stdout.contains("\n{retyped.pad_end(16)}{had} ") }
  })
}

// Makes the file what an earlier version saved, with A and B as two spellings of one name.
fn respell_as_yilmaz(file: Str) {
  saved = read_file(file) else panic("it was saved")
  write_file(
    file,
    saved.replace(`"building":"Linden",`, "").replace(`"A"`, `"YILMAZ"`).replace(`"B"`, `"Yılmaz"`),
  )
}

fn write_yilmaz(spelling: Str) {
  households = `{"name":"` + spelling + `","starts_like":"C"},` + named("C")
  write_file("in", building_file(evenings, households))
}

test "of two saved spellings, the one that was listed keeps its tally, carried or amended"
    with scenarios {
  after_a_year_away(() => {
    respell_as_yilmaz("b")
    spelling = each("Yılmaz", "YILMAZ", "Yilmaz")
    write_yilmaz(spelling)
    if each(false, true) {
      for _ in 0..2 {
        expect_warnings(run_command("in 2028 --amend b --keep-until 2028-06-30 --save b"), "")
      }
    }

    next = run_command("in 2029 --carry b --save c")
    expect_warnings(next, "")
    expect next.stdout.contains("{spelling}        305 ")
    expect_warnings(run_command("in 2029 --amend c --keep-until 2029-06-30"), "")
  })
}

test "a chart with two spellings can be carried, but not amended" with scenarios {
  with_tool(() => {
    _ = run_command("in 2027 --save a")
    respell_as_yilmaz("a")
    write_yilmaz("Yılmaz")
    expect_warnings(run_command("in 2028 --carry a"), "")
    expect_amendment_refused(
      `a: this chart has two spellings of "Yılmaz", so it can be carried but not amended`
    )
  })
}
