// The owner's cases, run through the command. Each is known by its line in examples.jsonl. An
// open ticket's cases are in ticket.jsonl, and are numbered here as if they came after those.
import codec
import sha256
import server/scenarios { CommandResult, read_file, run_command, write_file }
import ./command {
  all_but_tuesday, amend_until, expect_warnings, no_ordinary_session_warning, no_session_warning,
  old_tally_warning, other_building_warning, refusal, stale_warning, tuesday_mornings,
  write_building,
}
import ./main { with_tool }
import ./samples { building_file }

// A digest stands for a case's whole output. It's the start of that text's SHA-256.
table digest_of(line: Int) -> Str? {
  9    => "15511717da88173d"
  10   => "a6c94e97d0a6babb"
  11   => "1763d2ec21a943a9"
  12   => "e8c67b0405b63f45"
  16   => "0cbb18269c78a0cc"
  17   => "316c4c68875f49b5"
  18   => "cf3e046f791fc7ce"
  19   => "7a509d6888d8ebbe"
  20   => "d19874f84fe1aaeb"
  22   => "2c11173222d9dd7f"
  23   => "e39b7722656c519a"
  24   => "080eecbaad30b26a"
  25   => "e4288ea5478434e2"
  27   => "41b2f53ee2ffb20c"
  28   => "19e80579c90fdbb3"
  30   => "b6263eb3e985941a"
  31   => "ed3f872cf222e451"
  32   => "74883bf5b940264b"
  33   => "3628867cb4f2b6b4"
  37   => "70abf72a0401730d"
  38   => "fa82aa9c4c0653a4"
  39   => "f4757476aae21d02"
  40   => "839428d19382e1ad"
  else => none
}

fn expect_case(line: Int, result: CommandResult, warnings: Str = "") {
  expect_warnings(result, warnings)
  expect digest_of(line) == codec.hex(sha256.sha256(result.stdout))[..16]
}

// The change that adds keys to a household.
fn give(name: Str, keys: Str) -> (Text, Text) { ("\"{name}\"", "\"{name}\",{keys}") }

const eken = building_file(
  `{"hours":"07:00-12:00"},{"hours":"17:00-22:00","popular":true}`,
  `{"name":"Andersson"},{"name":"Berg","weeks":"odd"},{"name":"Chen"},{"name":"Dahl"},{"name":"Ek"}`,
  `{"dates":"2027-05-10..2027-05-11","reason":"Pipe work"}`,
  name: "Brf Eken",
)

test "cases 9 to 16: a leak, postponed pipe work and a move" with scenarios {
  with_tool(() => {
    write_building(eken)
    expect_case(9, run_command("in 2027 --save a"))

    march_leak = `{"dates":"2027-03-09..2027-03-10","hours":"15:00-24:00","reason":"Leak"}`
    leaking = eken.replace(`"Pipe work"}`, `"Pipe work"},` + march_leak)
    write_building(leaking)
    expect_case(10, run_command(amend_until("03-31")))

    postponed = leaking.replace("2027-05-10..2027-05-11", "2027-05-24..2027-05-25")
    write_building(postponed, [("Chen", "Farah")])
    expect_case(
      11,
      run_command(amend_until("08-31")),
      "laundry-rota: Farah has no tally, so it comes first until it has caught up\n"
        + "laundry-rota: to start it level with another household, set its starts_like\n",
    )

    moved = postponed.replace(`"Chen"`, `"Farah","starts_like":"chen"`)
    write_building(moved)
    corrected = run_command(amend_until("08-31"))
    expect corrected.stdout.contains("""
      Popular sessions
      Household  Before  This year  Total  Lost  Made up  Still owed
      Andersson       0         72     72     0        0           0
      Berg            0         71     71     2        2           0
      Farah          48         24     72     0        0           0
      Dahl            0         73     73     1        1           0
      Ek              0         73     73     0        0           0
      Chen            0         48     48     1        1           0
      """)
    expect_case(12, corrected)

    afresh = run_command("in 2027 --save a")
    expect afresh.exit_code == 1 and afresh.stdout == "" and afresh.stderr.contains("--amend")

    write_building(moved, [give("Dahl", `"never":[{"days":["sunday"]}]`)])
    unwanted = run_command(amend_until("09-30"))
    expect unwanted.exit_code == 1 and unwanted.stdout == "" and unwanted.stderr.contains("Dahl")

    write_building(moved)
    too_late = run_command("in 2027 --amend a --keep-until 2028-01-01 --save a")
    expect too_late.exit_code == 2 and too_late.stdout == ""

    write_building(moved, [(`{"name":"Ek"}`, `{"name":"Ek"},{"name":"Chen"}`)])
    expect_case(16, run_command("in 2028 --carry a"), old_tally_warning("Chen"))
  })
}

const asken = building_file(
  `{"hours":"07:00-12:00"},{"hours":"12:00-17:00","days":["tuesday","thursday"]},`
    + `{"hours":"17:00-22:00","days":["monday","wednesday","friday"],"popular":true}`,
  `{"name":"Andersson"},{"name":"Berg","weeks":"odd"},{"name":"Chen"},{"name":"Dahl"},`
    + `{"name":"Ek"},{"name":"Farah"}`,
  `{"dates":"2027-03-08..2027-03-10","reason":"Pipe work"}`,
  name: "Brf Asken",
)

test "cases 17 to 20: regular times alone, with other wishes, shared, and partly matching"
    with scenarios {
  with_tool(() => {
    write_building(asken, [give("Farah", tuesday_mornings)])
    expect_case(17, run_command("in 2027"))

    saturdays = `"regular":[{"days":["saturday"]}],"never":[{"dates":"2027-07-05..2027-07-25"}]`
    write_building(asken, [give("Berg", tuesday_mornings), give("Ek", saturdays)])
    expect_case(18, run_command("in 2027"))

    write_building(asken, [give("Chen", tuesday_mornings), give("Farah", tuesday_mornings)])
    expect_case(19, run_command("in 2027"))

    spring = `{"days":["thursday"],"hours":"11:00-12:01","dates":"2027-02-01..2027-04-30"}`
    write_building(asken, [
      give("Chen", `"regular":[]`),
      give("Dahl", `"regular":[` + spring + "]"),
      give("Ek", `"regular":[{"hours":"05:00-07:00"}]`),
    ])
    expect_case(20, run_command("in 2027"))
  })
}

test "case 21: a mistake in a regular time is named" with scenarios {
  with_tool(() => {
    write_building(asken, [give("Farah", `"regular":[{}]`)])
    expect run_command("in 2027")
      == refusal(`in: "households[5].regular[0]": must have dates, weeks, days or hours`)
  })
}

test "cases 22 to 24: a regular time is added in the summer, and the year is carried"
    with scenarios {
  with_tool(() => {
    write_building(asken)
    expect_case(22, run_command("in 2027 --save a"))

    write_building(asken, [give("Farah", tuesday_mornings)])
    expect_case(23, run_command(amend_until("06-29")))
    expect_case(24, run_command("in 2028 --carry a"))
  })
}

const linden = building_file(
  `{"hours":"07:00-12:00"},`
    + `{"hours":"17:00-22:00","days":["monday","wednesday","friday"],"popular":true}`,
  `{"name":"Berg"},{"name":"Chen"},{"name":"Farah"},{"name":"YILMAZ"},{"name":"ÇELİK"}`,
  name: "Brf Linden",
)

test "cases 25 to 32: another building's run, an empty flat, a late leak and retyped names"
    with scenarios {
  with_tool(() => {
    write_building(linden)
    expect_case(25, run_command("in 2027 --save a"))

    smaller = linden.replace(`,{"name":"YILMAZ"},{"name":"ÇELİK"}`, "")
    write_building(smaller, [("Linden", "Eken"), ("Farah", "Dahl")])
    expect run_command("in 2027 --save a") == refusal(
      `won't replace a, which was saved for "Brf Linden": save "Brf Eken" to another file`
    )

    without_farah = linden.replace(`{"name":"Farah"},`, "")
    write_building(without_farah)
    expect_case(27, run_command(amend_until("02-28")))

    moved = without_farah.replace(`"Chen"`, `"Olsson","starts_like":"Farah"`)
    write_building(moved)
    expect_case(28, run_command(amend_until("08-31")), stale_warning("Olsson"))

    leaking = moved.replace(`"closures":[`, `"closures":[{"dates":"2027-06-09","reason":"Leak"}`)
    write_building(leaking)
    expect run_command(amend_until("06-30")) == refusal(
      "a: an earlier amendment took out Chen, which still has sessions: "
        + "keep until 2027-08-31 or later"
    )

    write_building(leaking, [("Brf Linden", "BRF LINDEN"), ("ÇELİK", "Çelik")])
    expect_case(30, run_command(amend_until("09-30")))

    write_building(moved, [("Linden", "Almen"), ("YILMAZ", "Yılmaz"), ("ÇELİK", "Çelik")])
    warning = other_building_warning("BRF LINDEN", "Brf Almen")
    expect_case(31, run_command("in 2028 --carry a"), warning)

    haddad = `"Haddad","never":[` + all_but_tuesday + "]"
    write_building(smaller, [
      (`"Farah"`, haddad),
      ("Chen", "Farah"),
      give("Farah", tuesday_mornings),
    ])
    expect_case(32, run_command("in 2027"), no_session_warning("Haddad"))
  })
}

fn ronnen(households: Str, closures: Str = "") -> Text {
  building_file(
    `{"hours":"08:00-12:00","days":["tuesday","saturday"]},`
      + `{"hours":"20:00-24:00","days":["monday","friday"],"popular":true}`,
    households,
    closures,
    name: "Brf Rönnen",
  )
}

const berg_and_chen = `{"name":"Berg","weeks":"odd"},{"name":"Chen","never":[{"days":["friday"]}]}`

test "cases 33 to 38: overlapping closures, three refusals, and a household that comes back"
    with scenarios {
  with_tool(() => {
    closures = `{"dates":"2027-03-05","hours":"23:59-24:00","reason":"Power cut"},`
      + `{"dates":"2027-03-01..2027-03-13","reason":"Painting"}`
    dahl = `{"name":"Dahl","never":[{"days":["friday"],"weeks":"even"}]}`
    with_dahl = ronnen("{berg_and_chen},{dahl}", closures)
    write_building(with_dahl)
    expect_case(33, run_command("in 2027 --save a"))

    saved = read_file("a")
    expect run_command("in 2029 --carry a")
      == refusal("a: these are the tallies of 2027, and not of 2028")
    expect run_command("in 2027 --save in")
      == refusal("won't replace in, which isn't the tallies of 2027")
    expect read_file("in") == with_dahl and read_file("a") == saved

    write_building(with_dahl, [("12:00", "12:30")])
    expect run_command(amend_until("04-30"))
      == refusal("a: the sessions' hours, days or popularity differ from the saved chart's")
    expect read_file("in") == with_dahl.replace("12:00", "12:30") and read_file("a") == saved

    write_building(ronnen(berg_and_chen, closures))
    expect_case(37, run_command(amend_until("04-30")))

    write_building(with_dahl, [give("Dahl", `"starts_like":"Chen"`)])
    warning = stale_warning("Dahl", "give it a new name, and ")
    expect_case(38, run_command("in 2027 --amend a --keep-until 2027-09-30"), warning)
  })
}

test "case 39: a regular time takes all of a neighbor's ordinary sessions" with scenarios {
  with_tool(() => {
    write_building(ronnen(berg_and_chen), [give("Chen", `"regular":[{"hours":"08:00-12:00"}]`)])
    expect_case(39, run_command("in 2027"), no_ordinary_session_warning("Berg"))
  })
}

test "case 40: an older file has one spelling as absent, and another as listed" with scenarios {
  with_tool(() => {
    write_file(
      "a",
      `{"year":2027,"tallies":{"YILMAZ":{"popular":{"had":3},"ordinary":{"had":4}},`
        + `"Yılmaz":{"popular":{"had":40,"lost":1},"ordinary":{"had":41}},`
        + `"Berg":{"popular":{"had":39},"ordinary":{"had":42}}},"absent":["YILMAZ"]}`,
    )
    write_building(ronnen(`{"name":"Berg"},{"name":"YILMAZ","starts_like":"Berg"}`))
    expect_case(40, run_command("in 2028 --carry a"))
  })
}
