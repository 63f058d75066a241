import server/scenarios { run_command, write_file }
import ./command {
  all_but_tuesday, amend_until, expect_warnings, no_ordinary_session_warning, no_session_warning,
  tuesday_mornings, write_sample,
}
import ./main { with_tool }
import ./samples { building_file, evenings, named }

// Tuesday mornings are Farah's regular time, and Haddad can only take a part of Tuesdays.
fn write_haddad_without(hours: Str) {
  never_list = `"never":[` + all_but_tuesday + `,{"hours":"` + hours + `"}]`
  write_sample([(`"Farah"`, `"Farah",` + tuesday_mornings), (`"Haddad"`, `"Haddad",` + never_list)])
}

test "a household that gets no session is warned of" with scenarios {
  with_tool(() => {
    write_haddad_without("12:00-24:00")
    expect_warnings(run_command("in 2027 --save a"), no_session_warning("Haddad"))
    expect_warnings(run_command(amend_until("06-30")), no_session_warning("Haddad"))
  })
}

test "a household that only gets popular sessions is warned of, if it could take others"
    with scenarios {
  with_tool(() => {
    write_haddad_without("12:00-17:00")
    expect_warnings(run_command("in 2027"), no_ordinary_session_warning("Haddad"))

    write_haddad_without("00:00-17:00")
    expect_warnings(run_command("in 2027"), "")
  })
}

test "a kept session counts as laundry, but a lost one doesn't" with scenarios {
  with_tool(() => {
    households = `{"name":"A","never":[{"dates":"2027-01-02..2027-12-31"}]},` + named("B")
    write_file("in", building_file(evenings, households))
    expect_warnings(run_command("in 2027 --save a"), "")
    expect_warnings(run_command(amend_until("06-30")), "")

    write_file("in", building_file(evenings, households, `{"dates":"2027-01-01","reason":"Leak"}`))
    expect_warnings(run_command(amend_until("06-30")), no_session_warning("A"))
  })
}

test "nobody misses ordinary sessions that are all closed" with scenarios {
  with_tool(() => {
    closure = `{"hours":"07:00-10:00","reason":"Cleaning"}`
    write_file("in", building_file(`{"hours":"07:00-10:00"},` + evenings, named("AB"), closure))
    expect_warnings(run_command("in 2027"), "")
  })
}
