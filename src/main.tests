import server/scenarios { read_file, run_command, write_file }
import ./command { refusal }
import ./samples { building_file, evenings, named }

// Only this file can name main, so the other tests of the command import this from here.
pub fn with_tool(scene: fn()) {
  scenarios.run(
    main,
    autostart: false,
    files: [("in", building_file(evenings, named("ABC")))],
    scene,
  )
}

test "the command prints twelve months and then the tallies" with scenarios {
  with_tool(() => {
    result = run_command("in 2027")
    expect result.exit_code == 0 and result.stderr == ""
    expect result.stdout.starts_with("Laundry rota for Linden, 2027\n")
    expect result.stdout.count(" 2027\nWeek") == 12
    expect result.stdout.contains("""
      Popular sessions
      Household  Before  This year  Total  Lost  Made up  Still owed
      A               0        122    122     0        0           0
      B               0        122    122     0        0           0
      C               0        121    121     0        0           0
      """)
  })
}

test "a mistake in the building file is named" with scenarios {
  with_tool(() => {
    expect run_command("x 2027") == refusal(`"x": no such file or folder`)
    write_file("x", building_file("{evenings},{evenings}", named("A")))
    expect run_command("x 2027")
      == refusal(`x: the sessions 17:00-21:00 and 17:00-21:00 overlap on mondays`)
    write_file("x", building_file(`{"hours":"7-10"}`, named("A")))
    expect run_command("x 2027")
      == refusal(`x: "sessions[0].hours": must be hours within one day, such as 17:00-20:00`)
  })
}

test "a year that Python doesn't have is refused" with scenarios {
  with_tool(() => {
    expect run_command("in 0").exit_code == 2 and run_command("in 10000").exit_code == 2
    expect run_command("in 1").exit_code == 0 and run_command("in 9999").exit_code == 0
  })
}

test "the options for amending go together, without --carry, and with a day of the year"
    with scenarios {
  with_tool(() => {
    _ = run_command("in 2027 --save a")
    options = each(
      "--amend a",
      "--keep-until 2027-03-31",
      "--amend a --keep-until 2027-03-31 --carry a",
      "--amend a --keep-until 2026-12-31",
      "--amend a --keep-until 2028-01-01",
      "--amend a --keep-until 2027-02-29",
    )
    result = run_command("in 2027 {options} --save b")
    expect result.exit_code == 2 and result.stdout == "" and read_file("b") is none
  })
}
