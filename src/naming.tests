import server/scenarios { run_command, write_file }
import ./command { expect_warnings, write_sample }
import ./main { with_tool }
import ./samples { building_file, evenings, named }

// The first spelling is an A and a separate ring, which looks just like Å.
test "a household keeps its tally when its name is typed another way" with scenarios {
  with_tool(() => {
    write_file("in", building_file(evenings, named("ÅBC")))
    _ = run_command("in 2027 --save a")

    retyped = each("A\u{30a}", "å", "Å ")
    write_file("in", building_file(evenings, `{"name":"` + retyped + `"},` + named("BC")))
    second = run_command("in 2028 --carry a --save b")
    expect second.stderr == "" and second.stdout.contains(" 122        122    244 ")

    write_file("in", building_file(evenings, named("ÅBC")))
    expect run_command("in 2029 --carry b").stdout.contains("Å             244        122    366 ")
  })
}

test "a Turkish name keeps its tally when its case changes" with scenarios {
  with_tool(() => {
    (saved, retyped) = each(("YILMAZ", "Yılmaz"), ("ÇELİK", "Çelik"))
    write_sample([("Farah", saved)])
    _ = run_command("in 2027 --save a")

    write_sample([("Farah", retyped)])
    next = run_command("in 2028 --carry a")
    expect_warnings(next, "")
    for had in [24, 61] { expect next.stdout.contains("\n{retyped.pad_end(16)}{had} ") }
  })
}
