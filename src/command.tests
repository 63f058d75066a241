// Helpers for the tests that run the whole command. Their building file is called in.
import server/scenarios { CommandResult, read_file, run_command, write_file }
import ./main { with_tool }
import ./samples { building_file, evenings, named }

// Writes the building file, with each pair's first text replaced by its second.
pub fn write_building(original: Str, changes: [(Text, Text)] = []) {
  var file = Text(original)
  for (before, after) in changes {
    expect file.count(before) == 1
    file = file.replace(before, after)
  }

  write_file("in", file)
}

const sample: [u8] = embed "../example/linden.json"

pub fn write_sample(changes: [(Text, Text)]) { write_building(sample.utf8_lossy(), changes) }

pub const tuesday_mornings = `"regular":[{"days":["tuesday"],"hours":"07:00-12:00"}]`

pub const all_but_tuesday =
  `{"days":["monday","wednesday","thursday","friday","saturday","sunday"]}`

// The file a has the sample's 2027.
pub fn with_sample(scene: fn()) {
  with_tool(() => {
    write_sample([])
    expect_warnings(run_command("in 2027 --save a"), "")
    scene()
  })
}

// A is there in 2027 and gone in 2028. The file b then has A at 122, B at 305 and C at 304.
pub fn after_a_year_away(scene: fn()) {
  with_tool(() => {
    _ = run_command("in 2027 --save a")
    write_file("in", building_file(evenings, named("BC")))
    expect run_command("in 2028 --carry a --save b").stderr == ""
    scene()
  })
}

// The command that amends the file a, through a day of 2027 such as 03-31.
pub fn amend_until(day: Str, save_to: Str = "a") -> Text {
  "in 2027 --amend a --keep-until 2027-{day} --save {save_to}"
}

pub fn refusal(message: Str) -> CommandResult {
  CommandResult { exit_code: 1, stderr: "laundry-rota: {message}\n" }
}

pub fn expect_amendment_refused(message: Str) {
  before = read_file("a")
  expect run_command(amend_until("03-31")) == refusal(message)
  expect read_file("a") == before
}

pub fn expect_warnings(result: CommandResult, warnings: Str) {
  expect result.stderr == warnings
  expect result.exit_code == 0 and result.stdout.starts_with("Laundry rota for ")
}

pub fn other_building_warning(saved: Str, own: Str) -> Text {
  "laundry-rota: a was saved for \"{saved}\", and this is \"{own}\": check that it's the right file\n"
}

pub fn old_tally_warning(name: Str) -> Text {
  "laundry-rota: {name} opens with the old tally of a household that wasn't here last year\n"
    + "laundry-rota: to start it level, set its starts_like to a household that was\n"
}

pub fn stale_warning(name: Str, remedy: Str = "") -> Text {
  "laundry-rota: {name} has a stale tally, so it comes first until it has caught up\n"
    + "laundry-rota: to start it level, {remedy}set its starts_like to a household that has stayed\n"
}

pub fn no_session_warning(name: Str) -> Text {
  "laundry-rota: {name} gets no session on this chart: check its wishes, and others' regular times\n"
}

pub fn no_ordinary_session_warning(name: Str) -> Text {
  "laundry-rota: {name} gets no ordinary session on this chart, though its wishes allow one\n"
}
