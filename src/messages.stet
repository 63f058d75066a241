// What the caretaker reads on standard error: a failure stops the run, and a warning doesn't.
import cli

pub data Failure { message: LogLine }

// All but the first are about the household that they name.
pub type Warning =
  | other_building(file: LogLine, owner: Text, own: Text)
  | no_tally(Text)
  | old_tally(Text)
  | stale_tally(name: Text, needs_new_name: Bool)
  | no_session(Text)
  | no_ordinary_session(Text)

// A file's name is only put in quotes if it has to be, unlike other text.
pub fn name_of(file: cli.File) -> LogLine { "{file}" }

pub fn warn_of_each(warnings: [Warning]) {
  claim every warning in warnings { warn(warning) called }

  for warning in warnings { warn(warning) }
}

// Each line has its own prefix, since a name that began a LogLine would always be put in quotes.
pub fn warn(warning: Warning) {
  match warning {
    :other_building(file, owner, own) => {
      advice: LogLine = "check that it's the right file"
      Log.line("laundry-rota: {file} was saved for {owner}, and this is {own}: {advice}")
    }
    :no_tally(name) => {
      Log.line("laundry-rota: {name} has no tally, so it comes first until it has caught up")
      Log.line("laundry-rota: to start it level with another household, set its starts_like")
    }
    :old_tally(name) => {
      Log.line(
        "laundry-rota: {name} opens with the old tally of a household that wasn't here last year"
      )
      Log.line("laundry-rota: to start it level, set its starts_like to a household that was")
    }
    :stale_tally(name, needs_new_name) => {
      renaming: LogLine = if needs_new_name { "give it a new name, and " } else { "" }
      advice: LogLine = "{renaming}set its starts_like to a household that has stayed"
      Log.line("laundry-rota: {name} has a stale tally, so it comes first until it has caught up")
      Log.line("laundry-rota: to start it level, {advice}")
    }
    :no_session(name) => {
      advice: LogLine = "check its wishes, and others' regular times"
      Log.line("laundry-rota: {name} gets no session on this chart: {advice}")
    }
    :no_ordinary_session(name) => Log.line(
      "laundry-rota: {name} gets no ordinary session on this chart, though its wishes allow one"
    )
  }
}
