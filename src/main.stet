// laundry-rota BUILDING YEAR [--carry FILE | --amend FILE --keep-until DATE] [--save FILE]
//
// Deals a year of laundry sessions, and prints the door chart and each household's tally.
import cli
import io
import time
import ./almanac
import ./building { Building }
import ./chart
import ./door { Plan }
import ./ledger
import ./messages { Failure, warn }
import ./planning { Original, amend_year, deal_year }
import ./rota
import ./saving { save }
import ./shortfall
import ./timetable { Session }

// Deals a year of laundry sessions, and prints the door chart and each household's tally.
data Options {
  building: cli.File,      // a JSON file of session times, closures and households
  year: almanac.Year,      // the calendar year to deal, from 1 to 9999
  carry: cli.File?,        // start from the tallies that were saved for the year before
  amend: cli.File?,        // amend the chart that was saved for this year
  keep_until: time.Date?,  // the last day of that chart to keep, such as 2027-03-31
  save: cli.File?,         // save this year's chart, and the tallies at its end
}
  where (amend is none) == (keep_until is none), "--amend and --keep-until go together",
    amend is none or carry is none, "--carry can't be given with --amend",
    keep_until is not some(date) or date.year == year, "--keep-until must be a day of YEAR"

Options is cli.Cli {
  building as "BUILDING", year as "YEAR", keep_until as "--keep-until DATE"
}

claim never uses files except [files.read, save]
claim never uses ledger.read except [planning.read_ledger, save]

fn read_building(file: cli.File) -> Building {
  claim if succeeds {
    any io.read(path, _) returned source {
      path == file.path() and building.read(source) returns house and identical(result, house)
    }
  }

  source = io.read(file.path()) catch e { fail Failure { message: "{e}" } }
  building.read(source) catch e { fail Failure { message: "{file}: {e}" } }
}

fn read_original(options: Options) -> Original? {
  claim if succeeds { (result is not none) == (options.amend is not none) }
  claim if succeeds and result is some(original) {
    identical(options.amend, original.file)
      and options.keep_until == original.until
      and any io.read(path, _) returned source {
        path == original.file.path() and source == original.source
      }
  }

  (file, until) = (try options.amend, try options.keep_until)
  source = io.read(file.path()) catch e { fail Failure { message: "{e}" } }
  Original { file, source, until }
}

fn plan_year(options: Options, original: Original?, house: Building, sessions: [Session]) -> Plan {
  proved require timetable.are_in_order(sessions)
  claim rota.deal.calls.size <= 1
  claim before deal_year(carry, year, read, given) {
    original is none
      and identical(carry, options.carry)
      and year == options.year
      and identical(read, house)
      and given == sessions
  }

  claim before amend_year(amended, year, read, given) {
    identical(original, amended)
      and year == options.year
      and identical(read, house)
      and given == sessions
  }

  claim if succeeds and original is none {
    (result.carried is not none) == (options.carry is not none)
  }

  claim if succeeds { result.lists(house.households) }
  claim if succeeds {
    (last deal_year returned dealt and identical(result, dealt))
      or (last amend_year returned amended and identical(result, amended))
  }

  claim if succeeds {
    result.is_amended == (original is not none) and door.have_different_names(result.members)
  }

  if original is some(given) { return amend_year(given, options.year, house, sessions) }
  deal_year(options.carry, options.year, house, sessions)
}

fn run(options: Options) {
  // One year is dealt, from the building, the days and the tallies that the command line names.
  claim rota.deal.calls.size <= 1
  claim before read_building(file) { identical(file, options.building) }
  claim before almanac.days_of(year) { year == options.year }
  claim before read_original(asked) { identical(asked, options) }
  claim before plan_year(_, original, _, _) {
    last read_original returned read and identical(read, original)
  }

  claim before plan_year(asked, _, dealt_house, sessions) {
    identical(asked, options) and any timetable.sessions_of(house, days) returned laid_out {
      sessions == laid_out
        and identical(dealt_house, house)
        and last read_building returned read
        and identical(read, house)
        and last almanac.days_of returned given
        and given == days
    }
  }

  // What's saved is how that year closed, and it's saved before any chart is printed.
  claim before save(path, saved, _, _) {
    options.save is some(file)
      and path == file.path()
      and last plan_year returned plan
      and last read_building returned house
      and identical(saved, plan.to_ledger(options.year, house.name, house.households))
      and saved.year == options.year
      and saved.building == house.name
      and saved.is_amended() == (options.amend is not none)
      and (options.amend is not none or saved.is_carried == (options.carry is not none))
  }

  claim before io.with_stdout(_) { options.save is none or save returned _ }

  // The chart and the tables are drawn from that same dealing, and lost output is a failure.
  claim if succeeds { io.with_stdout returned _ }
  claim before chart.door_chart(_, _, names, entries) {
    last plan_year returned plan and names == plan.names() and entries == plan.rota.entries
  }

  claim before chart.tally_tables(names, opening, closing) {
    last plan_year returned plan
      and names == plan.names()
      and identical(opening, door.openings(plan.members))
      and identical(closing, plan.rota.closing)
  }

  // No chart leaves a listed household without laundry unless the caretaker is warned.
  claim before chart.door_chart(house, _, _, entries) {
    last read_building returned read
      and identical(read, house)
      and every who, household in house.households {
        (if shortfall.has_no_session(who, entries) { warn(:no_session(household.name)) called })
          and if shortfall.misses_ordinary_sessions(household, who, entries) {
            warn(:no_ordinary_session(household.name)) called
          }
      }
  }

  house = read_building(options.building)
  days = almanac.days_of(options.year) catch e { fail Failure { message: "{e}" } }
  original = read_original(options)
  plan = plan_year(options, original, house, timetable.sessions_of(house, days))

  // This comes first, so that no chart goes on the door without its tallies.
  if options.save is some(file) {
    saved = plan.to_ledger(options.year, house.name, house.households)
    save(file.path(), saved, house.name, original)
  }

  shortfall.warn_of_all(house.households, plan.rota.entries)

  var title = "Laundry rota for {house.name}, {options.year}\n"
  if options.keep_until is some(until) { title.add("Amended, and kept until {until}\n") }
  report = [
    title,
    chart.door_chart(house, days, plan.names(), plan.rota.entries),
    chart.tally_tables(plan.names(), door.openings(plan.members), plan.rota.closing),
  ]
  io.with_stdout(add => add(report.join("\n"))) catch e {
    fail Failure { message: "the chart is incomplete: {e}" }
  }
}

fn main() -> u8 {
  options = cli.read<Options>("laundry-rota") catch e { return cli.report(e) }
  run(options) catch failure { return io.report(1, "laundry-rota: {failure.message}") }
  0
}
