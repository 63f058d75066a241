// laundry-rota BUILDING YEAR
//
// Deals a year of laundry sessions, and prints the door chart and each household's tally.
import cli
import io
import ./almanac
import ./building { Building }
import ./chart
import ./rota { Tally }
import ./timetable

// Deals a year of laundry sessions, and prints the door chart and each household's tally.
data Options {
  building: cli.File,  // a JSON file of session times, closures and households
  year: almanac.Year,
}

Options is cli.Cli { building as "BUILDING", year as "YEAR" }

type Failure { message: LogLine }

fn read_building(file: cli.File) -> Building {
  source = io.read(file.path()) catch e { fail Failure { message: "{e}" } }
  building.read(source) catch e { fail Failure { message: "{file}: {e}" } }
}

fn run(options: Options) {
  house = read_building(options.building)
  days = almanac.days_of(options.year) catch e { fail Failure { message: "{e}" } }
  opening = List.filled(house.households.size, Tally {})
  dealt = rota.deal(timetable.sessions_of(house, days), house.households, opening)

  report = [
    "Laundry rota for {house.name}, {options.year}\n",
    chart.door_chart(house, days, dealt.entries),
    chart.tally_tables(house, opening, dealt.closing),
  ]
  io.with_stdout(add => add(report.join("\n"))) catch e {
    fail Failure { message: "the chart is incomplete: {e}" }
  }
}

fn main() -> u8 {
  options = cli.read<Options>("laundry-rota") catch e { return cli.report(e) }
  run(options) catch failure { return io.report(1, "laundry-rota: {failure.message}") }
  0
}
