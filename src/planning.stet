// The two ways to plan a year: dealing it afresh, or amending its saved chart.
import cli
import io
import time
import ./almanac { Year }
import ./amendment
import ./building { Building }
import ./door { Member, Plan }
import ./ledger { Carried, Ledger, Openings }
import ./messages { Failure, warn, warn_of_each }
import ./naming { is_same_name }
import ./rota { Tally }
import ./timetable { Session }

pub fn deal_year(carry: cli.File?, year: Year, house: Building, sessions: [Session]) -> Plan {
  claim before read_start(file, read, opened) {
    identical(file, carry) and opened == year and identical(read, house)
  }

  claim before rota.deal(given, households, opening) {
    given == sessions
      and households == house.households
      and last read_start returned start
      and identical(start.opening, opening)
  }

  claim if succeeds {
    last read_start returned start
      and last rota.deal returned dealt
      and identical(result.rota, dealt)
      and identical(result.carried, start.carried)
      and identical(door.openings(result.members), start.opening)
      and result.lists(house.households)
  }

  claim if succeeds {
    (result.carried is not none) == (carry is not none) and not result.is_amended
  }

  claim if succeeds { door.have_different_names(result.members) }
  claim rota.deal.calls.size <= 1

  Start { carried, opening } = read_start(carry, house, year)
  members = List.filled_by(opening.size, who => Member {
    name: house.households[who].name,
    opening: opening[who],
  })

  Plan { carried, members, rota: rota.deal(sessions, house.households, opening) }
}

// The tallies that were carried, if any, and the one that each household starts with.
data Start { carried: Carried?, opening: List<Tally> }

fn read_start(carry: cli.File?, house: Building, year: Year) -> Start {
  claim if succeeds { result.opening.size == house.households.size }
  claim if succeeds and carry is none {
    result.carried is none and every tally in result.opening { ledger.is_zero(tally) }
  }

  claim if succeeds and carry is some(file) {
    any io.read(path, _) returned source {
      path == file.path()
        and ledger.read(source, year - 1) returns saved
        and identical(result.carried, saved.carried())
    }
  }

  claim if succeeds and result.carried is some(carried) {
    every who, household in house.households {
      ledger.opens_with(result.opening[who], household, carried)
    }
  }

  claim if succeeds and result.carried is some(carried) {
    every household in house.households {
      if ledger.opens_with_old_tally(household, carried) { warn(:old_tally(household.name)) called }
    }
  }

  // However the tally was chosen, nobody opens with an old one unless the caretaker is warned.
  claim if succeeds and result.carried is some(carried) {
    every who, household in house.households {
      ledger.is_zero(result.opening[who])
        or ledger.is_up_to_date(result.opening[who], carried)
        or warn(:old_tally(household.name)) called
    }
  }

  file = carry
    else return Start { carried: none, opening: List.filled(house.households.size, Tally {}) }
  source = io.read(file.path()) catch e { fail Failure { message: "{e}" } }
  carried = read_ledger(file, source, year - 1, house).carried()
  Openings { tallies: opening, warnings } = ledger.openings(carried, house.households) catch e {
    fail Failure { message: "{file}: {e}" }
  }

  prove every who, household in house.households {
    ledger.is_zero(opening[who])
      or ledger.is_up_to_date(opening[who], carried)
      or ledger.opens_with_old_tally(household, carried)
  } by {
    ledger.no_old_tally_is_missed(carried, household, opening[who])
  }

  warn_of_each(warnings)
  Start { carried, opening }
}

// The file that's being amended, as it was read.
pub data Original { file: cli.File, source: List<u8>, until: time.Date }

pub fn amend_year(original: Original, year: Year, house: Building, sessions: [Session]) -> Plan {
  proved require timetable.are_in_order(sessions)
  claim rota.deal.calls.size <= 1
  claim before amendment.amend(chart, unlisted, until, given, households) {
    until == original.until
      and given == sessions
      and households == house.households
      and ledger.read(original.source, year) returns read
      and identical(read.door, chart)
      and identical(read.unlisted(), unlisted)
  }

  claim if succeeds {
    last amendment.amend returned amended
      and identical(result, amended.plan)
      and result.lists(house.households)
  }

  claim if succeeds {
    result.is_amended and door.have_different_names(result.members)
  }

  claim if succeeds {
    any amendment.amend(chart, unlisted, until, _, _) returned _ {
      every household in house.households {
        if amendment.warning_for(household, chart, unlisted, until) is some(warning) {
          warn(warning) called
        }
      }
    }
  }

  Original { file, source, until } = original
  saved = read_ledger(file, source, year, house)
  chart = door.chart_of(saved) catch e { fail Failure { message: "{file}: {e}" } }
  amended = amendment.amend(chart, saved.unlisted(), until, sessions, house.households) catch e {
    fail Failure { message: "{file}: {e}" }
  }

  warn_of_each(amended.warnings)
  amended.plan
}

// Another building's name is only a warning here, so that a renamed building can go on.
fn read_ledger(file: cli.File, source: [u8], year: Int, house: Building) -> Ledger {
  claim if succeeds {
    ledger.read(source, year) returns saved and identical(result, saved)
  }

  claim if succeeds and result.building is some(owner) and not is_same_name(owner, house.name) {
    warn(:other_building(messages.name_of(file), owner, house.name)) called
  }

  saved = ledger.read(source, year) catch e { fail Failure { message: "{file}: {e}" } }
  if saved.other_building(house.name) is some(owner) {
    warn(:other_building(messages.name_of(file), owner, house.name))
  }

  saved
}
