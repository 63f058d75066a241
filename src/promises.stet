// What a resident can count on, from the building to the dealt year. These lemmas join the claims
// of the timetable and the dealing, so that nothing is lost between the two. No code calls them.
import time
import ./almanac { Day }
import ./amendment
import ./building { Building, Slot }
import ./door { Door, Plan }
import ./ledger { Unlisted }
import ./naming { is_same_name }
import ./rota { Entry, Tally }
import ./timetable { Session }

fn dealt_year(house: Building, days: [Day], opening: [Tally]) -> List<Entry> {
  proved require almanac.is_in_order(days)

  rota.deal(timetable.sessions_of(house, days), house.households, opening).entries
}

spec fn has_room(entries: [Entry], who: Int, day: Day, minute: Int) -> Bool {
  any entry in entries {
    entry.outcome.holder() == who and entry.session.day == day and entry.session.hours.has(minute)
  }
}

spec fn is_closed(house: Building, day: Day, minute: Int) -> Bool {
  any closure in house.closures { closure.when.value.has(day, minute) }
}

pub proof fn room_is_never_shared(
  house: Building,
  days: [Day],
  opening: [Tally],
  day: Day,
  minute: Int,
  me: Int,
  neighbor: Int,
) {
  require almanac.is_in_order(days), me != neighbor
  claim if dealt_year(house, days, opening) returns entries {
    not (has_room(entries, me, day, minute) and has_room(entries, neighbor, day, minute))
  }
}

pub proof fn no_minute_is_unwanted_or_closed(
  house: Building,
  days: [Day],
  opening: [Tally],
  day: Day,
  minute: Int,
  me: Int,
) {
  require almanac.is_in_order(days), 0 <= me < house.households.size
  claim if dealt_year(house, days, opening) returns entries and has_room(entries, me, day, minute) {
    not house.households[me].rules_out(day, minute) and not is_closed(house, day, minute)
  }
}

pub proof fn no_wanted_session_stands_empty(
  house: Building,
  days: [Day],
  opening: [Tally],
  day: Day,
  slot: Slot,
) {
  require almanac.is_in_order(days),
    days.has(day),
    house.slots.has(slot),
    slot.days.has(day.weekday)
  require every minute in slot.hours.start..slot.hours.end { not is_closed(house, day, minute) }
  require any household in house.households { household.can_take(day, slot.hours) }
  claim if dealt_year(house, days, opening) returns entries {
    any entry in entries {
      timetable.occurs(entry.session, slot, day) and entry.outcome.holder() is not none
    }
  }
}

// An ordinary session at my regular time, and nobody else's, is mine unless it's closed or I ruled
// it out, whatever the tallies say.
pub proof fn my_regular_time_is_mine(
  house: Building,
  days: [Day],
  opening: [Tally],
  day: Day,
  slot: Slot,
  me: Int,
) {
  require almanac.is_in_order(days), days.has(day), 0 <= me < house.households.size
  require house.slots.has(slot), slot.days.has(day.weekday), not slot.is_popular
  require every minute in slot.hours.start..slot.hours.end { not is_closed(house, day, minute) }
  require house.households[me].can_take(day, slot.hours)
  require every who, household in house.households {
    household.has_regular_time(day, slot.hours) == (who == me)
  }

  claim if dealt_year(house, days, opening) returns entries {
    any entry in entries {
      timetable.occurs(entry.session, slot, day) and entry.outcome.holder() == me
    }
  }
}

// This asks the building, and not the session's own mark.
spec fn is_at_popular_time(house: Building, session: Session) -> Bool {
  any slot in house.slots {
    slot.is_popular and slot.days.has(session.day.weekday) and slot.hours == session.hours
  }
}

// This goes by the clock, and not by the order of dealing.
spec fn popular_had(entries: [Entry], opening: Tally, who: Int, until: Session) -> Int {
  opening.popular.had + entries.count(
    entry => entry.session.is_popular
      and entry.outcome.holder() == who
      and starts_before(entry.session, until)
  )
}

spec fn starts_before(a: Session, b: Session) -> Bool {
  a.day.date < b.day.date or (a.day.date == b.day.date and a.hours.start < b.hours.start)
}

pub proof fn nobody_with_more_goes_first(
  house: Building,
  days: [Day],
  opening: [Tally],
  at: Int,
  me: Int,
  neighbor: Int,
) {
  require almanac.is_in_order(days),
    opening.size == house.households.size,
    0 <= me < opening.size,
    0 <= neighbor < opening.size
  claim if dealt_year(house, days, opening) returns entries and entries.get(at) is some(entry) {
    session = entry.session
    if is_at_popular_time(house, session)
        and entry.outcome.holder() == neighbor
        and house.households[me].can_take(session.day, session.hours) {
      popular_had(entries, opening[neighbor], neighbor, session)
        <= popular_had(entries, opening[me], me, session)
    }
  }

  if dealt_year(house, days, opening) returns entries
      and 0 <= at < entries.size
      and entries[at].session.is_popular {
    dealt_in_order_of_time(entries, at, opening[neighbor], neighbor)
  }
}

proof fn dealt_in_order_of_time(entries: [Entry], at: Int, opening: Tally, who: Int) {
  require timetable.are_in_order(entries.map(entry => entry.session))
  require 0 <= at < entries.size, entries[at].session.is_popular
  claim popular_had(entries, opening, who, entries[at].session)
    == rota.recount(opening, entries[..at], who, true).had

  until = entries[at].session
  prove every other, entry in entries {
    if entry.session.is_popular { starts_before(entry.session, until) == (other < at) }
  }
}

fn amended_year(
  house: Building,
  days: [Day],
  chart: Door,
  unlisted: Unlisted,
  until: time.Date,
) -> Plan {
  proved require almanac.is_in_order(days), door.have_different_names(chart.members)

  amendment.amend(chart, unlisted, until, timetable.sessions_of(house, days), house.households).plan
}

pub proof fn amended_room_is_never_shared(
  house: Building,
  days: [Day],
  chart: Door,
  unlisted: Unlisted,
  until: time.Date,
  day: Day,
  minute: Int,
  me: Int,
  neighbor: Int,
) {
  require almanac.is_in_order(days), door.have_different_names(chart.members), me != neighbor
  claim if amended_year(house, days, chart, unlisted, until) returns plan {
    not (has_room(plan.rota.entries, me, day, minute)
      and has_room(plan.rota.entries, neighbor, day, minute))
  }
}

pub proof fn no_amended_minute_is_unwanted_or_closed(
  house: Building,
  days: [Day],
  chart: Door,
  unlisted: Unlisted,
  until: time.Date,
  day: Day,
  minute: Int,
  me: Int,
) {
  require almanac.is_in_order(days), door.have_different_names(chart.members)
  claim if amended_year(house, days, chart, unlisted, until) returns plan
      and has_room(plan.rota.entries, me, day, minute) {
    not is_closed(house, day, minute)
      and not (house.households.get(me) is some(household) and household.rules_out(day, minute))
  }
}

// I'm known by my name here, and the session by its date and a minute of it, and not by positions.
pub proof fn my_session_stays_mine(
  house: Building,
  days: [Day],
  chart: Door,
  unlisted: Unlisted,
  until: time.Date,
  at: Int,
  me: Int,
  minute: Int,
) {
  require almanac.is_in_order(days), door.have_different_names(chart.members)
  require 0 <= at < chart.turns.size, 0 <= me < chart.members.size
  require chart.turns[at].outcome.named() == me, chart.turns[at].date <= until
  require chart.turns[at].start <= minute < chart.turns[at].end
  claim if amended_year(house, days, chart, unlisted, until) returns plan {
    every entry in plan.rota.entries {
      if entry.session.day.date == chart.turns[at].date and entry.session.hours.has(minute) {
        entry.outcome.named() is some(who)
          and who < plan.members.size
          and is_same_name(plan.members[who].name, chart.members[me].name)
          and (entry.outcome is :lost(_)) == (entry.session.closed_for is not none)
      }
    }
  }
}
