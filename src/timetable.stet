// Lays the building's weekly sessions and its closures over the days of a year.
import ./almanac { Day }
import ./building { Building, Closure, Slot }
import ./times { Hours }

pub data Session { day: Day, hours: Hours, is_popular: Bool, closed_for: Text? }

pub spec fn clash(a: Session, b: Session) -> Bool {
  a.day.date == b.day.date and a.hours.overlaps(b.hours)
}

pub spec fn never_clash(sessions: [Session]) -> Bool {
  every later in 0..sessions.size {
    every earlier in 0..later { not clash(sessions[earlier], sessions[later]) }
  }
}

pub spec fn shows_closures(session: Session, closures: [Closure]) -> Bool {
  (session.closed_for is not none) == any closure in closures {
    any minute in session.hours.start..session.hours.end {
      closure.when.value.has(session.day, minute)
    }
  }
}

// Says whether the session is that day's occurrence of the weekly one.
pub spec fn occurs(session: Session, slot: Slot, day: Day) -> Bool {
  slot.days.has(day.weekday)
    and session.day == day
    and session.hours == slot.hours
    and session.is_popular == slot.is_popular
}

pub spec fn has_all_on(sessions: [Session], slots: [Slot], day: Day) -> Bool {
  every slot in slots {
    if slot.days.has(day.weekday) {
      any session in sessions { occurs(session, slot, day) }
    }
  }
}

// "Has had the fewest" counts what was dealt earlier, so that has to be what takes place earlier.
pub spec fn are_in_order(sessions: [Session]) -> Bool {
  every later in 0..sessions.size {
    every earlier in 0..later { comes_before(sessions[earlier], sessions[later]) }
  }
}

spec fn comes_before(a: Session, b: Session) -> Bool {
  if a.day.date != b.day.date { return a.day.date < b.day.date }
  if a.is_popular == b.is_popular { a.hours.end <= b.hours.start } else { a.is_popular }
}

// Returns the sessions in the order that they're dealt.
pub fn sessions_of(house: Building, days: [Day]) -> List<Session> {
  proved require almanac.is_in_order(days)
  claim never_clash(result)
  claim every session in result { shows_closures(session, house.closures) }
  claim are_in_order(result)

  // None is left out, and none is invented.
  claim every day in days { has_all_on(result, house.slots, day) }
  claim every session in result {
    days.has(session.day) and any slot in house.slots { occurs(session, slot, session.day) }
  }

  var sessions = List<Session>()
  for at, day in days {
    // Sessions of different days can't clash, since all so far are on earlier dates.
    invariant if at < days.size {
      every session in sessions { session.day.date < days[at].date }
    }

    sessions.append(sessions_on(house, day))
  }

  sessions
}

fn sessions_on(house: Building, day: Day) -> List<Session> {
  claim never_clash(result)
  claim every session in result { shows_closures(session, house.closures) }
  claim are_in_order(result)
  claim has_all_on(result, house.slots, day)
  claim every session in result {
    any slot in house.slots { occurs(session, slot, day) }
  }

  var sessions = List<Session>()
  for slot in house.slots {
    if slot.days.has(day.weekday) { sessions.push(session_at(slot, day, house.closures)) }
  }

  sessions
}

fn session_at(slot: Slot, day: Day, closures: [Closure]) -> Session {
  closure = closures.first_where(closure => closure.when.value.touches(day, slot.hours))
  Session { day, hours: slot.hours, is_popular: slot.is_popular, closed_for: closure?.reason }
}
