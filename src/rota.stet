// Deals the sessions. A household is known here by its position in the building's list.
import time
import ./building { Household }
import ./times
import ./timetable { Session }

pub data Count { had: Size = 0 }

pub data Tally {
  popular: Count = Count {},
  ordinary: Count = Count {},
  latest: time.Date? = none,         // The day of its latest session.
  by_time: Map<Text, Size> = Map(),  // How often it has had each weekly time.
}

pub type Outcome = given(Size) | free | closed
pub data Entry { session: Session, outcome: Outcome }

// There's one entry for each session, and one closing tally for each household.
pub data Rota { entries: List<Entry>, closing: List<Tally> }

pub fn deal(sessions: [Session], households: [Household], opening: [Tally]) -> Rota {
  require opening.size == households.size
  claim result.entries.map(entry => entry.session) == sessions
  claim every entry in result.entries { respects_wishes(entry, households) }
  claim is_fair(result.entries, households, opening)
  claim adds_up(opening, result.entries, result.closing)

  var entries = List<Entry>(), tallies = copy opening
  for at, session in sessions {
    invariant entries.map(entry => entry.session) == sessions[..at]
    invariant every entry in entries { respects_wishes(entry, households) }
    invariant is_fair(entries, households, opening)
    invariant adds_up(opening, entries, tallies)

    entry = Entry { session, outcome: decide(session, households, tallies) }
    record(edit tallies, entry)
    entries.push(entry)
  }

  Rota { entries, closing: tallies }
}

fn decide(session: Session, households: [Household], tallies: [Tally]) -> Outcome {
  require tallies.size == households.size
  claim respects_wishes(Entry { session, outcome: result }, households)
  claim if session.is_popular and result.holder() is some(holder) {
    every other in 0..households.size {
      if can_take(households[other], session) {
        tallies[holder].popular.had <= tallies[other].popular.had
      }
    }
  }

  if session.closed_for is not none { return :closed }
  first = first_in_line(session, households, tallies) else return :free
  :given(first)
}

// A tie goes to the household that's listed first.
fn first_in_line(session: Session, households: [Household], tallies: [Tally]) -> Size? {
  var first: Size? = none
  for at, household in households {
    if not household.accepts(session.day, session.hours) { continue }
    if first is some(leader) and place(tallies[leader], session) <= place(tallies[at], session) {
      continue
    }

    first = at
  }

  first
}

// A place in the line for one session. The fields are compared in order, and the lowest goes first.
data Place {
  popular_sessions: Int,  // This only counts for a popular session.
  has_one_that_day: Bool,
  all_sessions: Int,
  // This is the day of the latest session, plus a day for each time that the household has had
  // this weekly time. By waiting alone, seven households would each keep one weekday for ever.
  waiting_since: Int,
}

Place is Ordered

fn place(tally: Tally, session: Session) -> Place {
  repeats = tally.by_time.get(weekly_time(session)) else 0
  Place {
    popular_sessions: if session.is_popular { tally.popular.had } else { 0 },
    has_one_that_day: tally.latest == session.day.date,
    all_sessions: tally.popular.had + tally.ordinary.had,
    waiting_since: if tally.latest is some(date) {
      date.day_number() + repeats
    } else {
      Int.min_value()
    },
  }
}

fn weekly_time(session: Session) -> Text { "{session.day.weekday.name} {session.hours}" }

fn record(edit tallies: [Tally], entry: Entry) {
  :given(holder) = entry.outcome else return
  edit tally = tallies[holder]
  if entry.session.is_popular { tally.popular.had += 1 } else { tally.ordinary.had += 1 }
  tally.latest = entry.session.day.date
  tally.by_time.get_or_insert(weekly_time(entry.session), 0) += 1
}

// The rest of this file states the rules, for the claims above.
spec fn Outcome.holder(self) -> Size? {
  match self {
    :given(holder) => holder
    :free | :closed => none
  }
}

spec fn can_take(household: Household, session: Session) -> Bool {
  (household.weeks is none or household.weeks == times.Weeks.of(session.day))
    and every when in household.never { not when.touches(session.day, session.hours) }
}

// A session is only given when the room is open, and to a household that can take it. It's only
// left free if there's no such household.
spec fn respects_wishes(entry: Entry, households: [Household]) -> Bool {
  is_open = entry.session.closed_for is none
  match entry.outcome {
    :given(holder) =>
      is_open and holder < households.size and can_take(households[holder], entry.session)
    :free => is_open and every household in households { not can_take(household, entry.session) }
    :closed => not is_open
  }
}

spec fn had(entries: [Entry], who: Int, is_popular: Bool) -> Int {
  entries.count(entry => entry.outcome.holder() == who and entry.session.is_popular == is_popular)
}

// Whoever gets a popular session has had no more of them than anyone else who can take it. That's
// counted from the opening tallies and the earlier entries, and not from the running tallies.
spec fn is_fair(entries: [Entry], households: [Household], opening: [Tally]) -> Bool {
  every at in 0..entries.size {
    is_fair_after(entries[..at], entries[at], households, opening)
  }
}

spec fn is_fair_after(
  earlier: [Entry],
  entry: Entry,
  households: [Household],
  opening: [Tally],
) -> Bool {
  if not entry.session.is_popular { return true }
  holder = entry.outcome.holder() else return true
  holder < opening.size and opening.size == households.size and every other in 0..households.size {
    if can_take(households[other], entry.session) {
      opening[holder].popular.had + had(earlier, holder, true)
        <= opening[other].popular.had + had(earlier, other, true)
    }
  }
}

spec fn adds_up(opening: [Tally], entries: [Entry], closing: [Tally]) -> Bool {
  closing.size == opening.size and every who in 0..opening.size {
    closing[who].popular.had == opening[who].popular.had + had(entries, who, true)
      and closing[who].ordinary.had == opening[who].ordinary.had + had(entries, who, false)
  }
}
