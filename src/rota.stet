// Deals the sessions. A household is known here by its position in the building's list.
import json { Json }
import time
import ./building { Household }
import ./timetable { Session }

// A household's sessions of one kind. Those that were made up are among the ones that it has had.
pub data Count { had: Size = 0, lost: Size = 0, made_up: Size = 0 }
  where made_up <= lost, "can't have more made up than lost"

pub fn Count.owed(self) -> Size { @lost - @made_up }

pub data Tally {
  popular: Count = Count {},
  ordinary: Count = Count {},
  latest: time.Date? = none,         // The day of its latest session.
  by_time: Map<Text, Size> = Map(),  // How often it has had each weekly time.
  missed: Missed? = none,            // It's none once everything has been made up.
}

// When the sessions were that a household has lost since it was last owed nothing.
pub data Missed { latest: time.Date, by_time: Map<Text, Size> }

pub Tally is Json

fn Tally.count_for(self, session: Session) -> edit Count {
  if session.is_popular { @popular } else { @ordinary }
}

pub type Outcome =
  | given(Size)
  | made_up(Size)  // It's given in place of one that the household lost.
  | lost(Size)     // The room is closed, and it was this household's turn.
  | unclaimed      // Every household has ruled it out.

pub data Entry { session: Session, outcome: Outcome }

// There's one entry for each session, and one closing tally for each household.
pub data Rota { entries: List<Entry>, closing: List<Tally> }

pub fn deal(sessions: [Session], households: [Household], opening: [Tally]) -> Rota {
  require opening.size == households.size
  claim result.entries.map(entry => entry.session) == sessions
  claim every entry in result.entries { respects_wishes(entry, households) }
  claim is_fair(result.entries, households, opening)
  claim adds_up(opening, result.entries, result.closing)

  var entries = List<Entry>(), tallies = copy opening
  for at, session in sessions {
    invariant entries.map(entry => entry.session) == sessions[..at]
    invariant every entry in entries { respects_wishes(entry, households) }
    invariant is_fair(entries, households, opening)
    invariant adds_up(opening, entries, tallies)

    entry = Entry { session, outcome: decide(session, households, tallies) }
    record(edit tallies, entry)
    entries.push(entry)
  }

  Rota { entries, closing: tallies }
}

// Keeps the first sessions' `outcomes`, and deals the rest among `households`. Any further
// opening tallies belong to households that have left.
pub fn redeal(
  sessions: [Session],
  outcomes: [Outcome],
  households: [Household],
  opening: [Tally],
) -> Rota {
  require outcomes.size <= sessions.size, households.size <= opening.size
  claim result.entries.map(entry => entry.session) == sessions
  claim are_kept(result.entries[..outcomes.size], outcomes, opening)
  claim are_dealt_from(outcomes.size, result.entries, households, opening)
  claim adds_up(opening, result.entries, result.closing)

  kept = keep(sessions[..outcomes.size], outcomes, opening)
  rest = deal(sessions[outcomes.size..], households, kept.closing[..households.size])
  proof totals_join(opening, kept, rest, households)
  proof fairness_joins(opening, kept, rest, households)
  Rota {
    entries: kept.entries + rest.entries,
    closing: rest.closing + kept.closing[households.size..],
  }
}

// Leaves each session with the household that its outcome names, whether the room is now open or
// not.
pub fn keep(sessions: [Session], outcomes: [Outcome], opening: [Tally]) -> Rota {
  require outcomes.size == sessions.size
  claim result.entries.map(entry => entry.session) == sessions
  claim are_kept(result.entries, outcomes, opening)
  claim adds_up(opening, result.entries, result.closing)

  var entries = List<Entry>(), tallies = copy opening
  for at, session in sessions {
    invariant entries.map(entry => entry.session) == sessions[..at]
    invariant are_kept(entries, outcomes[..at], opening)
    invariant adds_up(opening, entries, tallies)

    entry = Entry { session, outcome: kept_outcome(session, outcomes[at], tallies) }
    record(edit tallies, entry)
    entries.push(entry)
  }

  Rota { entries, closing: tallies }
}

fn kept_outcome(session: Session, before: Outcome, tallies: [Tally]) -> Outcome {
  who = before.named() else return :unclaimed
  if session.closed_for is not none { return :lost(who) }
  is_owed = tallies[who].count_for(session).owed() > 0
  if before is :made_up(_) and is_owed { :made_up(who) } else { :given(who) }
}

fn decide(session: Session, households: [Household], tallies: [Tally]) -> Outcome {
  require tallies.size == households.size
  claim respects_wishes(Entry { session, outcome: result }, households)
  claim if result.holder() is some(holder) {
    (result is :made_up(_)) == (tallies[holder].count_for(session).owed() > 0)
  }

  claim if session.is_popular and result.holder() is some(holder) {
    every other in 0..households.size {
      if can_take(households[other], session) {
        (own, theirs) = (tallies[holder].popular, tallies[other].popular)
        own.had < theirs.had
          or (own.had == theirs.had
            and (own.owed() >= theirs.owed()
              or has_priority(households[holder], households[other], session)))
      }
    }
  }

  claim if result.named() is some(who) {
    every other in 0..households.size {
      (own, theirs) = (tallies[who].popular, tallies[other].popular)
      if can_take(households[other], session) {
        follows_regular_times(
          households[who],
          households[other],
          session,
          turns_ahead(own.had - theirs.had, own.owed() - theirs.owed(), session),
        )
      }
    }
  }

  first = first_in_line(session, households, tallies) else return :unclaimed
  if session.closed_for is not none { return :lost(first) }
  if tallies[first].count_for(session).owed() > 0 { :made_up(first) } else { :given(first) }
}

// A tie goes to the household that's listed first.
fn first_in_line(session: Session, households: [Household], tallies: [Tally]) -> Size? {
  require tallies.size == households.size

  // Where a regular time doesn't set two households apart, only their usual places count.
  claim if result is some(who) {
    every other in 0..households.size {
      if can_take(households[other], session)
          and not has_priority(households[who], households[other], session) {
        (own, theirs) = (place(tallies[who], session), place(tallies[other], session))
        own < theirs or (own == theirs and who <= other)
      }
    }
  }

  var first: (Size, Rank)? = none
  for at, household in households {
    invariant if first is some((who, best)) {
      who < at
        and can_take(households[who], session)
        and best == rank(households[who], tallies[who], session)
    }

    invariant every other in 0..at {
      if can_take(households[other], session) {
        theirs = rank(households[other], tallies[other], session)
        first is some((who, best)) and (best < theirs or (best == theirs and who <= other))
      }
    }

    if not household.accepts(session.day, session.hours) { continue }
    own = rank(household, tallies[at], session)
    if first is some((_, best)) and best <= own { continue }
    first = (at, own)
  }

  (try first).0
}

// A household goes ahead of its usual place at its regular time. But a popular session still never
// passes one that has had fewer. The fields are compared in order, and the lowest goes first.
data Rank { popular_had: Int, is_not_regular: Bool, usual: Place }

Rank is Ordered

fn rank(household: Household, tally: Tally, session: Session) -> Rank {
  usual = place(tally, session)
  is_regular = household.is_regular_at(session.day, session.hours)
  Rank { popular_had: usual.popular.had, is_not_regular: not is_regular, usual }
}

// A place in the line for one session. The fields are compared in order, and the lowest goes first.
data Place {
  popular: Standing,  // This only counts for a popular session.
  has_one_that_day: Bool,
  overall: Standing,
  // This is the day of the latest session, plus a day for each time that the household has had
  // this weekly time. By waiting alone, seven households would each keep one weekday for ever.
  waiting_since: Int,
}

// Having had fewer comes first, and then being owed more.
data Standing { had: Int, minus_owed: Int }

Place is Ordered
Standing is Ordered

// While the room is closed, the turns go round as if every lost session had been had. Otherwise the
// same household would lose them all.
fn standing(had: Int, owed: Int, session: Session) -> Standing {
  if session.closed_for is none {
    Standing { had, minus_owed: -owed }
  } else {
    Standing { had: had + owed, minus_owed: 0 }
  }
}

// Returns the day of the household's latest session, and how often it has had this one's weekly
// time. As in `standing`, its lost sessions count too while the room is closed.
fn Tally.history_for(self, session: Session) -> (time.Date?, Int) {
  repeats: Int = @by_time.get(weekly_time(session)) else 0
  if session.closed_for is none { return (@latest, repeats) }
  missed = @missed else return (@latest, repeats)
  latest = if @latest is some(date) and date > missed.latest { date } else { missed.latest }
  (latest, repeats + (missed.by_time.get(weekly_time(session)) else 0))
}

fn place(tally: Tally, session: Session) -> Place {
  (popular, ordinary) = (tally.popular, tally.ordinary)
  (latest, repeats) = tally.history_for(session)
  Place {
    popular: if session.is_popular {
      standing(popular.had, popular.owed(), session)
    } else {
      standing(0, 0, session)
    },
    has_one_that_day: latest == session.day.date,
    overall: standing(popular.had + ordinary.had, popular.owed() + ordinary.owed(), session),
    waiting_since: if latest is some(date) { date.day_number() + repeats } else { Int.min_value() },
  }
}

fn weekly_time(session: Session) -> Text { "{session.day.weekday.name} {session.hours}" }

fn record(edit tallies: [Tally], entry: Entry) {
  match entry.outcome {
    :given(who) => tallies[who].add_session(entry.session)
    :made_up(who) => tallies[who].make_up(entry.session)
    :lost(who) => tallies[who].lose(entry.session)
    :unclaimed => {}
  }
}

fn Tally.add_session(edit self, session: Session) {
  @count_for(session).had += 1
  @latest = session.day.date
  @by_time.get_or_insert(weekly_time(session), 0) += 1
}

fn Tally.make_up(edit self, session: Session) {
  @add_session(session)
  @count_for(session).made_up += 1
  if @popular.owed() == 0 and @ordinary.owed() == 0 { @missed = none }
}

fn Tally.lose(edit self, session: Session) {
  @count_for(session).lost += 1
  var missed = @missed.take() else Missed { latest: session.day.date, by_time: Map() }
  missed.latest = session.day.date
  missed.by_time.get_or_insert(weekly_time(session), 0) += 1
  @missed = missed
}

// Returns the household that may use the room.
pub fn Outcome.holder(self) -> Size? {
  match self {
    :given(who) | :made_up(who) => who
    :lost(_) | :unclaimed => none
  }
}

// Returns the household whose name is on the chart, even if the room is closed.
pub fn Outcome.named(self) -> Size? {
  claim every who: Size { (result == who) == (@holder() == who or self == :lost(who)) }

  match self {
    :given(who) | :made_up(who) | :lost(who) => who
    :unclaimed => none
  }
}

// The rest of this file states the rules, for the claims above.
spec fn can_take(household: Household, session: Session) -> Bool {
  household.can_take(session.day, session.hours)
}

// The session is at the household's regular time, and not at the other one's.
spec fn has_priority(household: Household, other: Household, session: Session) -> Bool {
  household.has_regular_time(session.day, session.hours)
    and not other.has_regular_time(session.day, session.hours)
}

// How many popular turns a household is ahead of another, if it has `had` more and is `owed` more.
// What's owed counts while the room is closed, and nobody is ahead for an ordinary session.
spec fn turns_ahead(had: Int, owed: Int, session: Session) -> Int {
  if not session.is_popular { 0 } else if session.closed_for is none { had } else { had + owed }
}

// The household that's `named` for a session is never `ahead` of another that can take it, and it
// has to be behind to take the other one's regular time.
spec fn follows_regular_times(
  named: Household,
  other: Household,
  session: Session,
  ahead: Int,
) -> Bool {
  if has_priority(other, named, session) { ahead < 0 } else { ahead <= 0 }
}

// A session is only given when the room is open, and only given to or lost by a household that can
// take it. It's only unclaimed if there's no such household.
spec fn respects_wishes(entry: Entry, households: [Household]) -> Bool {
  is_open = entry.session.closed_for is none
  match entry.outcome {
    :given(who) | :made_up(who) =>
      is_open and who < households.size and can_take(households[who], entry.session)
    :lost(who) => not is_open and who < households.size and can_take(households[who], entry.session)
    :unclaimed => every household in households { not can_take(household, entry.session) }
  }
}

pub spec data Recount { had: Int, lost: Int, made_up: Int }

// Counts from the opening tally and the entries, and knows nothing of the running tallies.
pub spec fn recount(opening: Tally, entries: [Entry], who: Int, is_popular: Bool) -> Recount {
  start = if is_popular { opening.popular } else { opening.ordinary }
  Recount {
    had: start.had + entries.count(
      entry => entry.session.is_popular == is_popular and entry.outcome.holder() == who
    ),
    lost: start.lost + entries.count(
      entry => entry.session.is_popular == is_popular
        and entry.outcome is :lost(loser)
        and loser == who
    ),
    made_up: start.made_up + entries.count(
      entry => entry.session.is_popular == is_popular
        and entry.outcome is :made_up(holder)
        and holder == who
    ),
  }
}

spec fn Recount.owed(self) -> Int { @lost - @made_up }

spec fn is_fair(entries: [Entry], households: [Household], opening: [Tally]) -> Bool {
  every at in 0..entries.size {
    is_fair_after(entries[..at], entries[at], households, opening)
      and puts_regulars_first(entries[..at], entries[at], households, opening)
  }
}

// A session makes up for a lost one exactly when its holder is owed one of that kind. The holder of
// a popular session has had the fewest of all who can take it, and is owed the most among those,
// apart from any that it passes at its regular time.
spec fn is_fair_after(
  earlier: [Entry],
  entry: Entry,
  households: [Household],
  opening: [Tally],
) -> Bool {
  holder = entry.outcome.holder() else return true
  if holder >= opening.size or opening.size != households.size { return false }
  own = recount(opening[holder], earlier, holder, entry.session.is_popular)
  (entry.outcome is :made_up(_)) == (own.owed() > 0) and every other in 0..households.size {
    if entry.session.is_popular and can_take(households[other], entry.session) {
      theirs = recount(opening[other], earlier, other, true)
      own.had < theirs.had
        or (own.had == theirs.had
          and (own.owed() >= theirs.owed()
            or has_priority(households[holder], households[other], entry.session)))
    }
  }
}

// This is about the household that has the session, or that loses it if it's closed.
spec fn puts_regulars_first(
  earlier: [Entry],
  entry: Entry,
  households: [Household],
  opening: [Tally],
) -> Bool {
  who = entry.outcome.named() else return true
  if who >= opening.size or opening.size != households.size { return false }
  own = recount(opening[who], earlier, who, true)
  every other in 0..households.size {
    if can_take(households[other], entry.session) {
      theirs = recount(opening[other], earlier, other, true)
      ahead = turns_ahead(own.had - theirs.had, own.owed() - theirs.owed(), entry.session)
      follows_regular_times(households[who], households[other], entry.session, ahead)
    }
  }
}

spec fn are_kept(entries: [Entry], outcomes: [Outcome], opening: [Tally]) -> Bool {
  entries.size == outcomes.size and every at in 0..entries.size {
    entries[at].outcome.named() == outcomes[at].named()
      and is_settled(entries[..at], entries[at], outcomes[at] is :made_up(_), opening)
  }
}

// The household that's named has the session if it's open, and loses it if it's closed. It makes
// up for a loss exactly when it did before and the household is still owed one of that kind.
pub spec fn is_settled(
  earlier: [Entry],
  entry: Entry,
  was_made_up: Bool,
  opening: [Tally],
) -> Bool {
  is_open = entry.session.closed_for is none
  match entry.outcome {
    :given(who) | :made_up(who) => {
      if who >= opening.size { return false }
      is_owed = recount(opening[who], earlier, who, entry.session.is_popular).owed() > 0
      is_open and (entry.outcome is :made_up(_)) == (was_made_up and is_owed)
    }
    :lost(_) => not is_open
    :unclaimed => true
  }
}

spec fn are_dealt_from(
  first: Int,
  entries: [Entry],
  households: [Household],
  opening: [Tally],
) -> Bool {
  first >= 0 and every at in first..entries.size {
    is_dealt_after(entries[..at], entries[at], households, opening)
  }
}

// The usual rules hold among `households`, and all of the earlier entries count, kept or not.
pub spec fn is_dealt_after(
  earlier: [Entry],
  entry: Entry,
  households: [Household],
  opening: [Tally],
) -> Bool {
  households.size <= opening.size
    and respects_wishes(entry, households)
    and is_fair_after(earlier, entry, households, opening[..households.size])
    and puts_regulars_first(earlier, entry, households, opening[..households.size])
}

spec fn agrees(count: Count, recounted: Recount) -> Bool {
  count.had == recounted.had and count.lost == recounted.lost and count.made_up == recounted.made_up
}

pub spec fn adds_up(opening: [Tally], entries: [Entry], closing: [Tally]) -> Bool {
  closing.size == opening.size and every who in 0..opening.size {
    agrees(closing[who].popular, recount(opening[who], entries, who, true))
      and agrees(closing[who].ordinary, recount(opening[who], entries, who, false))
  }
}

proof fn counting_goes_on(
  opening: Tally,
  middle: Tally,
  first: [Entry],
  second: [Entry],
  who: Int,
) {
  require agrees(middle.popular, recount(opening, first, who, true))
  require agrees(middle.ordinary, recount(opening, first, who, false))
  claim recount(opening, first + second, who, true) == recount(middle, second, who, true)
  claim recount(opening, first + second, who, false) == recount(middle, second, who, false)
}

proof fn totals_join(opening: [Tally], kept: Rota, rest: Rota, households: [Household]) {
  require households.size <= opening.size, adds_up(opening, kept.entries, kept.closing)
  require adds_up(kept.closing[..households.size], rest.entries, rest.closing)
  require every entry in rest.entries { respects_wishes(entry, households) }
  claim adds_up(
    opening,
    kept.entries + rest.entries,
    rest.closing + kept.closing[households.size..],
  )

  (entries, closing) = (kept.entries + rest.entries, rest.closing + kept.closing[households.size..])
  prove every who in 0..opening.size {
    agrees(closing[who].popular, recount(opening[who], entries, who, true))
      and agrees(closing[who].ordinary, recount(opening[who], entries, who, false))
  } by {
    counting_goes_on(opening[who], kept.closing[who], kept.entries, rest.entries, who)
  }
}

proof fn fairness_joins(opening: [Tally], kept: Rota, rest: Rota, households: [Household]) {
  require households.size <= opening.size, adds_up(opening, kept.entries, kept.closing)
  require is_fair(rest.entries, households, kept.closing[..households.size])
  require every entry in rest.entries { respects_wishes(entry, households) }
  claim are_dealt_from(kept.entries.size, kept.entries + rest.entries, households, opening)

  (entries, first) = (kept.entries + rest.entries, kept.entries.size)
  prove every at in first..entries.size {
    is_fair_after(entries[..at], entries[at], households, opening[..households.size])
      and puts_regulars_first(entries[..at], entries[at], households, opening[..households.size])
  } by {
    earlier = rest.entries[..at - first]
    prove every who in 0..households.size {
      recount(opening[who], entries[..at], who, true)
          == recount(kept.closing[who], earlier, who, true)
        and recount(opening[who], entries[..at], who, false)
          == recount(kept.closing[who], earlier, who, false)
    } by {
      counting_goes_on(opening[who], kept.closing[who], kept.entries, earlier, who)
    }
  }
}
