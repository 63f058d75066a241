// Amends a saved chart: keeps it through a date, and deals the rest for today's households.
import time
import ./building { Household, Label }
import ./door { Door, Member, Plan }
import ./ledger { Carried, Opening, Unlisted }
import ./messages { Warning }
import ./naming { is_same_name, name_key }
import ./rota { Entry, Outcome, Tally }
import ./times { Hours }
import ./timetable { Session }

// A tally is stale if its household wasn't listed, and no session in this many days names it.
const days_to_go_stale = 28

pub type Mistake =
  | other_sessions
  | early_move(name: Text, last_session: time.Date)
  | ruled_out(name: Text, date: time.Date, hours: Hours)

Mistake is Shown {
  fn text(self) -> LogLine {
    match self {
      :other_sessions => "the sessions' hours, days or popularity differ from the saved chart's"
      :early_move(name, date) =>
        "an earlier amendment took out {name}, which still has sessions: keep until {date} or later"
      :ruled_out(name, date, hours) => {
        advice: LogLine = "give the wish `dates`, or keep less"
        "the kept session on {date}, {hours}, is one that {name} now rules out: {advice}"
      }
    }
  }
}

pub data Amended { plan: Plan, warnings: List<Warning> }

pub fn amend(
  chart: Door,
  unlisted: Unlisted,
  until: time.Date,
  sessions: [Session],
  households: [Household],
) -> Amended {
  proved require door.have_different_names(chart.members), building.have_different_names(households)
  proved require timetable.are_in_order(sessions)
  claim if succeeds {
    result.plan.is_amended and identical(result.plan.carried, chart.carried)
  }

  claim if succeeds {
    result.plan.rota.entries.map(entry => entry.session) == sessions
  }

  claim if succeeds { are_seated(result.plan.members, households, chart, until) }
  claim if succeeds { door.have_different_names(result.plan.members) }
  claim if succeeds { keeps_every_turn(result.plan, chart, until) }
  claim if succeeds { keeps_every_move(result.plan, chart, unlisted, households) }
  claim if succeeds { deals_the_rest(result.plan, households, until) }
  claim if succeeds {
    every entry in result.plan.rota.entries { is_wanted(entry, households) }
  }

  claim if succeeds {
    rota.adds_up(
      door.openings(result.plan.members),
      result.plan.rota.entries,
      result.plan.rota.closing,
    )
  }

  claim if succeeds {
    every household in households {
      is_warned(household, result.warnings, chart, unlisted, until)
    }
  }

  check_sessions(chart, sessions)
  check_moves(chart, unlisted, until, households)
  kept_count = count_through(until, sessions)
  kept = chart.turns[..kept_count].map(turn => turn.outcome)
  standing = rota.keep(sessions[..kept_count], kept, door.openings(chart.members)).closing

  roster = Roster { chart, unlisted, until, keys: keys_on_chart(chart, until), standing }
  Seating { members, warnings } = roster.seat_all(households)
  outcomes = renumbered(kept, chart.members, members)
  dealt = rota.redeal(sessions, outcomes, households, door.openings(members))
  check_wishes(dealt.entries[..kept_count], households)
  Amended {
    plan: Plan { carried: chart.carried, members, rota: dealt, is_amended: true },
    warnings,
  }
}

fn check_sessions(chart: Door, sessions: [Session]) {
  claim succeeds
    == (chart.turns.size == sessions.size
      and every at, turn in chart.turns { turn.is_for(sessions[at]) })

  if chart.turns.size != sessions.size { fail Mistake.other_sessions }
  for at, turn in chart.turns {
    if not turn.is_for(sessions[at]) { fail Mistake.other_sessions }
  }
}

// The refusal names the latest session, so that keeping until its date is enough for everybody.
fn check_moves(chart: Door, unlisted: Unlisted, until: time.Date, households: [Household]) {
  claim succeeds == every turn in chart.turns {
    every who, member in chart.members {
      if turn.outcome.named() == who and is_still_out(member.name, unlisted, households) {
        turn.date <= until
      }
    }
  }

  listed = households.map(household => name_key(household.name))
  is_out =
    chart.members.map(member => not listed.has(name_key(member.name)) and unlisted.has(member.name))
  theirs = chart.turns.filter(turn => turn.outcome.named() is some(who) and is_out[who])
  latest = theirs.max_by(turn => (turn.date, turn.start)) else return
  if latest.date > until and latest.outcome.named() is some(who) {
    fail Mistake.early_move(chart.members[who].name, latest.date)
  }
}

fn count_through(until: time.Date, sessions: [Session]) -> Size {
  proved require timetable.are_in_order(sessions)
  claim result <= sessions.size
  claim every at, session in sessions { (at < result) == (session.day.date <= until) }

  sessions.find_where(session => session.day.date > until) else sessions.size
}

// Returns each saved member's name key, or none if it's treated as never added.
fn keys_on_chart(chart: Door, until: time.Date) -> List<Text?> {
  claim are_keys_of(result, chart, until)

  var keys = List<Text?>()
  for who, member in chart.members {
    is_known = not member.is_added
      or chart.turns.any(turn => turn.date <= until and turn.outcome.named() == who)
    keys.push(if is_known { name_key(member.name) } else { none })
  }

  keys
}

// The households on the saved chart. `standing` has their tallies at the end of `until`.
type Roster {
  chart: read Door,
  unlisted: read Unlisted,
  until: time.Date,
  keys: List<Text?>,
  standing: List<Tally>,
}
  claim door.have_different_names(@chart.members)
  claim are_keys_of(@keys, @chart, @until)

fn Roster.find(self, name: Str) -> Size? { @keys.find(name_key(name)) }

// The members of the amended chart, and the warnings about the tallies that they go on from.
data Seating { members: List<Member>, warnings: List<Warning> }

fn Roster.seat_all(self, households: [Household]) -> Seating {
  proved require building.have_different_names(households)
  claim if succeeds { are_seated(result.members, households, @chart, @until) }
  claim if succeeds { door.have_different_names(result.members) }
  claim if succeeds {
    every household in households {
      is_warned(household, result.warnings, @chart, @unlisted, @until)
    }
  }

  var listed = List<Member>(), warnings = List<Warning>()
  for at, household in households {
    invariant listed.size == at
      and every who in 0..at { is_member_for(listed[who], households[who], @chart, @until) }

    Seat { member, warning } = @seat(household)
    listed.push(member)
    if warning is some(due) { warnings.push(due) }
  }

  warnings.sort_by(warning => warning is :stale_tally(_, _))  // Those are printed last.
  Seating { members: listed + @leavers(households), warnings }
}

data Seat { member: Member, warning: Warning? }

// A household goes on from its own tally on the chart, or else from that of the neighbor on the
// chart that it starts like, or else from what the year carried.
fn Roster.seat(self, household: Household) -> Seat {
  claim if succeeds { is_member_for(result.member, household, @chart, @until) }
  claim if succeeds {
    result.warning == warning_for(household, @chart, @unlisted, @until)
  }

  name = household.name
  if @find(name) is some(own) {
    warning: Warning? = if @is_stale(name) { :stale_tally(name, true) } else { none }
    return Seat { member: Member { ..@chart.members[own], name }, warning }
  }

  opening = if household.starts_like is some(other) and @find(other) is some(neighbor) {
    Opening { tally: @standing[neighbor], owner: other, warning: none }
  } else {
    ledger.opening_of(@chart.carried else Carried {}, household)
  }

  // A tally that's both old and stale only gets the warning for an old one.
  is_stale = opening.warning is none and opening.owner is some(owner) and @is_stale(owner)
  Seat {
    member: Member { name, opening: opening.tally, is_added: true },
    warning: if is_stale { :stale_tally(name, false) } else { opening.warning },
  }
}

fn Roster.is_stale(self, owner: Str) -> Bool {
  claim result == is_stale(owner, @chart, @unlisted, @until)

  @unlisted.has(owner) and not @is_named_lately(owner)
}

fn Roster.is_named_lately(self, name: Str) -> Bool {
  claim result == has_recent_session(name, @chart, @until)

  who = @find(name) else return false
  @chart.turns.any(
    turn => turn.outcome.named() == who
      and turn.date <= @until
      and @until.day_number() - turn.date.day_number() < days_to_go_stale
  )
}

fn Roster.leavers(self, households: [Household]) -> List<Member> {
  claim door.have_different_names(result)
  claim every member in result {
    any who, before in @chart.members {
      has_left(who, households, @chart, @until) and identical(member, before)
    }
  }

  claim every who, before in @chart.members {
    if has_left(who, households, @chart, @until) {
      any member in result { identical(member, before) }
    }
  }

  listed = households.map(household => name_key(household.name))
  var leavers = List<Member>()
  for at, member in @chart.members {
    invariant every leaver in leavers {
      any who in 0..at {
        has_left(who, households, @chart, @until) and identical(leaver, @chart.members[who])
      }
    }

    if @keys[at] is some(key) and not listed.has(key) { leavers.push(member) }
  }

  leavers
}

// Turns positions among the members `before` into positions among those `after`.
fn renumbered(outcomes: [Outcome], before: [Member], after: [Member]) -> List<Outcome> {
  claim result.size == outcomes.size
  claim every at, outcome in outcomes {
    have_same_name(outcome, before, result[at], after)
      and (outcome is :made_up(_)) == (result[at] is :made_up(_))
  }

  keys = after.map(member => name_key(member.name))
  positions = before.map(member => keys.find(name_key(member.name)))
  outcomes.map(outcome => {
    who = outcome.named() else return Outcome.unclaimed
    now = positions[who] else panic("whoever a kept session names is still on the chart")
    match outcome {
      :given(_) => :given(now)
      :made_up(_) => :made_up(now)
      :lost(_) => :lost(now)
      :unclaimed => :unclaimed
    }
  })
}

// A household that has left has no wishes.
fn check_wishes(kept: [Entry], households: [Household]) {
  claim succeeds == every entry in kept { is_wanted(entry, households) }

  for entry in kept {
    who = entry.outcome.holder() else continue
    household = households.get(who) else continue
    Session { day, hours, .. } = entry.session
    if not household.accepts(day, hours) { fail Mistake.ruled_out(household.name, day.date, hours) }
  }
}

// The rest of this file states the rules, for the claims above.
spec fn is_on_chart(who: Int, chart: Door, until: time.Date) -> Bool {
  0 <= who < chart.members.size
    and (not chart.members[who].is_added
      or any turn in chart.turns { turn.date <= until and turn.outcome.named() == who })
}

spec fn has_left(who: Int, households: [Household], chart: Door, until: time.Date) -> Bool {
  is_on_chart(who, chart, until)
    and every household in households { not is_same_name(household.name, chart.members[who].name) }
}

spec fn has_name_on_chart(name: Str, chart: Door, until: time.Date) -> Bool {
  any who, member in chart.members {
    is_on_chart(who, chart, until) and is_same_name(member.name, name)
  }
}

spec fn are_keys_of(keys: [Text?], chart: Door, until: time.Date) -> Bool {
  keys.size == chart.members.size and every who, member in chart.members {
    if is_on_chart(who, chart, until) {
      keys[who] == name_key(member.name)
    } else {
      keys[who] is none
    }
  }
}

spec fn is_from_carried(household: Household, chart: Door, until: time.Date) -> Bool {
  not has_name_on_chart(household.name, chart, until)
    and not (household.starts_like is some(other) and has_name_on_chart(other, chart, until))
}

spec fn gets_old_tally(household: Household, chart: Door, until: time.Date) -> Bool {
  is_from_carried(household, chart, until)
    and ledger.opens_with_old_tally(household, chart.carried else Carried {})
}

spec fn has_recent_session(name: Str, chart: Door, until: time.Date) -> Bool {
  any who, member in chart.members {
    is_same_name(member.name, name) and any turn in chart.turns {
      turn.outcome.named() == who
        and turn.date <= until
        and turn.date.day_number() >= until.day_number() - 27
    }
  }
}

spec fn is_stale(name: Str, chart: Door, unlisted: Unlisted, until: time.Date) -> Bool {
  ledger.is_unlisted(name, unlisted) and not has_recent_session(name, chart, until)
}

spec fn gets_stale_tally(
  household: Household,
  chart: Door,
  unlisted: Unlisted,
  until: time.Date,
) -> Bool {
  goes_on_from(household, chart, until) is some(owner) and is_stale(owner, chart, unlisted, until)
}

spec fn goes_on_from(household: Household, chart: Door, until: time.Date) -> Label? {
  (own, other) = (household.name, household.starts_like else household.name)
  if has_name_on_chart(own, chart, until) { return own }
  if has_name_on_chart(other, chart, until) { return other }
  ledger.tally_owner(household, try chart.carried)
}

pub spec fn warning_for(
  household: Household,
  chart: Door,
  unlisted: Unlisted,
  until: time.Date,
) -> Warning? {
  opaque
  name = household.name
  if gets_old_tally(household, chart, until) { return :old_tally(name) }
  if gets_stale_tally(household, chart, unlisted, until) {
    return :stale_tally(name, has_name_on_chart(name, chart, until))
  }

  if goes_on_from(household, chart, until) is none { :no_tally(name) } else { none }
}

spec fn is_warned(
  household: Household,
  warnings: [Warning],
  chart: Door,
  unlisted: Unlisted,
  until: time.Date,
) -> Bool {
  if warning_for(household, chart, unlisted, until) is some(warning) { warnings.has(warning) }
}

spec fn is_member_for(member: Member, household: Household, chart: Door, until: time.Date) -> Bool {
  member.name == household.name
    and (every who, before in chart.members {
      if is_on_chart(who, chart, until) and is_same_name(before.name, household.name) {
        identical(member.opening, before.opening) and member.is_added == before.is_added
      }
    })
    and (member.is_added or has_name_on_chart(household.name, chart, until))
    and if is_from_carried(household, chart, until) {
      ledger.opens_with(member.opening, household, chart.carried else Carried {})
    }
}

// The listed households come first. Everybody on the saved chart is still there with the same
// opening tally, and nobody else is.
spec fn are_seated(
  members: [Member],
  households: [Household],
  chart: Door,
  until: time.Date,
) -> Bool {
  households.size <= members.size
    and (every who, household in households {
      is_member_for(members[who], household, chart, until)
    })
    and (every who, before in chart.members {
      if is_on_chart(who, chart, until) {
        any member in members {
          is_same_name(member.name, before.name) and identical(member.opening, before.opening)
        }
      }
    })
    and every at in households.size..members.size {
      any who, before in chart.members {
        is_on_chart(who, chart, until) and identical(members[at], before)
      }
    }
}

spec fn have_same_name(
  outcome: Outcome,
  members: [Member],
  other: Outcome,
  others: [Member],
) -> Bool {
  who = outcome.named() else return other is :unclaimed
  other.named() is some(now)
    and who < members.size
    and now < others.size
    and is_same_name(members[who].name, others[now].name)
}

// Through `until`, each session has the name that it had, and that household loses it exactly when
// it's closed. It makes up for a loss exactly when it did before and one of its kind is still owed.
spec fn keeps_every_turn(plan: Plan, chart: Door, until: time.Date) -> Bool {
  entries = plan.rota.entries
  chart.turns.size == entries.size and every at, turn in chart.turns {
    turn.is_for(entries[at].session)
      and if turn.date <= until {
        have_same_name(turn.outcome, chart.members, entries[at].outcome, plan.members)
          and rota.is_settled(
            entries[..at],
            entries[at],
            turn.outcome is :made_up(_),
            door.openings(plan.members),
          )
      }
  }
}

spec fn is_still_out(name: Str, unlisted: Unlisted, households: [Household]) -> Bool {
  ledger.is_unlisted(name, unlisted)
    and every household in households { not is_same_name(household.name, name) }
}

// Whatever the date is, a household that was taken out keeps all its sessions unless it's listed.
spec fn keeps_every_move(
  plan: Plan,
  chart: Door,
  unlisted: Unlisted,
  households: [Household],
) -> Bool {
  chart.turns.size == plan.rota.entries.size and every at, turn in chart.turns {
    every who, member in chart.members {
      if turn.outcome.named() == who and is_still_out(member.name, unlisted, households) {
        have_same_name(turn.outcome, chart.members, plan.rota.entries[at].outcome, plan.members)
      }
    }
  }
}

spec fn deals_the_rest(plan: Plan, households: [Household], until: time.Date) -> Bool {
  entries = plan.rota.entries
  every at, entry in entries {
    if entry.session.day.date > until {
      rota.is_dealt_after(entries[..at], entry, households, door.openings(plan.members))
    }
  }
}

spec fn is_wanted(entry: Entry, households: [Household]) -> Bool {
  if entry.outcome.holder() is some(who) and who < households.size {
    households[who].can_take(entry.session.day, entry.session.hours)
  }
}
