// Amends a saved chart: keeps it through a date, and deals the rest for today's households.
import time
import unicode
import ./building { Household }
import ./door { Door, Member, Plan }
import ./ledger { Carried }
import ./rota { Entry, Outcome, Tally }
import ./times { Hours }
import ./timetable { Session }

pub type Mistake = other_sessions | ruled_out(name: Text, date: time.Date, hours: Hours)

Mistake is Shown {
  fn text(self) -> LogLine {
    match self {
      :other_sessions => "the sessions' hours, days or popularity differ from the saved chart's"
      :ruled_out(name, date, hours) => {
        advice: LogLine = "give the wish `dates`, or keep less"
        "the kept session on {date}, {hours}, is one that {name} now rules out: {advice}"
      }
    }
  }
}

// `from_carried` has the new households that open as they would in a run with --carry.
pub data Amended { plan: Plan, from_carried: List<Household> }

// A household on the saved chart, with its tally at the end of the kept sessions.
data Known { key: Text, member: Member, standing: Tally }

pub fn amend(
  saved: Door,
  until: time.Date,
  sessions: [Session],
  households: [Household],
) -> Amended {
  check_sessions(saved, sessions)
  kept_count = sessions.find_where(session => session.day.date > until) else sessions.size
  kept = saved.turns[..kept_count].map(turn => turn.outcome)
  standing = rota.keep(sessions[..kept_count], kept, door.openings(saved.members)).closing
  known = known_of(saved.members, kept, standing)

  carried = saved.carried else Carried {}
  members =
    households.map(household => member_for(household, known, carried)) + leavers(known, households)
  dealt = rota.redeal(
    sessions,
    renumbered(kept, saved.members, members),
    households,
    door.openings(members),
  )
  check_wishes(dealt.entries[..kept_count], households)
  Amended {
    plan: Plan { carried: saved.carried, members, rota: dealt, is_amended: true },
    from_carried: households.filter(household => opens_from_carried(household, known)),
  }
}

fn check_sessions(saved: Door, sessions: [Session]) {
  if saved.turns.size != sessions.size { fail Mistake.other_sessions }
  for at, turn in saved.turns {
    if not turn.is_for(sessions[at]) { fail Mistake.other_sessions }
  }
}

// Leaves out a household that an amendment added, unless a kept session names it.
fn known_of(members: [Member], kept: [Outcome], standing: [Tally]) -> List<Known> {
  var known = List<Known>()
  for who, member in members {
    if member.is_added and not kept.any(outcome => outcome.named() == who) { continue }
    known.push(Known { key: unicode.name_key(member.name), member, standing: standing[who] })
  }

  known
}

fn find(known: [Known], name: Str) -> read Known? {
  key = unicode.name_key(name)
  known.first_where(one => one.key == key)
}

fn member_for(household: Household, known: [Known], carried: Carried) -> Member {
  name = household.name
  if find(known, name) is some(own) { return Member { ..own.member, name } }
  if household.starts_like is some(other) and find(known, other) is some(like) {
    return Member { name, opening: like.standing, is_added: true }
  }

  Member { name, opening: ledger.opening_tally(carried, household), is_added: true }
}

fn opens_from_carried(household: Household, known: [Known]) -> Bool {
  find(known, household.name) is none
    and not (household.starts_like is some(other) and find(known, other) is not none)
}

fn leavers(known: [Known], households: [Household]) -> List<Member> {
  listed = households.map(household => unicode.name_key(household.name))
  known.filter(one => not listed.has(one.key)).map(one => one.member)
}

// Turns positions among the members `before` into positions among those `after`.
fn renumbered(outcomes: [Outcome], before: [Member], after: [Member]) -> List<Outcome> {
  keys = after.map(member => unicode.name_key(member.name))
  positions = before.map(member => keys.find(unicode.name_key(member.name)))
  outcomes.map(outcome => {
    who = outcome.named() else return Outcome.unclaimed
    now = positions[who] else panic("whoever a kept session names is still on the chart")
    match outcome {
      :given(_) => :given(now)
      :made_up(_) => :made_up(now)
      :lost(_) => :lost(now)
      :unclaimed => :unclaimed
    }
  })
}

// A household that has left has no wishes.
fn check_wishes(kept: [Entry], households: [Household]) {
  for entry in kept {
    who = entry.outcome.holder() else continue
    household = households.get(who) else continue
    Session { day, hours, .. } = entry.session
    if not household.accepts(day, hours) { fail Mistake.ruled_out(household.name, day.date, hours) }
  }
}
