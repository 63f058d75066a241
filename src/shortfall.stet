// Finds the households that a whole year's chart leaves without laundry, though it keeps the rules.
import ./building { Household }
import ./messages { Warning, warn }
import ./rota { Entry }

pub fn warn_of_all(households: [Household], entries: [Entry]) {
  claim every who, household in households {
    if has_no_session(who, entries) { warn(:no_session(household.name)) called }
  }

  claim every who, household in households {
    if misses_ordinary_sessions(household, who, entries) {
      warn(:no_ordinary_session(household.name)) called
    }
  }

  for who, household in households {
    if warning_for(household, who, entries) is some(warning) { warn(warning) }
  }
}

// `who` is the household's position on the chart. A session that it lost doesn't count.
fn warning_for(household: Household, who: Size, entries: [Entry]) -> Warning? {
  claim (result == :no_session(household.name)) == has_no_session(who, entries)
  claim (result == :no_ordinary_session(household.name))
    == misses_ordinary_sessions(household, who, entries)

  if not entries.any(entry => entry.outcome.holder() == who) { return :no_session(household.name) }
  if entries.any(entry => not entry.session.is_popular and entry.outcome.holder() == who) {
    return none
  }

  could_have_one = entries.any(entry => {
    session = entry.session
    not session.is_popular
      and session.closed_for is none
      and household.accepts(session.day, session.hours)
  })

  if could_have_one { :no_ordinary_session(household.name) } else { none }
}

pub spec fn has_no_session(who: Int, entries: [Entry]) -> Bool {
  every entry in entries { entry.outcome.holder() != who }
}

// It only has popular sessions, though its wishes allow an ordinary one that's open.
pub spec fn misses_ordinary_sessions(household: Household, who: Int, entries: [Entry]) -> Bool {
  not has_no_session(who, entries)
    and (every entry in entries { entry.session.is_popular or entry.outcome.holder() != who })
    and any entry in entries {
      session = entry.session
      not session.is_popular
        and session.closed_for is none
        and household.can_take(session.day, session.hours)
    }
}
