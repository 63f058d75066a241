// Finds the households that a whole year's chart leaves without laundry, though it keeps the rules.
import ./building { Household }
import ./rota { Entry }

pub type Shortfall = no_session | no_ordinary_session

// `who` is the household's position on the chart. A session that it lost doesn't count.
pub fn of(household: Household, who: Size, entries: [Entry]) -> Shortfall? {
  claim (result == :no_session) == has_no_session(who, entries)
  claim (result == :no_ordinary_session) == misses_ordinary_sessions(household, who, entries)

  if not entries.any(entry => entry.outcome.holder() == who) { return :no_session }
  if entries.any(entry => not entry.session.is_popular and entry.outcome.holder() == who) {
    return none
  }

  could_have_one = entries.any(entry => {
    session = entry.session
    not session.is_popular
      and session.closed_for is none
      and household.accepts(session.day, session.hours)
  })

  if could_have_one { :no_ordinary_session } else { none }
}

pub spec fn has_no_session(who: Int, entries: [Entry]) -> Bool {
  every entry in entries { entry.outcome.holder() != who }
}

// It only has popular sessions, though its wishes allow an ordinary one that's open.
pub spec fn misses_ordinary_sessions(household: Household, who: Int, entries: [Entry]) -> Bool {
  not has_no_session(who, entries)
    and (every entry in entries { entry.session.is_popular or entry.outcome.holder() != who })
    and any entry in entries {
      session = entry.session
      not session.is_popular
        and session.closed_for is none
        and household.can_take(session.day, session.hours)
    }
}
