// The chart on the door, and the form in which it's saved so that it can be amended.
import json { Json }
import time
import ./almanac { Day, Weekday, Year }
import ./building { Household, Label }
import ./ledger { Carried, Ledger }
import ./naming { is_same_name }
import ./rota { Entry, Outcome, Rota, Tally }
import ./spellings
import ./times { Hours, Minute }
import ./timetable { Session }

// A household on the chart. An outcome names it by its position among the members.
pub data Member {
  name: Label,
  opening: Tally,
  is_added: Bool = false,  // An amendment added it.
}

pub fn openings(members: [Member]) -> List<Tally> { members.map(member => member.opening) }

fn names_of(members: [Member]) -> List<Text> { members.map(member => "{member.name}") }

pub spec fn have_different_names(members: [Member]) -> Bool {
  naming.are_different(names_of(members))
}

// A dealt year. `carried` is none if it was dealt without --carry. The members are the listed
// households in their order, and then any that have left during the year.
pub data Plan { carried: Carried?, members: List<Member>, rota: Rota, is_amended: Bool = false }

pub spec fn Plan.lists(self, households: [Household]) -> Bool {
  households.size <= @members.size
    and every who, household in households { @members[who].name == household.name }
}

pub fn Plan.names(self) -> List<Text> { names_of(@members) }

// A session as it's saved. Its closure is left out, since that comes from the building file.
pub data Turn { date: time.Date, start: Minute, end: Minute, is_popular: Bool, outcome: Outcome }
  where start < end

pub data Door { carried: Carried?, members: List<Member>, turns: List<Turn>, is_amended: Bool }

pub Door is Json

pub fn Turn.is_for(self, session: Session) -> Bool {
  claim result
    == ((@date, Hours { start: @start, end: @end }, @is_popular)
      == (session.day.date, session.hours, session.is_popular))

  @date == session.day.date
    and @start == session.hours.start
    and @end == session.hours.end
    and @is_popular == session.is_popular
}

fn turn_of(entry: Entry) -> Turn {
  Session { day, hours, is_popular, .. } = entry.session
  Turn { date: day.date, start: hours.start, end: hours.end, is_popular, outcome: entry.outcome }
}

pub fn Plan.to_ledger(self, year: Year, building_name: Label, households: [Household]) -> Ledger {
  require @members.size == @rota.closing.size
  proved require building.have_different_names(households), @lists(households)
  proved require have_different_names(@members)
  claim result.year == year and result.is_carried == (@carried is not none)
  claim result.building == building_name
  claim identical(
    result.carried(),
    ledger.handed_on(
      @carried_with_leavers(households.size),
      households,
      @rota.closing[..households.size],
    ),
  )

  // Each member's closing tally is saved, and it's old next year exactly if the household has left.
  claim every who, member in @members {
    identical(result.tallies.get(member.name), @rota.closing[who])
      and ledger.is_old(member.name, result.carried()) == (who >= households.size)
  }

  // Those that left in earlier years keep theirs.
  claim every name: Text {
    (any member in @members { is_same_name(member.name, name) })
      or identical(result.tallies.get(name), (@carried else Carried {}).tallies.get(name))
  }

  claim result.door is some(door) and is_record_of(door, self)

  listed = households.size
  Carried { tallies, absent } =
    ledger.handed_on(@carried_with_leavers(listed), households, @rota.closing[..listed])

  // Listed or not, each member has a tally under its own spelling.
  prove every who, member in @members { identical(tallies.get(member.name), @rota.closing[who]) }

  turns = @rota.entries.map(entry => turn_of(entry))
  door = Door { carried: @carried, members: @members, turns, is_amended: @is_amended }
  Ledger { year, building: building_name, is_carried: @carried is not none, tallies, absent, door }
}

// Those that left during the year are handed on like those that left before it.
fn Plan.carried_with_leavers(self, listed: Size) -> Carried {
  require listed <= @members.size == @rota.closing.size
  proved require have_different_names(@members)

  carried = @carried else Carried {}
  leavers = names_of(@members[listed..])
  Carried { ..carried, tallies: ledger.updated(carried.tallies, leavers, @rota.closing[listed..]) }
}

spec fn is_record_of(door: Door, plan: Plan) -> Bool {
  identical(door.carried, plan.carried)
    and identical(door.members, plan.members)
    and door.is_amended == plan.is_amended
    and door.turns.size == plan.rota.entries.size
    and every at, entry in plan.rota.entries {
      door.turns[at].is_for(entry.session) and door.turns[at].outcome == entry.outcome
    }
}

pub type Mistake = no_chart | two_spellings(Text) | damaged

Mistake is Shown {
  fn text(self) -> LogLine {
    match self {
      :no_chart => "an earlier version saved this without its chart: deal and save the year again"
      :two_spellings(name) =>
        "this chart has two spellings of {name}, so it can be carried but not amended"
      :damaged => "this file is damaged: its chart doesn't add up to its tallies"
    }
  }
}

// Returns the chart that was saved, if it can be amended.
pub fn chart_of(saved: Ledger) -> Door {
  claim if succeeds {
    identical(saved.door, result) and saved.is_carried == (result.carried is not none)
  }

  claim if succeeds { have_different_names(result.members) }

  door = saved.door else fail Mistake.no_chart
  if naming.first_repeat(names_of(door.members)) is some(name) {
    if spellings.was_own_household(name, saved.tallies) { fail Mistake.two_spellings(name) }
    fail Mistake.damaged
  }

  if not door.is_well_formed(saved.year) or not door.adds_up_to(saved) { fail Mistake.damaged }
  door
}

fn Door.is_well_formed(self, year: Year) -> Bool {
  tallies = openings(@members) + (@carried else Carried {}).tallies.values()
  @turns.all(turn => turn.outcome.named() is not some(who) or who < @members.size)
    and not tallies.any(tally => ledger.has_impossible_count(tally, year))
}

// Most damage to a chart leaves it readable, but then it no longer gives the saved tallies.
fn Door.adds_up_to(self, saved: Ledger) -> Bool {
  proved require have_different_names(@members)

  sessions = @turns.map(turn => turn.session())
  closing = rota.keep(sessions, @turns.map(turn => turn.outcome), openings(@members)).closing
  carried = (@carried else Carried {}).tallies
  var expected = ledger.updated(carried, names_of(@members), closing)
  spellings.add_left_behind(edit expected, carried, saved.tallies)
  saved.is_carried == (@carried is not none) and saved.tallies == expected
}

// This is only for counting. It's closed if somebody lost it, and gives no reason.
fn Turn.session(self) -> Session {
  Session {
    day: Day { date: @date, weekday: Weekday.all[@date.weekday() - 1], week: @date.iso_week().1 },
    hours: Hours { start: @start, end: @end },
    is_popular: @is_popular,
    closed_for: if @outcome is :lost(_) { "" } else { none },
  }
}
