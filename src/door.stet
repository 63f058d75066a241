// The chart on the door, and the form in which it's saved so that it can be amended.
import json { Json }
import time
import ./almanac { Year }
import ./building { Household, Label }
import ./ledger { Carried, Ledger }
import ./rota { Entry, Outcome, Rota, Tally }
import ./times { Minute }
import ./timetable { Session }

// A household on the chart. An outcome names it by its position among the members.
pub data Member { name: Label, opening: Tally }

pub fn openings(members: [Member]) -> List<Tally> { members.map(member => member.opening) }

// A dealt year. `carried` is none if it was dealt without --carry.
pub data Plan { carried: Carried?, members: List<Member>, rota: Rota }

pub fn Plan.names(self) -> List<Text> { @members.map(member => "{member.name}") }

// A session as it's saved. Its closure is left out, since that comes from the building file.
pub data Turn { date: time.Date, start: Minute, end: Minute, is_popular: Bool, outcome: Outcome }
  where start < end

pub data Door { carried: Carried?, members: List<Member>, turns: List<Turn> }

pub Door is Json

pub fn Turn.is_for(self, session: Session) -> Bool {
  @date == session.day.date
    and @start == session.hours.start
    and @end == session.hours.end
    and @is_popular == session.is_popular
}

fn turn_of(entry: Entry) -> Turn {
  Session { day, hours, is_popular, .. } = entry.session
  Turn { date: day.date, start: hours.start, end: hours.end, is_popular, outcome: entry.outcome }
}

pub fn Plan.to_ledger(self, year: Year, households: [Household]) -> Ledger {
  require @rota.closing.size == households.size
  proved require building.have_different_names(households)
  claim result.year == year and result.is_carried == (@carried is not none)
  claim identical(
    result.carried(),
    ledger.closed(@carried else Carried {}, households, @rota.closing),
  )

  claim result.door is some(door) and is_record_of(door, self)

  Carried { tallies, absent } = ledger.closed(@carried else Carried {}, households, @rota.closing)
  turns = @rota.entries.map(entry => turn_of(entry))
  door = Door { carried: @carried, members: @members, turns }
  Ledger { year, is_carried: @carried is not none, tallies, absent, door }
}

spec fn is_record_of(door: Door, plan: Plan) -> Bool {
  identical(door.carried, plan.carried)
    and identical(door.members, plan.members)
    and door.turns.size == plan.rota.entries.size
    and every at, entry in plan.rota.entries {
      door.turns[at].is_for(entry.session) and door.turns[at].outcome == entry.outcome
    }
}
