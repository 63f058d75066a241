// What the caretaker supplies: session times, closures, and each household's wishes.
import format
import json { Json }
import unicode
import ./almanac { Day, Weekday }
import ./naming
import ./times { Hours, Weekdays, Weeks, When }

// Text that goes on the chart.
pub type Label = Text where is_label(it), "must be one line of text that isn't blank"

fn is_label(text: Str) -> Bool {
  not unicode.trim(text).is_empty() and not text.chars.any(char => char.is_unsafe_to_print())
}

// A session that comes back every week.
pub data Slot {
  hours: Hours,
  days: Weekdays = [:monday, :tuesday, :wednesday, :thursday, :friday, :saturday, :sunday],
  is_popular: Bool = false,
}

pub data Closure { when: format.Flat<When>, reason: Label }

pub data Household {
  name: Label,
  weeks: Weeks? = none,
  never: List<When> = [],
  regular: List<When> = [],    // It goes first at these times.
  starts_like: Label? = none,  // If it wasn't there last year, it copies this household's tally.
}

data File {
  name: Label,
  sessions: List<Slot>,
  closures: List<Closure> = [],
  households: List<Household>,
}

pub Slot is Json { is_popular as "popular" }
pub Closure is Json
File is Json

pub fn names_of(households: [Household]) -> List<Text> {
  households.map(household => "{household.name}")
}

pub fn Household.accepts(self, day: Day, hours: Hours) -> Bool {
  claim result == @can_take(day, hours)

  if @weeks is some(weeks) and weeks != Weeks.of(day) { return false }
  not @never.any(when => when.touches(day, hours))
}

pub spec fn Household.rules_out(self, day: Day, minute: Int) -> Bool {
  (@weeks is some(weeks) and not weeks.has(day)) or any when in @never { when.has(day, minute) }
}

pub spec fn Household.can_take(self, day: Day, hours: Hours) -> Bool {
  every minute in hours.start..hours.end { not @rules_out(day, minute) }
}

pub fn Household.is_regular_at(self, day: Day, hours: Hours) -> Bool {
  claim result == @has_regular_time(day, hours)

  @regular.any(when => when.touches(day, hours))
}

pub spec fn Household.has_regular_time(self, day: Day, hours: Hours) -> Bool {
  any when in @regular {
    any minute in hours.start..hours.end { when.has(day, minute) }
  }
}

pub type Building {
  pub readonly name: Label,
  // These are in the order that a day is dealt. The popular ones come first, so that the ordinary
  // ones can go to households that don't have that day's evening.
  pub readonly slots: List<Slot>,
  pub readonly closures: List<Closure>,
  pub readonly households: List<Household>,
}
  claim are_apart(@slots)
  claim are_in_dealing_order(@slots)
  claim have_different_names(@households)

pub spec fn are_apart(slots: [Slot]) -> Bool {
  every later in 0..slots.size {
    every earlier in 0..later { not collide(slots[earlier], slots[later]) }
  }
}

spec fn collide(a: Slot, b: Slot) -> Bool {
  (any day in a.days { b.days.has(day) })
    and any minute in a.hours.start..a.hours.end { b.hours.has(minute) }
}

pub spec fn are_in_dealing_order(slots: [Slot]) -> Bool {
  every later in 0..slots.size {
    every earlier in 0..later {
      (a, b) = (slots[earlier], slots[later])
      if a.is_popular == b.is_popular { a.hours.start <= b.hours.start } else { a.is_popular }
    }
  }
}

pub spec fn have_different_names(households: [Household]) -> Bool {
  naming.are_different(names_of(households))
}

// Returns a day on which the two would need the room at the same time.
fn shared_day(a: Slot, b: Slot) -> Weekday? {
  claim (result is not none) == collide(a, b)

  if not a.hours.overlaps(b.hours) { return none }
  a.days.first_where(day => b.days.has(day))
}

pub type Mistake = no_sessions | no_households | overlap(Weekday, Hours, Hours) | same_name(Text)

Mistake is Shown {
  fn text(self) -> LogLine {
    match self {
      :no_sessions => "there are no sessions"
      :no_households => "there are no households"
      :overlap(day, a, b) => "the sessions {a} and {b} overlap on {day.name}s"
      :same_name(name) => "two households are called {name}"
    }
  }
}

pub fn read(source: [u8]) -> Building {
  claim if succeeds { is_built_from(result, json.decode_strict<File>(source)) }
  claim if json.decode_strict<File>(source) returns file { succeeds == is_valid(file) }

  File { name, sessions, closures, households } = json.decode_strict<File>(source)
  if sessions.is_empty() { fail Mistake.no_sessions }
  if households.is_empty() { fail Mistake.no_households }
  slots = sessions.sorted_by(slot => (not slot.is_popular, slot.hours.start))
  check_slots(slots)
  if naming.first_repeat(names_of(households)) is some(repeat) { fail Mistake.same_name(repeat) }
  Building { name, slots, closures, households }
}

// Nothing that the caretaker wrote is dropped, added or changed.
spec fn is_built_from(house: Building, file: File) -> Bool {
  house.name == file.name
    and is_permutation(house.slots, file.sessions)
    and house.closures == file.closures
    and house.households == file.households
}

spec fn is_valid(file: File) -> Bool {
  file.sessions.size > 0
    and file.households.size > 0
    and are_apart(file.sessions)
    and have_different_names(file.households)
}

fn check_slots(slots: [Slot]) {
  claim succeeds == are_apart(slots)

  for at, later in slots {
    for earlier in slots[..at] {
      if shared_day(earlier, later) is some(day) {
        fail Mistake.overlap(day, earlier.hours, later.hours)
      }
    }
  }
}
