// The tallies that one year hands to the next.
import json { Json }
import ./almanac { Year }
import ./building { Household, Label }
import ./door { Door }
import ./messages { Warning }
import ./naming { is_same_name, name_key }
import ./rota { Count, Tally }
import ./spellings { is_marked_absent, stands_for }

// The tallies at the end of a year, by household. Those of households that have left are kept.
pub data Ledger {
  year: Year,
  building: Label? = none,   // The building's name. Older files don't have it.
  is_carried: Bool = false,  // The year was dealt with --carry. Older files don't say.
  tallies: Map<Text, Tally>,
  absent: List<Text> = [],  // Who has a tally but wasn't in the building. Older files don't say.
  door: Door? = none,       // The year's chart. Older files don't have it.
}

pub Ledger is Json { is_saved = true }

// The part of a ledger that the next year opens from.
pub data Carried { tallies: Map<Text, Tally> = Map(), absent: List<Text> = [] }

pub fn Ledger.carried(self) -> Carried { Carried { tallies: @tallies, absent: @absent } }

// The households that have a tally in a ledger, but weren't in the building file when it was saved.
// Their tallies only count as old once that ledger is carried into the next year.
pub data Unlisted { year_end: Carried }

pub fn Ledger.unlisted(self) -> Unlisted { Unlisted { year_end: @carried() } }

pub fn Unlisted.has(self, name: Str) -> Bool {
  claim result == is_unlisted(name, self)

  spellings.find(@year_end, name) is some(spelling) and spelling.is_absent
}

pub spec fn is_unlisted(name: Str, unlisted: Unlisted) -> Bool { is_old(name, unlisted.year_end) }

pub fn Ledger.is_amended(self) -> Bool { @door is some(chart) and chart.is_amended }

// Returns the name that it was saved under, if that's known and isn't `name`.
pub fn Ledger.other_building(self, name: Str) -> Label? {
  claim (result is not none) == (@building is some(owner) and not is_same_name(owner, name))
  claim result is none or result == @building

  owner = try @building
  if name_key(owner) == name_key(name) { none } else { owner }
}

pub type Mistake =
  | wrong_year(found: Int, needed: Int)
  | impossible_count(Text)
  | nobody_to_start_like(newcomer: Text, other: Text)

Mistake is Shown {
  fn text(self) -> LogLine {
    match self {
      :wrong_year(found, needed) => "these are the tallies of {found}, and not of {needed}"
      :impossible_count(name) =>
        "the tally of {name} has more sessions than there has been time for"
      :nobody_to_start_like(newcomer, other) =>
        "there's no tally of {other} for {newcomer} to start like"
    }
  }
}

pub fn Ledger.to_text(self) -> Text {
  claim json.decode_strict<Ledger>(result) == self
  claim json.spells(result, self)

  json.encode(self)
}

// Reads the tallies at the end of `year`. Those of any other would skip a year or count one twice.
pub fn read(source: [u8], year: Int) -> Ledger {
  claim if succeeds {
    result == json.decode_strict<Ledger>(source) and result.year == year
  }

  claim every saved: Ledger {
    if json.spells(source, saved) and saved.year == year and is_possible(saved) {
      succeeds and result == saved
    }
  }

  ledger = json.decode_strict<Ledger>(source)
  if ledger.year != year { fail Mistake.wrong_year(ledger.year, year) }

  for name, tally in ledger.tallies {
    if has_impossible_count(tally, ledger.year) { fail Mistake.impossible_count(name) }
  }

  ledger
}

// A session takes a minute at least. Refusing more keeps the sums far from overflowing.
pub fn has_impossible_count(tally: Tally, year: Year) -> Bool {
  most = year * 366 * 24 * 60
  counts = [tally.popular.had, tally.popular.lost, tally.ordinary.had, tally.ordinary.lost]
  counts.any(count => count > most)
    or tally.by_time.any((_, count) => count > most)
    or (tally.missed is some(missed) and missed.by_time.any((_, count) => count > most))
}

// No count is above one session for every minute since the year 1.
pub spec fn is_possible(ledger: Ledger) -> Bool {
  minutes = ledger.year * 366 * 24 * 60
  every _, tally in ledger.tallies {
    max(tally.popular.had, tally.popular.lost) <= minutes
      and max(tally.ordinary.had, tally.ordinary.lost) <= minutes
      and (every _, count in tally.by_time { count <= minutes })
      and if tally.missed is some(missed) {
        every _, count in missed.by_time { count <= minutes }
      }
  }
}

pub proof fn reads_back(saved: Ledger) {
  require is_possible(saved)
  claim if saved.to_text() returns text { read(text, saved.year) == saved }
}

// The tally that each household starts the year with, and the warnings about those.
pub data Openings { tallies: List<Tally>, warnings: List<Warning> }

pub fn openings(carried: Carried, households: [Household]) -> Openings {
  claim fails == any household in households { has_nobody_to_start_like(household, carried) }
  claim if succeeds {
    result.tallies.size == households.size
      and every who, household in households { opens_with(result.tallies[who], household, carried) }
  }

  claim if succeeds {
    every household in households {
      if opens_with_old_tally(household, carried) {
        result.warnings.has(:old_tally(household.name))
      }
    }
  }

  var tallies = List<Tally>(), warnings = List<Warning>()
  for household in households {
    Opening { tally, warning, .. } = opening_of(carried, household)
    tallies.push(tally)
    if warning is some(due) { warnings.push(due) }
  }

  Openings { tallies, warnings }
}

// A household's first tally of the year, and whose it was. Zero has no owner.
pub data Opening { tally: Tally, owner: Label?, warning: Warning? }

pub fn opening_of(carried: Carried, household: Household) -> Opening {
  claim fails == has_nobody_to_start_like(household, carried)
  claim if succeeds {
    opens_with(result.tally, household, carried) and result.owner == tally_owner(household, carried)
  }

  claim if succeeds {
    if opens_with_old_tally(household, carried) {
      result.warning == :old_tally(household.name)
    } else if not has_tally(household.name, carried.tallies) and household.starts_like is none {
      result.warning == :no_tally(household.name)
    } else {
      result.warning is none
    }
  }

  name = household.name
  var owner = name, found = spellings.find(carried, name)
  is_staying = found is some(own) and not own.is_absent
  if not is_staying and household.starts_like is some(other) {
    owner = other
    found = spellings.find(carried, other) else fail Mistake.nobody_to_start_like(name, other)
  }

  spelling = found else return Opening { tally: Tally {}, owner: none, warning: :no_tally(name) }
  warning: Warning? = if spelling.is_absent { :old_tally(name) } else { none }
  Opening { tally: carried.tallies[spelling.text], owner, warning }
}

spec fn has_nobody_to_start_like(household: Household, carried: Carried) -> Bool {
  not stays(household, carried)
    and household.starts_like is some(other)
    and not has_tally(other, carried.tallies)
}

pub spec fn tally_owner(household: Household, carried: Carried) -> Label? {
  own = household.name
  owner = if stays(household, carried) { own } else { household.starts_like else own }
  if has_tally(owner, carried.tallies) { owner } else { none }
}

// A household that stays keeps its tally. Any other takes that of the one that it starts like, or
// else its own old one, or else zero.
pub spec fn opens_with(tally: Tally, household: Household, carried: Carried) -> Bool {
  own = household.name
  if stays(household, carried) { return is_tally_of(tally, own, carried) }
  if household.starts_like is some(other) { return is_tally_of(tally, other, carried) }
  if is_old(own, carried) { is_tally_of(tally, own, carried) } else { is_zero(tally) }
}

pub spec fn stays(household: Household, carried: Carried) -> Bool {
  has_tally(household.name, carried.tallies) and not is_old(household.name, carried)
}

// A tally is old if its household wasn't in the building when the ledger's year was dealt.
pub spec fn is_old(name: Str, carried: Carried) -> Bool {
  has_tally(name, carried.tallies) and every spelling, _ in carried.tallies {
    if is_same_name(spelling, name) { is_marked_absent(spelling, carried) }
  }
}

pub spec fn opens_with_old_tally(household: Household, carried: Carried) -> Bool {
  not stays(household, carried) and is_old(household.starts_like else household.name, carried)
}

pub spec fn is_up_to_date(tally: Tally, carried: Carried) -> Bool {
  any name, own in carried.tallies {
    identical(own, tally) and not is_marked_absent(name, carried)
  }
}

pub spec fn has_tally(name: Str, carried: Map<Text, Tally>) -> Bool {
  any spelling, _ in carried { is_same_name(spelling, name) }
}

pub spec fn is_tally_of(tally: Tally, name: Str, carried: Carried) -> Bool {
  if carried.tallies.has(name) and stands_for(name, name, carried) {
    return identical(carried.tallies.get(name), tally)
  }

  any spelling, own in carried.tallies {
    stands_for(spelling, name, carried) and identical(own, tally)
  }
}

// This is spelled out, since `Tally {}` would follow a slip in the defaults.
pub spec fn is_zero(tally: Tally) -> Bool {
  zero = Count { had: 0, lost: 0, made_up: 0 }
  tally.popular == zero
    and tally.ordinary == zero
    and tally.latest is none
    and tally.by_time.is_empty()
    and tally.missed is none
}

pub proof fn no_old_tally_is_missed(carried: Carried, household: Household, tally: Tally) {
  require opens_with(tally, household, carried)
  claim is_zero(tally) or is_up_to_date(tally, carried) or opens_with_old_tally(household, carried)
}

// Returns what a year hands to the next.
pub fn handed_on(carried: Carried, households: [Household], closing: [Tally]) -> Carried {
  require closing.size == households.size
  proved require building.have_different_names(households)
  claim identical(result.tallies, updated(carried.tallies, building.names_of(households), closing))
  claim every name: Text {
    is_listed = any household in households { is_same_name(household.name, name) }
    is_old(name, result) == (has_tally(name, result.tallies) and not is_listed)
  }

  tallies = updated(carried.tallies, building.names_of(households), closing)
  absent = tallies.keys().filter(name => not households.any(household => household.name == name))
  Carried { tallies, absent }
}

// Returns the carried tallies, with those of `names` brought up to date and under those spellings.
pub fn updated(carried: Map<Text, Tally>, names: [Text], closing: [Tally]) -> Map<Text, Tally> {
  require closing.size == names.size
  proved require naming.are_different(names)
  claim every who, name in names { identical(result.get(name), closing[who]) }
  claim every other: Text {
    names.any(name => is_same_name(name, other)) or identical(result.get(other), carried.get(other))
  }

  // No tally is left under another spelling, where a later year could find it.
  claim every spelling: Text {
    if result.has(spelling) and names.any(name => is_same_name(name, spelling)) {
      names.has(spelling)
    }
  }

  keys = names.map(name => name_key(name))
  var tallies = copy carried
  tallies.retain((spelling, _) => names.has(spelling) or not keys.has(name_key(spelling)))
  for who, name in names { tallies[name] = closing[who] }
  tallies
}

// Whatever was carried, next year opens with exactly what this year closed with.
pub proof fn carries_exactly(carried: Carried, households: [Household], closing: [Tally]) {
  require closing.size == households.size, building.have_different_names(households)
  claim openings(handed_on(carried, households, closing), households).tallies == closing
}

// That holds for a household that stays, whoever else comes and goes, and whatever it starts like.
pub proof fn staying_keeps_the_tally(
  carried: Carried,
  households: [Household],
  closing: [Tally],
  me: Int,
  next_households: [Household],
  next_me: Int,
) {
  require closing.size == households.size, building.have_different_names(households)
  require 0 <= me < households.size, 0 <= next_me < next_households.size
  require is_same_name(households[me].name, next_households[next_me].name)
  claim if openings(handed_on(carried, households, closing), next_households) returns next {
    identical(next.tallies[next_me], closing[me])
  }
}
