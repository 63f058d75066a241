// All that's done for older files, which can have several spellings of one name.
//
// Earlier versions took some spellings for different names, such as YILMAZ and Yılmaz. A file
// that's saved today has one spelling of each name on its chart, but one of theirs can hold:
//
// 1. A tally for each spelling. Each of those was either listed or absent that year.
// 2. Both spellings on its chart, as two households.
// 3. The tally that it carried under one spelling, beside this year's under another.
//
// Those versions also let a name in `absent` be spelled differently from its tally. They never
// wrote that themselves, but a file that was edited by hand can have it.
import ./ledger { Carried, has_tally, is_old }
import ./naming { is_same_name, name_key }
import ./rota { Tally }

// A name as it's spelled among the carried tallies.
pub data Spelling { text: Text, is_absent: Bool }

// Chooses among the tallies of case 1. The spellings that were listed come first, and then the
// exact one, and then the last one.
pub fn find(carried: Carried, name: Str) -> Spelling? {
  claim (result is not none) == has_tally(name, carried.tallies)
  claim if result is some(found) {
    carried.tallies.has(found.text)
      and stands_for(found.text, name, carried)
      and found.is_absent == is_old(name, carried)
  }

  claim if carried.tallies.has(name) and stands_for(name, name, carried) { result?.text == name }

  is_exact = carried.tallies.has(name)
  if is_exact and not marks_absent(carried, name) {
    return Spelling { text: name, is_absent: false }
  }

  key = name_key(name)
  spellings = carried.tallies.keys().filter(spelling => name_key(spelling) == key)
  if spellings.last_where(spelling => not marks_absent(carried, spelling)) is some(listed) {
    return Spelling { text: listed, is_absent: false }
  }

  Spelling { text: if is_exact { name } else { try spellings.last() }, is_absent: true }
}

// A spelling that was absent never takes the place of one that was listed.
pub spec fn stands_for(spelling: Str, name: Str, carried: Carried) -> Bool {
  is_same_name(spelling, name)
    and (is_old(name, carried) or not is_marked_absent(spelling, carried))
}

// A name in `absent` marks only the tally that's spelled exactly like it, since another spelling
// may have been listed. If there's no such tally, it marks every spelling of the name, since
// otherwise an old tally would pass for an up-to-date one.
fn marks_absent(carried: Carried, spelling: Str) -> Bool {
  claim result == is_marked_absent(spelling, carried)

  carried.absent.any(
    absentee => absentee == spelling
      or (not carried.tallies.has(absentee) and name_key(absentee) == name_key(spelling))
  )
}

pub spec fn is_marked_absent(spelling: Str, carried: Carried) -> Bool {
  any absentee in carried.absent {
    if carried.tallies.has(absentee) {
      absentee == spelling
    } else {
      is_same_name(absentee, spelling)
    }
  }
}

// Tells case 2 from damage, for a name that's on the chart a second time.
pub fn was_own_household(repeated: Str, saved: Map<Text, Tally>) -> Bool { saved.has(repeated) }

// Adds the carried tallies of case 3 to those that a file would have if it were saved today.
pub fn add_left_behind(
  edit expected: Map<Text, Tally>,
  carried: Map<Text, Tally>,
  saved: Map<Text, Tally>,
) {
  for spelling, tally in carried {
    if saved.has(spelling) and not expected.has(spelling) { expected[spelling] = tally }
  }
}
