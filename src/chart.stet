// Writes the door chart and the table of tallies.
import time
import unicode
import ./almanac { Day }
import ./building { Building }
import ./rota { Count, Entry, Tally }
import ./times { Hours }

const legend = """
  * A popular session.
  + It makes up for a session that was lost to a closure.
  A name after "closed" is the household whose turn it was.

  """

// Each month is a table, with a row for each day and a column for each session time. An
// outcome's household is a position in `names`.
pub fn door_chart(house: Building, days: [Day], names: [Text], entries: [Entry]) -> Text {
  var columns = house.slots.map(slot => slot.hours).sorted_by(hours => (hours.start, hours.end))
  columns.dedup()
  by_date = entries.group_by(entry => entry.session.day.date)

  var chart = Text(legend)
  for month in days.chunks_by(day => day.date.month) {
    var rows: List<List<Text>> = [["Week", "Day"] + columns.map(hours => "{hours}")]
    for day in month {
      rows.push(day_row(names, day, columns, by_date.get(day.date) else []))
    }

    first = month[0].date
    chart.add("\n{time.month_names[first.month - 1]} {first.year}\n")
    chart.add(unicode.format_table(rows, [:right]))
  }

  chart
}

fn day_row(names: [Text], day: Day, columns: [Hours], entries: [Entry]) -> List<Text> {
  week: Text = if day.weekday is :monday or day.date.day == 1 { "{day.week}" } else { "" }
  weekday = day.weekday.name[..1].upper_ascii() + day.weekday.name[1..3]
  var row: List<Text> = [week, "{weekday} {"{day.date.day}".pad_start(2)}"], reasons = List<Text>()
  for hours in columns {
    entry = entries.first_where(entry => entry.session.hours == hours) else {
      row.push("")
      continue
    }

    row.push(cell(names, entry))
    if entry.session.closed_for is some(reason) { reasons.push_unique(reason) }
  }

  row + [reasons.join(", ")]
}

fn cell(names: [Text], entry: Entry) -> Text {
  star = if entry.session.is_popular { " *" } else { "" }
  match entry.outcome {
    :given(who) => "{names[who]}{star}"
    :made_up(who) => "{names[who]}{star} +"
    :lost(who) => "(closed: {names[who]})"
    :unclaimed => if entry.session.closed_for is none { "(free){star}" } else { "(closed)" }
  }
}

pub fn tally_tables(names: [Text], opening: [Tally], closing: [Tally]) -> Text {
  popular =
    tally_table(names, opening.map(tally => tally.popular), closing.map(tally => tally.popular))
  ordinary =
    tally_table(names, opening.map(tally => tally.ordinary), closing.map(tally => tally.ordinary))
  "Popular sessions\n{popular}\nOrdinary sessions\n{ordinary}"
}

fn tally_table(names: [Text], opening: [Count], closing: [Count]) -> Text {
  var rows: List<List<Text>> = [
    ["Household", "Before", "This year", "Total", "Lost", "Made up", "Still owed"],
  ]
  for at, name in names {
    (before, after) = (opening[at], closing[at])
    numbers = [
      before.had,
      after.had - before.had,
      after.had,
      after.lost - before.lost,
      after.made_up - before.made_up,
      after.owed(),
    ]
    rows.push([name] + numbers.map(number => "{number}"))
  }

  unicode.format_table(rows, [:left, :right, :right, :right, :right, :right, :right])
}
