// Writes the door chart and the table of tallies.
import time
import unicode
import ./almanac { Day }
import ./building { Building }
import ./rota { Entry, Tally }
import ./times { Hours }

// Each month is a table, with a row for each day and a column for each session time.
pub fn door_chart(house: Building, days: [Day], entries: [Entry]) -> Text {
  var columns = house.slots.map(slot => slot.hours).sorted_by(hours => (hours.start, hours.end))
  columns.dedup()
  by_date = entries.group_by(entry => entry.session.day.date)

  var chart = "* popular session\n"
  for month in days.chunks_by(day => day.date.month) {
    var rows: List<List<Text>> = [["Week", "Day"] + columns.map(hours => "{hours}")]
    for day in month {
      rows.push(day_row(house, day, columns, by_date.get(day.date) else []))
    }

    first = month[0].date
    chart.add("\n{time.month_names[first.month - 1]} {first.year}\n")
    chart.add(unicode.format_table(rows, [:right]))
  }

  chart
}

fn day_row(house: Building, day: Day, columns: [Hours], entries: [Entry]) -> List<Text> {
  week: Text = if day.weekday is :monday or day.date.day == 1 { "{day.week}" } else { "" }
  weekday = day.weekday.name[..1].upper_ascii() + day.weekday.name[1..3]
  var row: List<Text> = [week, "{weekday} {"{day.date.day}".pad_start(2)}"], reasons = List<Text>()
  for hours in columns {
    entry = entries.first_where(entry => entry.session.hours == hours) else {
      row.push("")
      continue
    }

    row.push(cell(house, entry))
    if entry.session.closed_for is some(reason) { reasons.push_unique(reason) }
  }

  row + [reasons.join(", ")]
}

fn cell(house: Building, entry: Entry) -> Text {
  star = if entry.session.is_popular { " *" } else { "" }
  match entry.outcome {
    :given(holder) => "{house.households[holder].name}{star}"
    :free => "(free){star}"
    :closed => "(closed)"
  }
}

pub fn tally_table(house: Building, opening: [Tally], closing: [Tally]) -> Text {
  var rows: List<List<Text>> = [["Household", "Before", "This year", "Total"]]
  for at, household in house.households {
    (before, after) = (opening[at].popular, closing[at].popular)
    rows.push([household.name, "{before.had}", "{after.had - before.had}", "{after.had}"])
  }

  "Popular sessions\n" + unicode.format_table(rows, [:left, :right, :right, :right])
}
