# Fair laundry room rota

Deals a year of laundry sessions in an apartment building, and prints a door chart and each
household's tally. Popular times rotate, and sessions lost to closures are made up. The days and
their ISO week numbers come from Python's `calendar` and `datetime.isocalendar`.

Build it with `stet release -o out/laundry-rota`, which needs Python 3.11 or later and a C compiler,
and keep the folder out/ together. Then deal a year, and the one after it:

    out/laundry-rota example/linden.json 2027 --save tallies-2027.json
    out/laundry-rota example/linden.json 2028 --carry tallies-2027.json --save tallies-2028.json

In the chart, `*` marks a popular session and `+` one that makes up for a loss:

    Week  Day     07:00-12:00          12:00-17:00        17:00-22:00
          Thu  7  Lindqvist            (closed: Nyström)  (closed: Lindqvist)  New dryer
          Fri  8  Nyström +            Virtanen           Åberg
          Sat  9  Andersson            Lindqvist * +      Berg

If a closure turns up during the year, add it and run the same command again. The days before it
stay as they were. The exit code is 1 for a problem with a file, and 2 for a wrong command line.

## The building file

    {
      "name": "Brf Linden",
      "sessions": [
        {"hours": "07:00-12:00", "days": ["saturday", "sunday"]},
        {"hours": "17:00-22:00", "popular": true}
      ],
      "closures": [{"dates": "2027-06-25..2027-06-26", "reason": "Midsummer"}],
      "households": [
        {"name": "Berg", "weeks": "odd"},
        {"name": "Dahl", "never": [{"days": ["sunday"]}, {"dates": "2027-07-05"}]},
        {"name": "Ek"}
      ]
    }

- A session is daily unless it has `days`.
- A closure, or an item of `never`, has any of `dates`, `weeks` (`odd` or `even`), `days` and
  `hours`. It rules out each session that matches all of its parts, even for a minute.
- Tallies are carried by name. Give a new or renamed household `"starts_like": "Berg"` to start it
  from Berg's tally. Otherwise it starts from zero, and comes first until it has caught up.

## What's proved

These hold of the dealing, for every building and any tallies brought forward:

- No two sessions overlap, and each goes to one household at most. That Python gives each date once
  and in order is checked on every run.
- Nobody gets a session that they ruled out, or that a closure touches, and an open session is only
  left free if everybody ruled it out. Matching a wish or a closure to a date, a week or a weekday
  is only tested.
- A popular session goes to a household that has had the fewest, among those that can take it.
  Among those, it goes to one that's owed the most popular sessions.
- A lost session isn't counted as had. The household's next session of that kind makes it up.
- Each closing tally is the opening one plus the sessions that were dealt, lost and made up.
- Saved tallies read back as they were, and a household opens the next year with exactly the tally
  that it closed with.

## What's only tested

- Python's weekdays and week numbers, against a second calendar, for every kind of year.
- Reading the building file, and that every session in it is on the chart at its own time.
- Whose turn a closure takes, who gets an ordinary session, and how other ties are broken.
- The printed chart and tallies, and the command's wiring of `--carry` and `--save`. test/audit.py
  checks printed charts against the rules, over three years, and for one of 300 households.
- That a crash or a second run leaves the old tallies or the new ones, and never a part.
