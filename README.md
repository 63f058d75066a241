# Fair laundry room rota

Deals a year of laundry sessions in an apartment building, and prints a door chart and each
household's tally. Popular times rotate, and sessions lost to closures are made up. The days and
their ISO week numbers come from Python's `calendar` and `datetime.isocalendar`.

Build it with `stet release -o out/laundry-rota`, which needs Python 3.11 or later and a C compiler,
and keep the folder out/ together. Then deal a year, and the one after it:

    out/laundry-rota example/linden.json 2027 --save tallies-2027.json
    out/laundry-rota example/linden.json 2028 --carry tallies-2027.json --save tallies-2028.json

In the chart, `*` marks a popular session and `+` one that makes up for a loss:

    Week  Day     07:00-12:00          12:00-17:00        17:00-22:00
          Thu  7  Lindqvist            (closed: Nyström)  (closed: Lindqvist)  New dryer
          Fri  8  Nyström +            Virtanen           Åberg
          Sat  9  Andersson            Lindqvist * +      Berg

Tallies that were dealt with `--carry` are only replaced by a run with `--carry`. Without it, the
run is refused and the file stays as it was. To start afresh, remove the file.

A saved file has the building's name, which is compared like a household's. `--save` refuses to
replace a file that was saved under another name. `--carry` and `--amend` only warn of one, so a
building that's renamed can go on by saving to a new file.

You're warned of each listed household that the whole year's chart gives no session, or no ordinary
one although its wishes allow one that's open. Lost sessions don't count. Warnings go to standard
error, and don't stop the run.

The exit code is 1 for a problem with a file, and 2 for a wrong command line.

## Amending the chart on the door

Dealing the year again moves most sessions. `--amend FILE --keep-until DATE` keeps the chart that
`--save` wrote to FILE through DATE, and only deals the rest. Give no `--carry`, since FILE has what
the year carried. You can amend the result again, or carry it into the next year.

**A sudden closure.** A leak closes the room on 9 March, and people have made plans for the month.
Add `{"dates": "2027-03-09", "reason": "Leak"}` to the building file's closures, and run:

    out/laundry-rota example/linden.json 2027 --amend tallies-2027.json --keep-until 2027-03-31 \
        --save tallies-2027.json

Nobody's session in March moves. Those who had 9 March lose it, and it's made up from April on. If
a closure is called off, take it out and amend again: its sessions go to those who lost them.

**A move.** Chen leaves on 31 August, and Olsson moves in. Replace Chen in the building file with
`{"name": "Olsson", "starts_like": "Chen"}`, and run:

    out/laundry-rota example/linden.json 2027 --amend tallies-2027.json --keep-until 2027-08-31 \
        --save tallies-2027.json

Chen keeps its sessions through August, and comes last in the tables. Olsson gets sessions from
September, and its "Before" is Chen's whole tally at the end of August. If you misspelled the name
or forgot `starts_like`, correct the file and run the same command again. That works because a
household that an amendment added counts as never added until a kept session names it.

Once Chen is taken out, an amendment that would give away one of its sessions, even a lost one, is
refused, and says which date to keep until. So enter a leak in June with `--keep-until 2027-08-31`.
There are two limits:

- A newcomer's own moving day isn't remembered. If you keep until an earlier date than Olsson's
  move, and that isn't refused, Olsson can get sessions before it has moved in.
- Only the moves in FILE are known, so always amend the latest file.

**Bringing a move forward** takes two amendments. If Chen now leaves on 30 June, list Chen again in
place of Olsson, and amend with `--keep-until 2027-06-30`. Then replace Chen with Olsson once more,
and run the same command. If others that were taken out still have sessions after that date, list
them again too, and then take each out with its own date, earliest first.

**A flat that stood empty.** A tally is *stale* if its household wasn't listed when FILE was saved,
and no session in the 28 days through DATE names it, as had or lost. Whoever goes on from it comes
first until it has caught up. So you're warned of each household that an amendment adds or lists
again with a stale tally, its own or another's. To start it level, set its `starts_like` to a
household that has stayed, and run the same command again. One that's already on this year's chart
keeps its own tally, so it also needs a new name.

In any amendment:

- Households on the saved chart keep their "Before", whatever their `starts_like` says.
- A new household that doesn't start like one on the chart opens as in a run with `--carry`, from
  what this year carried, if anything.
- A kept session keeps its name, or stays without one. It only has a `+` if it had one, and its
  holder is still owed a session of that kind.
- A new wish that rules out its household's kept session is refused, unless that session is closed.
  Give the wish `dates`, as in `{"days": ["sunday"], "dates": "2027-04-01..2027-12-31"}`, or keep
  less.
- The sessions' hours, days and popularity can't be amended.
- An amended file is only replaced by a run with `--amend`. To start afresh, remove it.

## The building file

    {
      "name": "Brf Linden",
      "sessions": [
        {"hours": "07:00-12:00", "days": ["saturday", "sunday"]},
        {"hours": "17:00-22:00", "popular": true}
      ],
      "closures": [{"dates": "2027-06-25..2027-06-26", "reason": "Midsummer"}],
      "households": [
        {"name": "Berg", "weeks": "odd"},
        {"name": "Dahl", "never": [{"days": ["sunday"]}, {"dates": "2027-07-05"}]},
        {"name": "Ek"},
        {"name": "Farah", "regular": [{"days": ["tuesday"], "hours": "07:00-12:00"}]}
      ]
    }

- A session is daily unless it has `days`.
- A closure, or an item of `never`, has any of `dates`, `weeks` (`odd` or `even`), `days` and
  `hours`. It rules out each session that matches all of its parts, even for a minute.
- An item of `regular` is written like one of `never`, and matches the same sessions. See below.
- Two names are the same if they differ only in case, in spaces at either end, or in whether a
  letter such as Å was typed as one character or two. I, İ, ı and i count as one letter.
- Tallies are carried by name. Give a new or renamed household `"starts_like": "Berg"` to start it
  from Berg's tally. Otherwise it starts from zero, and comes first until it has caught up.
- A carried tally is *old* if its household wasn't in the building file when the year before was
  last dealt or amended. A household that comes back, or a new one of the same name, opens with that
  tally. `starts_like` replaces it, including what it was owed, however short the absence was.
  You're warned of each household that opens with an old tally, its own or another's.
- A household that was there the year before keeps its own tally, whatever its `starts_like` says,
  unless an amendment adds it and it starts like a household on the chart.

## Regular times

A household goes first for each session that its `regular` matches, even if it already has one that
day. With the line above in example/linden.json, Farah gets all 50 of 2027's open Tuesday mornings.

- **A popular time isn't guaranteed.** It still goes to a household that has had the fewest, so
  `regular` only puts a household first among those. With Tuesday evenings as its regular time,
  Farah would get 21 of the 50.
- The household's own `weeks` and `never` still apply.
- Households with the same regular session share it in the usual order.
- A regular session is printed and counted like any other, and can make up for a loss. The household
  takes its turn for other sessions as usual, so it gets fewer of those.
- If it's closed, the household that would go first for it loses it, and is owed it.
- An amendment takes `regular` from the building file, and only applies it after the kept date.

## Tallies that an earlier version saved

They still open, but a file without `is_carried` and `absent` can't tell how it was dealt or who was
there. It counts as dealt without `--carry`, so any run of its year replaces it. None of its tallies
counts as old, so a household that comes back gets no warning, and its `starts_like` is ignored. To
mend both, deal that year again with the same files, `--carry` and `--save`.

A file from before `--amend` has no chart, so it can be carried but not amended. Deal and save the
year again first, from the building file that the chart on the door came from.

A file without the building's name counts as any building's, until it's saved again.

A file may have tallies for both `YILMAZ` and `Yılmaz`, which used to be two names. It can still be
carried. The household goes on from the tally of the one that was listed, however it's spelled now,
or from that of its exact spelling if both were. **If both are on the chart, it can't be amended.**
If they really are two households, rename each, and give its old spelling as `starts_like`.

## What's proved

These hold for every run that succeeds, whatever the building and the carried tallies. The proofs
start after the files are parsed, and stop before the result is printed and written to disk.
src/promises.stet states the main ones in a resident's terms.

Of a year that's dealt afresh:

- Two households never have the room in the same minute.
- Nobody has the room in a minute that they ruled out, or that a closure covers, whether that's by
  dates, odd or even weeks, weekdays or hours.
- Every session in the building file is dealt on each of its days, with its own hours and
  popularity, and no other is. An open one is only left free if everybody ruled it out.
- A popular session goes to a household that has had the fewest by then, among those that can take
  it. If several have had as few, those whose regular time it is go first, and then those that are
  owed the most popular sessions.
- An ordinary session goes to a household whose regular time it is, if any of those can take it.
- A closed session is lost by a household that could have taken it, if there is one, and isn't
  counted as had. The household's next session of that kind counts as making it up.
  - An ordinary one is lost by a household whose regular time it is, if any could have taken it.
  - A popular one is lost by a household with the fewest, counting both had and owed. If several
    have as few, it's lost by one whose regular time it is, if there is one.
- Each closing count is the opening one plus the sessions that were dealt, lost and made up, regular
  or not.
- A household that was there the year before opens with its own carried tally. Any other opens with
  that of the household that it starts like, or else with its old one, or else from zero. If it
  should start like one that has no tally, the run is refused. Without `--carry`, everybody opens
  from zero.
- The saved tallies that count as old are exactly those of households that weren't in the building
  file. Each household that opens with one gets a warning.
- `--carry` reads saved tallies back as they were, unless a count is above one session for every
  minute since the year 1. So a household that stays opens the next year with exactly the tally that
  it closed with, whoever else comes and goes. The tallies of those that have left are kept.
- A building file is refused if it has no sessions or no households, if two sessions overlap, or if
  two households have the same name. None of its sessions, closures or wishes is dropped.
- The command deals once, from the files and the year that it was given. It hands that same result
  to the chart and to `--save`.
- `--save` records whether `--carry` was given. It only replaces an empty file or the same year's
  tallies, and never carried ones in a run without `--carry`, or an amended file in a run without
  `--amend`. Nothing else writes a file.
- `--save` records the building's name, and never replaces a file that has another. Carrying or
  amending such a file gets a warning.
- What's saved has each session with its outcome, each opening tally, and what was carried.

Of any chart, dealt afresh or amended:

- Each listed household gets a warning if it has no session, or no ordinary one although its wishes
  allow one that's open.

Of any amendment that isn't refused:

- The sessions are those of the building file, with the dates, hours and popularity of the saved
  chart. Two households never have the room in the same minute. Nobody has it in a minute that's
  closed, and no listed household in one that it ruled out.
- Through the date, each session has the name that it had, or none. That household has it if it's
  open, and loses it if it's closed. It makes up for a loss exactly if it did before and the
  household is still owed one of that kind.
- A household that wasn't listed when the file was saved, and still isn't, keeps every session that
  names it, whatever the date is.
- After the date, only listed households are named. The rules above on free, popular, regular and
  closed sessions hold among them, and the kept sessions count.
- Households on the saved chart stay on it with their opening tallies, except for one that an
  amendment added and no kept session names. Nobody else is on it but the listed households.
- A new household that doesn't start like one on the chart opens as in a run with `--carry`, and
  gets the warning if that's with an old tally.
- A household that's added or listed again gets a warning if the one whose tally it should go on
  from, itself or another, has a stale one.
- Each closing count is the opening one plus what the amended chart gives. That tally is saved, and
  is old exactly if its household isn't listed. One that stays opens the next year with it.
- The command amends the file that it was given, through the date that it was given, and hands that
  result to the chart and to `--save`. It counts as dealt with `--carry` if that file did, and
  otherwise never replaces carried tallies.

## What's checked on every run

- That Python gives each date of the year once and in order, with the weekday and the ISO week that
  Stet's own calendar gives. If it doesn't, nothing is dealt. The proofs rely on this check.

## What's only tested

- That Python passes that check, for every kind of year, and that week 1 follows week 53.
- That a run with valid files succeeds.
- Parsing the command line and the building file: its keys and defaults, and hours and dates.
- Which spellings count as the same name, for households and for buildings.
- Beyond the rules above, which household loses a closed session, who gets an ordinary one, and how
  other ties are broken. src/rota.tests compares these with a plain model.
- That a building file without `regular` gives the same chart and tallies as earlier versions did.
- That whole closed days are lost by those who had them on the chart, if nobody was owed a session
  and no other closure falls among them.
- That amending a freshly dealt chart with an unchanged building file changes no session and no
  tally.
- That a new household that starts like one on the chart gets its tally at the end of the date, and
  the order of those that have left.
- That a household from the year's first chart is never taken for one that an amendment added.
- That an amendment is only refused when it should be, that a damaged file is refused, and the words
  of each refusal, including the household and the date that it names. Damage that leaves the chart
  adding up to its tallies isn't noticed.
- Turning the result into the printed chart and tallies. test/audit.py checks printed charts
  against the rules, for up to twelve years with households that move, for years that are amended
  again and again, and for 300 households.
- The warning about a newcomer that starts from zero, the printing of all warnings, their advice,
  and that nobody else gets one.
- Writing the saved file: its format, that it does replace what it may, and that a crash or a second
  run leaves the old tallies or the new ones, and never a part. An amendment doesn't undo what
  another run saved to its file meanwhile.
- That the run fails if saving does, and so prints no chart.
