# Fair laundry room rota

This program deals out a year of laundry sessions in an apartment building, so that the same few
households don't always get the evenings. You describe the building in a file, and it prints a chart
for the door and each household's tally. A popular session goes to the household that has had the
fewest, a session that's lost to a closure is made up, and the tallies go on from year to year.

## Dealing and carrying a year

You need Python 3.11 or later and a C compiler. Run these commands in this folder. They build the
program, deal 2027 for an example building, and then deal 2028 from the tallies that 2027 ended
with.

    stet release -o out/laundry-rota
    out/laundry-rota example/linden.json 2027 --save tallies-2027.json
    out/laundry-rota example/linden.json 2028 --carry tallies-2027.json --save tallies-2028.json

`--save` writes the year's chart and tallies to a file. `--carry` starts from such a file, and only
takes the one for the year before. Without it, everybody starts from zero. If you move the program,
keep the folder out/ together.

Here are three days of the chart for 2027. A `*` marks a popular session, and a `+` marks one that
makes up for a loss. The name after "closed" is the household that lost the session.

    Week  Day     07:00-12:00          12:00-17:00        17:00-22:00
          Thu  7  Lindqvist            (closed: Nyström)  (closed: Lindqvist)  New dryer
          Fri  8  Nyström +            Virtanen           Åberg
          Sat  9  Andersson            Lindqvist * +      Berg

The tallies follow the chart, with what each household had before the year under "Before".

    Popular sessions
    Household   Before  This year  Total  Lost  Made up  Still owed
    Andersson        0         25     25     1        1           0

A year is a calendar year from 1 to 9999. Its weeks are the ISO weeks of a Swedish calendar, as
Python gives them, so 1 January 2027 is in week 53, and two odd weeks come in a row.

Warnings go to standard error, and don't stop the run. The exit code is 1 for a problem with a file,
and 2 for a wrong command line.

## Writing the building file

The file is JSON, and lists the sessions of a week, any closures, and the households.

    {
      "name": "Brf Linden",
      "sessions": [
        {"hours": "07:00-12:00", "days": ["tuesday", "saturday", "sunday"]},
        {"hours": "17:00-22:00", "popular": true}
      ],
      "closures": [{"dates": "2027-06-25..2027-06-26", "reason": "Midsummer"}],
      "households": [
        {"name": "Berg", "weeks": "odd"},
        {"name": "Dahl", "never": [{"days": ["sunday"]}, {"dates": "2027-07-05"}]},
        {"name": "Ek"},
        {"name": "Farah", "regular": [{"days": ["tuesday"], "hours": "07:00-12:00"}]}
      ]
    }

- A session is daily unless it has `days`, and ordinary unless it's `popular`. Its hours are times
  on the clock. Sessions can't overlap or pass midnight, but one can end at 24:00.
- A closure has a `reason`, and at least one of `dates`, `weeks` (`odd` or `even`), `days` and
  `hours`. It closes each session that matches all of those, even for a minute.
- Each household needs a name of its own. With `weeks`, it only gets sessions in those weeks.
- `never` lists the times that a household rules out, and `regular` lists those at which it goes
  first. They're written and matched like closures, without the reason.
- Tallies are carried by name. Give a new or renamed household `"starts_like": "Berg"` to start it
  from Berg's tally. The run is refused if Berg has none. Without `starts_like`, it starts from
  zero, and comes first until it has caught up.

## Amending the chart on the door

Dealing the year again moves most sessions. Instead, `--amend FILE --keep-until DATE` keeps the
chart that was saved in FILE through DATE, which is a day of that year, and only deals the rest.
Give no `--carry`, since FILE has what the year carried. You can amend the result again, or carry it
into the next year.

**A sudden closure.** A leak closes the room on 9 March, and people have made plans for the month.
Add `{"dates": "2027-03-09", "reason": "Leak"}` to the building file's closures, and run:

    out/laundry-rota example/linden.json 2027 --amend tallies-2027.json --keep-until 2027-03-31 \
        --save tallies-2027.json

Nobody's session in March moves. Those who had 9 March lose it, and it's made up from April on. If a
closure is called off, take it out and amend again, and its sessions go to those who lost them.

**A move.** Chen leaves on 31 August, and Olsson moves in. Replace Chen in the building file with
`{"name": "Olsson", "starts_like": "Chen"}`, and amend with `--keep-until 2027-08-31`. Chen keeps
its sessions through August, and comes last in the tables. Olsson gets sessions from September, and
its "Before" is Chen's whole tally at the end of August. If you misspelled the name or forgot
`starts_like`, correct the file and run the same command again. That works because a household that
an amendment added counts as never added until a kept session names it.

Once Chen is taken out, an amendment that would give away one of its sessions, even a lost one, is
refused, and says which date to keep until. So enter a leak in June with `--keep-until 2027-08-31`.

**Amending has these limits:**

- A move is only protected in the file that's amended, so always amend the latest file.
- A newcomer's own moving day isn't remembered. If you keep until an earlier date than Olsson's
  move, and that isn't refused, Olsson can get sessions before it has moved in.
- The sessions' hours, days and popularity can't be changed.
- A kept session keeps its name, or stays without one. It only has a `+` if it had one, and its
  holder is still owed a session of that kind. A change to `regular` only applies after DATE.
- A new wish that rules out its household's kept session is refused, unless that session is closed.
  Give the wish `dates`, as in `{"days": ["sunday"], "dates": "2027-04-01..2027-12-31"}`, or keep
  less.
- Households on the saved chart keep their "Before", whatever their `starts_like` says. Any other
  that doesn't start like one on the chart opens as in a run with `--carry`, from what this year
  carried, if anything.
- A file whose chart doesn't add up to its tallies is damaged. It can be carried, but not amended.

## Edge cases

**Regular times.** A household goes first at its regular time, even if it already has a session that
day, but its own `weeks` and `never` still apply. Households with the same regular time share it in
the usual order. A regular session is printed and counted like any other, so the household gets
fewer others. If it's closed, the household that would go first loses it, and is owed it.

A popular time isn't guaranteed, since `regular` only puts a household first among those that have
had the fewest. In example/linden.json, Farah could have all 50 of 2027's open Tuesday mornings as
its regular time, but only 21 of the 50 evenings.

**Households without laundry.** You're warned of each listed household that the whole year's chart
gives no session, or no ordinary one although its wishes allow one that's open. Lost sessions don't
count.

**Names.** Two names are the same if they differ only in case, in spaces at either end, or in
whether a letter such as Å was typed as one character or two. I, İ, ı and i count as one letter.

**Coming back in a later year.** The tally of a household that leaves is kept. It's *old* if the
household wasn't in the building file when the year before was last dealt or amended. A household
that comes back, or a new one of the same name, opens with that tally. `starts_like` replaces it,
including what it was owed, however short the absence was. You're warned of each household that
opens with an old tally, its own or another's.

A household that was there the year before keeps its own tally, whatever its `starts_like` says,
unless an amendment adds it and it starts like a household on the chart. Without `--carry` or
`--amend`, `starts_like` is ignored.

**A flat that stood empty.** A tally is *stale* if its household wasn't listed when FILE was saved,
and no session in the 28 days through DATE names it, as had or lost. Whoever goes on from it comes
first until it has caught up. So you're warned of each household that an amendment adds or lists
again with a stale tally, its own or another's. To start it level, set its `starts_like` to a
household that has stayed, and run the same command again. One that's already on this year's chart
keeps its own tally, so it also needs a new name.

**Bringing a move forward** takes two amendments. If Chen now leaves on 30 June, list Chen again in
place of Olsson, and amend with `--keep-until 2027-06-30`. Then replace Chen with Olsson once more,
and run the same command. If others that were taken out still have sessions after that date, list
them again too, and then take each out with its own date, earliest first.

**Replacing a file.** If saving fails or is refused, no chart is printed. `--save` leaves a file as
it was in these cases, so to start afresh, remove the file.

- It isn't empty, and isn't the tallies of the same year.
- It was saved under another building's name, which is compared like a household's. `--carry` and
  `--amend` only warn of that, so a building that's renamed can go on by saving to a new file.
- It has been amended, and this run has no `--amend`.
- It was dealt with `--carry`, and this run neither has `--carry` nor amends a file that had it.
- It's the file that this run amends, and another run has changed it meanwhile.

## Files that an earlier version saved

They still open, with these limits:

- A file without `is_carried` and `absent` counts as dealt without `--carry`, so any run of its year
  replaces it. None of its tallies counts as old, so a household that comes back gets no warning,
  and its `starts_like` is ignored. To mend both, deal that year again with the same files,
  `--carry` and `--save`.
- A file from before `--amend` has no chart, so it can be carried but not amended. Deal and save the
  year again first, from the building file that the chart on the door came from.
- A file without the building's name counts as any building's, until it's saved again.
- A file may have tallies for both `YILMAZ` and `Yılmaz`, which used to be two names. The household
  goes on from the tally of the one that was listed, however it's spelled now, or from that of its
  exact spelling if both were. If both are on the chart, the file can be carried but not amended. If
  they really are two households, rename each, and give its old spelling as `starts_like`.

## What's proved

These hold for every run that succeeds. The proofs start after the files are parsed, and stop before
the result is printed and written to disk. src/promises.stet has the main ones in a resident's
terms.

- **The room.** The chart has exactly the building file's sessions. Two households never have the
  room in the same minute, nobody has it while it's closed, and no listed household has it in a
  minute that it ruled out.
- **Dealing,** of any session that an amendment doesn't keep. Only listed households get one, and an
  open one is only left free if they all ruled it out. Among those that can take it, a popular
  session goes to one that has had the fewest, then to one whose regular time it is, and then to the
  one that's owed most. An ordinary one goes to a household whose regular time it is, if there is
  one.
- **Closures.** Such a session that's closed is lost by a household that could have taken it, if
  there is one. A popular one is lost by one with the fewest, counting both had and owed. Among
  those, and for an ordinary one, regular times go first. The next session of that kind that's dealt
  to the household makes it up.
- **Tallies.** Each closing count is the opening one plus what the chart gives. It's saved with the
  chart, and a household that stays opens the next year with exactly that, unless a count is above
  one session for every minute since the year 1. The tallies of those that have left are kept, and
  exactly those count as old.
- **Opening.** Each household opens with the tally that's described above, except that it's only
  tested for a newcomer that starts like a household on an amended chart.
- **Amending.** Through the date, each session keeps its name, and its `+` as described above. That
  household loses it exactly if it's closed. A household that was taken out, and isn't listed again,
  keeps all its sessions.
- **Warnings.** One is given for each old or stale tally that a household should go on from, for
  each household without laundry, and for carrying or amending another building's file.
- **Files.** The command uses the files, year and date that it was given, and the same result goes
  to the chart and to `--save`. Nothing else writes a file, and `--save` never replaces one in the
  first four cases above. A building file is refused if it has no sessions or no households,
  overlapping sessions, or a name twice.

The proofs rely on one thing that's checked on every run: that Python gives each date of the year
once and in order, with the weekday and week that Stet's own calendar gives. If not, nothing is
dealt.

## What's only tested

- Python passes that check, and a run with valid files succeeds.
- Parsing the command line and the building file, and which spellings are the same name.
- All other choices of who gets or loses a session, which src/rota.tests compares with a plain
  model.
- Amending a fresh chart with an unchanged building file changes nothing, and a household from the
  year's first chart never counts as added.
- An amendment is only refused when it should be, and a damaged file is refused. Damage that leaves
  the chart adding up to its tallies isn't noticed.
- Printing the chart and the tallies. test/audit.py checks printed charts against the rules, through
  years of moves and amendments, and for 300 households.
- The words of all refusals and warnings, the warning for a household that a carried year starts
  from zero, and that nobody is warned without cause.
- Writing the saved file. A crash or a second run leaves the old tallies or the new ones, an
  amendment doesn't undo what another run saved meanwhile, and no chart is printed if saving fails.
