# Notes

## Open questions about the spec
- Should rule 15 also protect a file that an amendment replaces without amending it? After
  `--amend a --save b`, amending `a` again and saving to `b` replaces the moves that only `b` has.
  The ticket says that this case (2 in REVIEWS.md) needs no change, so for now a move is only
  protected in the file that's amended.

## Rules that must always hold
1. Nobody else has the laundry room during my session.
2. I never get a session that I ruled out, or one when the room is closed.
3. A popular session never goes to a neighbor who has had more of them than I have, if I could
   have taken it, even at their regular time. This isn't applied again to a session that an
   amendment keeps.
4. No open session stands empty if some household could take it, unless an amendment keeps it so.
5. A session that I lose to a closure isn't counted as one that I had, and I'm owed it until it
   has been made up, unless I move out, and start like another household when I come back.
6. My tally is exactly my "Before" plus what the chart gives me, amended or not. If I stay, next
   year starts from exactly that.
7. Odd and even weeks are the ones in a Swedish calendar, also when week 1 follows week 53.
8. Leaving out `--carry` never destroys tallies that are known to have been carried.
9. Nobody opens a year with an old tally unless the caretaker is warned.
10. Amending never gives my session on or before its date to anybody else, and if it's closed, I'm
    the one who is owed it.
11. Amending a freshly dealt chart with an unchanged building file changes no session and no tally,
    whatever the date is.
12. A run without `--amend` never replaces an amended file.
13. A building file without `regular` gives the same chart and tallies as before there was one.
14. A regular session counts in my tally like any other of its kind.
15. Once my move is entered in a file, no amendment of it gives away my remaining sessions unless it
    lists me again.
16. A run never replaces tallies that are known to be another building's.
17. If the chart gives me no session, and I'm listed, the caretaker is warned.

## Other rules
- A year is the calendar year, with ISO week numbers. So 1 January 2027 is in week 53.
- The household that has had the fewest goes first, even if it's so far behind that it gets every
  popular session for months, and even if an odd-week household so gets mostly Mondays.
- A make-up is a place in line, and no extra session. The household that lost one is first among
  its equals, except at another's regular time, and the building as a whole shares the shortfall.
- A household goes first for a session that its `regular` matches and that it can take, even if it
  has one that day. For a popular one, that's only among those that have had the fewest. The rest of
  the order decides among several such households, and is all that counts for any other session.
- A household isn't held back from other sessions to save its turn for a regular one.
- An amendment only applies `regular` after the kept date, and takes it from the building file.
- A run without `--amend` deals the whole year, and doesn't keep a chart that's already on the door.
  - A new closure moves most later sessions. Closing an evening can move that same morning's.
  - The new chart can name another loser than the household that had the session on the old one.
    That happens if only a part of each day is closed, if somebody was still owed a session, or if
    another closure falls inside the new one.
  - Adding or removing a household, or a wish without dates, changes past months and their tallies.
- A day's popular sessions are dealt before its ordinary ones, and each kind in order of time.
- Ordinary sessions, and popular ones that are still tied, go first to a household with no session
  that day, then to the one with the fewest sessions in all, then to the one that's owed most.
- After that, the longest wait wins, less a day for each time that the household has had the same
  weekday and hours. The last tie goes to the household that's listed first.
- A closed session is lost by the household whose turn it would be if all lost sessions had been
  had, on their own days and hours. Those stop counting once the household is owed nothing. Regular
  times count as usual, so a household that's ahead doesn't lose its regular popular session.
- Popular and ordinary sessions are owed separately, and what's still owed is carried.
- If several closures touch a session, the chart gives the reason of the one that's listed first.
- There is no limit on how many sessions a household gets in a day or a week.
- Sessions can't overlap or pass midnight, though one may end at 24:00. Times are clock times.
- A tally is saved under this year's spelling of the name. If the carried file has several
  spellings, those that were listed come first. Among equals the exact one counts, or else the last,
  and the others are dropped.
- The tally of a household that has left is kept. If it comes back in a later year, `starts_like`
  replaces that tally, with what it was owed, however short the absence was.
- Names that differ in a space in the middle, or in an invisible character, are different names,
  even if they look alike on the chart.
- `starts_like` copies the whole tally as it was carried, and is ignored without `--carry` or
  `--amend`. It can name a household that has left, but not another newcomer. If it names one that's
  coming back, or the household itself, that gives the old tally, with the warning.
- `--carry` only takes the tallies of the year before. Without it, everybody starts from zero.
- `--save` only replaces an empty file or the same year's tallies. If saving fails, no chart is
  printed.
- A run with `--carry` replaces any tallies of its year and building that weren't amended, whichever
  file they were carried from.
- An amendment replaces any tallies of its year and building, amended or not, but carried ones only
  if its own were carried. It's refused if it saves to the file that it amends, and that has changed
  meanwhile.
- A kept session that's closed is lost by its holder even if the holder now rules it out.
- A household that's no longer listed has no wishes. If it's listed again in the same year, it goes
  on from its own tally.
- A household that isn't on the saved chart is new, even if it was there the year before. So a
  `starts_like` that names one on the chart comes before its own carried tally.
- A household that an amendment adds with a tally that's both old and stale only gets the warning
  for an old one.
- A household that was listed when the amended file was saved has no stale tally, even if it counts
  as never added, and so opens from its carried tally again.
- Sessions are compared with the saved chart's day by day, however the building file groups them.
- A saved file is too damaged to amend if its chart doesn't add up to its tallies, as after an edit
  by hand. It can still be carried.
