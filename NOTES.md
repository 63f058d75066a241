# Notes

## Rules that must always hold
1. Nobody else has the laundry room during my session.
2. I never get a session that I ruled out, or one when the room is closed.
3. A popular session never goes to a neighbor who has had more of them than I have, if I could
   have taken it, even at their regular time. This isn't applied again to a session that an
   amendment keeps.
4. No open session stands empty if some household could take it, unless an amendment keeps it so.
5. A session that I lose to a closure isn't counted as one that I had, and I'm owed it until it
   has been made up, unless I move out, and start like another household when I come back.
6. My tally is exactly my "Before" plus what the chart gives me, amended or not, and a regular
   session counts like any other of its kind. If I stay, next year starts from exactly that.
7. Odd and even weeks are the ones in a Swedish calendar, also when week 1 follows week 53.
8. No run replaces tallies that are known to be another building's. Leaving out `--carry` never
   destroys tallies that are known to have been carried, and a run without `--amend` never replaces
   an amended file.
9. Nobody opens a year with an old tally unless the caretaker is warned.
10. Amending never gives my session on or before its date to anybody else, and if it's closed, I'm
    the one who is owed it.
11. Amending a freshly dealt chart with an unchanged building file changes no session and no tally,
    whatever the date is.
12. Once my move is entered in a file, no amendment of it gives away my remaining sessions unless it
    lists me again.
13. If the chart gives me no session, and I'm listed, the caretaker is warned.

## Other rules

### Dealing
- A day's popular sessions are dealt before its ordinary ones, and each kind in order of time.
- The household that has had the fewest goes first, even if it's so far behind that it gets every
  popular session for months, and even if an odd-week household so gets mostly Mondays.
- Ordinary sessions, and popular ones that are still tied, go first to a household with no session
  that day, then to the one with the fewest sessions in all, then to the one that's owed most.
  After that, the longest wait wins, less a day for each time that the household has had the same
  weekday and hours. The last tie goes to the household that's listed first.
- A household isn't held back from other sessions to save its turn for a regular one.
- There is no limit on how many sessions a household gets in a day or a week.

### Closures
- A closed session is lost by the household whose turn it would be if all lost sessions had been
  had, on their own days and hours. Those stop counting once the household is owed nothing. Regular
  times count as usual, so a household that's ahead doesn't lose its regular popular session.
- A make-up is a place in line, and no extra session. The household that lost one is first among
  its equals, except at another's regular time, and the building as a whole shares the shortfall.
  Popular and ordinary sessions are owed separately, and what's still owed is carried.
- If several closures touch a session, the chart gives the reason of the one that's listed first.
- Dealing a year again without `--amend` doesn't keep the chart that's on the door.
  - A new closure moves most later sessions. Closing an evening can move that same morning's.
  - The new chart can name another loser than the household that had the session on the old one.
    That happens if only a part of each day is closed, if somebody was still owed a session, or if
    another closure falls inside the new one.
  - Adding or removing a household, or a wish without dates, changes past months and their tallies.

### Names and tallies
- Names that differ in a space in the middle, or in an invisible character, are different names,
  even if they look alike on the chart.
- A tally is saved under this year's spelling of the name, and its other spellings are dropped. If
  an older file has several that were all listed or all absent, and none is exact, the last counts.
- `starts_like` copies the whole tally, with what's owed. It can name a household that has left, but
  not another newcomer. If it names one that's coming back, or the household itself, that gives the
  old tally, with the warning.

### Amending
- A kept session that's closed is lost by its holder even if the holder now rules it out.
- A household that's no longer listed has no wishes.
- A household that an amendment adds with a tally that's both old and stale only gets the warning
  for an old one.
- A household that was listed when the amended file was saved has no stale tally, even if it counts
  as never added, and so opens from its carried tally again.
- Sessions are compared with the saved chart's day by day, however the building file groups them.

### Saving
- `--save` replaces whatever README.md doesn't say that it refuses to. So a run with `--carry`
  replaces carried tallies whichever file they were carried from, and an amendment replaces an
  amended file even if it amends another.
