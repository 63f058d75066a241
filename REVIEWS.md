# Reviews

## 2027-01-07, at f29c4bf: no bug found

### What I tried
- 246 random buildings with wishes, regular times, closures and moves, each carried through three
  years and amended four times a year. A checker of my own read the 3,690 printed charts and their
  tallies, and found no rule broken. The years included 1, 9999, leap years and those with week 53.
- Amending with nothing changed, the same amendment twice, and README.md's examples.
- Mistakes in `regular`, `never` and closures, repeated keys, and names in other scripts or that
  look like the chart's own marks.
- Saved files that were cut short, or damaged in 300 ways. Links, pipes, and the program piped into
  itself. Two amendments at once, 60 times. Nothing panicked, or saved over an unread change.
- 2,000 households with regular times, and a session every minute. No run took over 4 s.

### For the owner to decide
These follow the tickets or NOTES.md, so they aren't bugs, but each could hurt a resident.
All start from example/linden.json in 2027, and **none gives a warning**. The worst come first.

1. **An amendment with an earlier date brings a move forward.** Replace Chen with Olsson, kept until
   31 August, as README.md shows. Then add a leak on 9 June, kept until 30 June. Chen's 15 sessions
   in July and August become none, and Olsson gets 16 before moving in. Should a move keep its date?
2. **Amending an older file replaces a newer chart.** Make that move with `--amend a --save b`. Run
   it again, still from `a`, kept until 31 October. `b` is replaced, and 140 of its sessions through
   that date change hands, among them all 12 of Olsson's. Should that be refused?
3. **A chart that was never amended isn't protected.** Add README.md's `regular` for Farah, and save
   to the same file without `--amend`. 820 of 1,095 sessions change hands, and the record of the
   chart on the door is gone. A run for another building replaces the file too, with all its
   tallies. Should either be refused?
4. **`starts_like` hands on a lead that came from a regular time.** Add 24 households, and give
   Farah Tuesday mornings. Farah gets 59 sessions, and Haddad 28. In 2028 Olsson replaces Farah and
   starts like Farah. Olsson gets 9 sessions all year, none of them ordinary, and Haddad gets 31.
   Should a newcomer pay for that lead?
5. **A shared regular time isn't shared evenly.** In that building of 36, let Farah stay, and give
   Haddad the same Tuesday mornings in 2028. Haddad gets 42 of 52, and Farah none until 15 August.
   Should they alternate?
6. **Nothing limits `regular`.** Write Farah's item as two by mistake:
   `[{"days": ["tuesday"]}, {"hours": "07:00-12:00"}]`. Farah gets 374 ordinary sessions, and the
   others fall from about 60 to about 32. Should so wide a wish get a warning?
7. **A popular regular time can give next to nothing** (NOTES.md's first question). With Thursday
   evenings as its regular time, Berg gets 1 of the 24 open ones in its odd weeks. SPEC.md's "fewest
   first" rules out a guarantee. Should the caretaker be told?
8. **A flat that stood empty takes every popular session** (see NOTES.md's second question). Amend
   Farah out after 28 February. After 31 August, add Olsson, starting like Farah. Olsson gets 14
   popular sessions in a row. So does Farah, if it comes back and starts like Haddad. If Farah
   leaves at New Year and Olsson comes in September 2028, it's 21. Should these count as old?
9. **A late closure doesn't reach a next year that's already dealt.** Deal 2028, and then amend 2027
   to close 27 to 31 December. The 15 lost sessions aren't owed in 2028, even after amending it.
   Only dealing 2028 afresh passes them on. Should an amendment be able to take corrected tallies?

## 2027-01-07, at 33e0c95: one small bug

### The bug: a Turkish name loses its tally when its case changes
- **Input.** In example/linden.json, rename Farah to `YILMAZ`, and deal 2027 with `--save a`. It has
  24 popular sessions and 61 ordinary ones. Retype it as `Yılmaz`, and deal 2028 with `--carry a`.
- **The right answer.** It opens with 24 and 61. README.md says that two names are the same if they
  differ only in case, and SPEC.md that tallies carry exactly.
- **What the program did.** It warned that Yılmaz "has no tally", and opened it from zero. Yılmaz
  got the year's first 25 popular sessions, and 49 in all, where Haddad got 24. If both files also
  give it `"starts_like": "Haddad"`, there's no warning, and it opens with Haddad's 25 and 60.

`ÇELİK` and `Çelik` lose the tally too. An amendment takes the retyped name for a move, and one
building file may list both spellings. `YILMAZ` and `Yilmaz` do match, as do `WEISS` and `Weiß`,
and the Greek and Vietnamese names that I tried.

### What I tried
I looked where the review above didn't.
- The release, built as README.md says: moved, through a link, with an empty environment, another
  locale and time zone, and a `calendar.py` in the working folder and on `PYTHONPATH`.
- Files saved by four earlier versions, built from the history, and the gaps that README.md and
  NOTES.md name.
- 150 random buildings, comparing runs that should agree: regrouped sessions, repeated wishes,
  reordered and respelled households, a move undone, a closure called off, and the version before
  `regular`.
- Options in any order, odd paths, closed streams, and building files in Windows encodings.
- 300 amendments that were sent a signal, of which 274 stopped early. Each left the old file or the
  new one, and could be run again.
- Sixty years with six moves in each, and 3,000 warnings through a slow pipe. Nothing was lost.

### For the owner to decide
As above, these aren't bugs, they start from example/linden.json in 2027, and **none gives a
warning**. The worst come first.

10. **A regular time can leave a neighbor with no laundry at all.** Let Haddad rule out all but
    Tuesday mornings, and it gets all 50. Give Farah README.md's `regular`, and Haddad gets no
    session all year. Should the caretaker be warned of a household that gets none?
11. **A regular time is paid back for years after it ends.** Add 24 households, and give Farah
    Tuesday mornings from 2027 to 2029. From 2030 to 2033 Farah gets no ordinary session, and waits
    up to six weeks to wash, while Haddad gets about 22 a year. Should that lead lapse?
12. **`--carry` takes a file that `--amend` calls damaged.** Change Haddad's saved popular count
    from 25 to 2. In 2028 Haddad gets 47 popular sessions, and Farah 26. Should there be a warning?
13. **Another building's file is accepted if the names match,** as flat numbers would. Save a copy
    of the building as Brf Eken, with its households reversed. Linden can carry that file, or amend
    it, which changes 840 of the names on Linden's door. Should that be refused?
14. **Tidying away past closures counts their sessions as had.** Remove the three with dates, and
    amend until 17 October. The 49 sessions that were lost now count as had, and aren't owed. Should
    an amendment say which kept sessions it reopens?
15. **A renamed household isn't owed a loss that's entered late.** Rename Farah to Farah-Ek, with
    `starts_like`, kept until 31 August. Then close 16 to 31 August, kept until 30 September. The
    three lost sessions are owed to the old name, and Farah-Ek's "Before" counts them as had. Should
    a rename differ from a move?
16. **A wish with the wrong year is ignored.** Write Ek's holiday as 2026, and Ek gets four sessions
    while it's away. Should dates outside the year get a warning?
17. **The advice for a file without a chart can replace the chart on the door.** `--amend` refuses
    one from the first version (0f5f1e9), and says to deal and save the year again. That changes 420
    of the 1,095 names. The later versions' charts of the sample came out the same. Should the
    message say to compare the two?
