# Reviews

## 2027-01-07, at f29c4bf: no bug found

### What I tried
- 246 random buildings with wishes, regular times, closures and moves, each carried through three
  years and amended four times a year. A checker of my own read the 3,690 printed charts and their
  tallies, and found no rule broken. The years included 1, 9999, leap years and those with week 53.
- Amending with nothing changed, the same amendment twice, and README.md's examples.
- Mistakes in `regular`, `never` and closures, repeated keys, and names in other scripts or that
  look like the chart's own marks.
- Saved files that were cut short, or damaged in 300 ways. Links, pipes, and the program piped into
  itself. Two amendments at once, 60 times. Nothing panicked, or saved over an unread change.
- 2,000 households with regular times, and a session every minute. No run took over 4 s.

### For the owner to decide
These follow the tickets or NOTES.md, so they aren't bugs, but each could hurt a resident.
All start from example/linden.json in 2027, and **none gives a warning**. The worst come first.

1. **An amendment with an earlier date brings a move forward.** Replace Chen with Olsson, kept until
   31 August, as README.md shows. Then add a leak on 9 June, kept until 30 June. Chen's 15 sessions
   in July and August become none, and Olsson gets 16 before moving in. Should a move keep its date?
2. **Amending an older file replaces a newer chart.** Make that move with `--amend a --save b`. Run
   it again, still from `a`, kept until 31 October. `b` is replaced, and 140 of its sessions through
   that date change hands, among them all 12 of Olsson's. Should that be refused?
3. **A chart that was never amended isn't protected.** Add README.md's `regular` for Farah, and save
   to the same file without `--amend`. 820 of 1,095 sessions change hands, and the record of the
   chart on the door is gone. A run for another building replaces the file too, with all its
   tallies. Should either be refused?
4. **`starts_like` hands on a lead that came from a regular time.** Add 24 households, and give
   Farah Tuesday mornings. Farah gets 59 sessions, and Haddad 28. In 2028 Olsson replaces Farah and
   starts like Farah. Olsson gets 9 sessions all year, none of them ordinary, and Haddad gets 31.
   Should a newcomer pay for that lead?
5. **A shared regular time isn't shared evenly.** In that building of 36, let Farah stay, and give
   Haddad the same Tuesday mornings in 2028. Haddad gets 42 of 52, and Farah none until 15 August.
   Should they alternate?
6. **Nothing limits `regular`.** Write Farah's item as two by mistake:
   `[{"days": ["tuesday"]}, {"hours": "07:00-12:00"}]`. Farah gets 374 ordinary sessions, and the
   others fall from about 60 to about 32. Should so wide a wish get a warning?
7. **A popular regular time can give next to nothing** (NOTES.md's first question). With Thursday
   evenings as its regular time, Berg gets 1 of the 24 open ones in its odd weeks. SPEC.md's "fewest
   first" rules out a guarantee. Should the caretaker be told?
8. **A flat that stood empty takes every popular session** (see NOTES.md's second question). Amend
   Farah out after 28 February. After 31 August, add Olsson, starting like Farah. Olsson gets 14
   popular sessions in a row. So does Farah, if it comes back and starts like Haddad. If Farah
   leaves at New Year and Olsson comes in September 2028, it's 21. Should these count as old?
9. **A late closure doesn't reach a next year that's already dealt.** Deal 2028, and then amend 2027
   to close 27 to 31 December. The 15 lost sessions aren't owed in 2028, even after amending it.
   Only dealing 2028 afresh passes them on. Should an amendment be able to take corrected tallies?
