# Reviews

## 2027-01-08, at 24fbd1b

Two bugs, both in reading unusual text. None was found in the calendar, the wording or the
anniversaries.

### What was tried
- A model written for this review, against a release build of `datelist`: all 1,095,732 days in all
  four wordings, every evening, and 846,516 anniversary rows, for 267 entries over the whole range and
  300 short spans. Every row agreed.
- About 140 entries by hand: the ends of the range, 5099 and 5100, 5999 and 6000, huge numbers, vowel
  points, quotes, weekdays, small words, two sunset marks and entries cut short.
- Three million jumbled entries from C, alone and on four threads at once. The answers were the same,
  nothing stopped, and the process stayed under 2 MB. README.md's two examples print what it says.
- `datelist` on its own output, joined lists, a full disk, and a 50 MB entry over the whole range (0.3 s).

### Bugs
1. **A ב that may mean "in" can still choose Adar II.**

       ה' אדר,ב-5784
       ה' אדר(ב-5784)
       ה' אדר ב-"תשפ"ד"
       ה' אדר ב-שנת תשפ"ד
       ה' אד"ר,ב-5784

   The first four say "5 Adar, in (the year) 5784", and the last says Adar I. Each should be refused.
   NOTES.md says so of a ב with no mark that stands apart from Adar and is joined to what follows, and
   by its rule 3 nobody chooses an Adar for the writer. The first is refused if it has a space after
   its comma.

   Each gives 5 Adar II 5784 alone. With `--year 5787` each gives 14 March 2027 as the `only day`, so
   5 Adar I, 12 February 2027, is missed with no warning. With the month first, `אדר,ב-14, 5784` also
   gives Adar II alone.

2. **What follows "of" is taken for the day, if nothing is written before it.** `-- of 2nd Adar 5784`
   is a date in the second Adar with its day left blank. It should be refused, since NOTES.md says that
   what follows "of" is never the day. It gives 2 Adar I and 2 Adar II, as does `of 2nd Adar 5784`.
   This one is minor.

### For the owner to decide
These follow from rules or limits in NOTES.md and README.md, but could hurt a user.
- **Should an unlikely year be refused or flagged?** Any number from 100 to 999 gets 5000 added.
  - A year that's cut short passes. `3 Tevet 574` is in 1813, and `ג' טבת תשמ"` is in 5740.
  - A word passes for a missing year. `ט"ו ניסן ש"ז` ("this year") is in 1547, `ט"ו ניסן ת"א`
    (Tel Aviv) in 1641, and `ט"ו ניסן, רן` (a name) in 1490.
  - A slip into the future drops a person from the reminders. `15 Nisan 5887` gets no row and no
    refusal with `--year 5787`.
- **Should ה have to touch a year that has no hundreds?** `ט"ו ניסן (ה') פ"ז` is Thursday 15 Nisan '87,
  and comes back in 5087 (1327), with 700 years to its anniversary in 5787. Without the weekday it's
  refused.
- **Should a bare ב or ל between a weekday's letter and the month be refused?** `א' ל תשרי תשפ"ז` is
  Sunday 30 Tishrei, and comes back as 1 Tishrei, since the ל is taken for "of".
- **Should a weekday change an Adar that's already given?** `ה' אד"ר (ב') תשפ"ד` is Adar II, though it's
  Adar I without the bracket.
- **Should early civil dates stay Gregorian?** A Julian date from an old record gives another Hebrew
  day, with no warning. `13 December 1204` gives 13 Tevet, where the Julian date was 20 Tevet.
- The question at the top of NOTES.md, on the thousands of years outside 5100 to 5999, is still open.
