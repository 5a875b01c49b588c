# Reviews

The four bugs below have since been fixed. The owner has answered the questions, or left those
entries as they were. README.md and NOTES.md say what holds today.

## 2027-01-08, at 24fbd1b

Two bugs, both in reading unusual text. None was found in the calendar, the wording or the
anniversaries.

### What was tried
- A model written for this review, against a release build of `datelist`: all 1,095,732 days in all
  four wordings, every evening, and 846,516 anniversary rows, for 267 entries over the whole range and
  300 short spans. Every row agreed.
- About 140 entries by hand: the ends of the range, 5099 and 5100, 5999 and 6000, huge numbers, vowel
  points, quotes, weekdays, small words, two sunset marks and entries cut short.
- Three million jumbled entries from C, alone and on four threads at once. The answers were the same,
  nothing stopped, and the process stayed under 2 MB. README.md's two examples print what it says.
- `datelist` on its own output, joined lists, a full disk, and a 50 MB entry over the whole range (0.3 s).

### Bugs
1. **A ב that may mean "in" can still choose Adar II.**

       ה' אדר,ב-5784
       ה' אדר(ב-5784)
       ה' אדר ב-"תשפ"ד"
       ה' אדר ב-שנת תשפ"ד
       ה' אד"ר,ב-5784

   The first four say "5 Adar, in (the year) 5784", and the last says Adar I. Each should be refused.
   NOTES.md says so of a ב with no mark that stands apart from Adar and is joined to what follows, and
   by its rule 3 nobody chooses an Adar for the writer. The first is refused if it has a space after
   its comma.

   Each gives 5 Adar II 5784 alone. With `--year 5787` each gives 14 March 2027 as the `only day`, so
   5 Adar I, 12 February 2027, is missed with no warning. With the month first, `אדר,ב-14, 5784` also
   gives Adar II alone.

2. **What follows "of" is taken for the day, if nothing is written before it.** `-- of 2nd Adar 5784`
   is a date in the second Adar with its day left blank. It should be refused, since NOTES.md says that
   what follows "of" is never the day. It gives 2 Adar I and 2 Adar II, as does `of 2nd Adar 5784`.
   This one is minor.

### For the owner to decide
These follow from rules or limits in NOTES.md and README.md, but could hurt a user.
- **Should an unlikely year be refused or flagged?** Any number from 100 to 999 gets 5000 added.
  - A year that's cut short passes. `3 Tevet 574` is in 1813, and `ג' טבת תשמ"` is in 5740.
  - A word passes for a missing year. `ט"ו ניסן ש"ז` ("this year") is in 1547, `ט"ו ניסן ת"א`
    (Tel Aviv) in 1641, and `ט"ו ניסן, רן` (a name) in 1490.
  - A slip into the future drops a person from the reminders. `15 Nisan 5887` gets no row and no
    refusal with `--year 5787`.
- **Should ה have to touch a year that has no hundreds?** `ט"ו ניסן (ה') פ"ז` is Thursday 15 Nisan '87,
  and comes back in 5087 (1327), with 700 years to its anniversary in 5787. Without the weekday it's
  refused.
- **Should a bare ב or ל between a weekday's letter and the month be refused?** `א' ל תשרי תשפ"ז` is
  Sunday 30 Tishrei, and comes back as 1 Tishrei, since the ל is taken for "of".
- **Should a weekday change an Adar that's already given?** `ה' אד"ר (ב') תשפ"ד` is Adar II, though it's
  Adar I without the bracket.
- **Should early civil dates stay Gregorian?** A Julian date from an old record gives another Hebrew
  day, with no warning. `13 December 1204` gives 13 Tevet, where the Julian date was 20 Tevet.
- The question at the top of NOTES.md, on the thousands of years outside 5100 to 5999, is still open.

## 2027-01-08, at 88cd572

Two more bugs, both in reading rare text. None was found in the C interface. The code hasn't changed
since the review above, so its bugs and questions still stand.

### What was tried
- From C, the numbers that `datelist` doesn't print, against a new model: all 3,000 year shapes, every
  day's fields and report on the thousands, and anniversaries in 1,075,697 one-day spans. All agreed.
- Extreme 64-bit years and span ends, a null entry of size 0, an entry cut at each byte beside
  unreadable memory, and 20,000 threads with small stacks whose results another thread freed. The heap
  didn't grow, and valgrind found no error or leak in a shorter run. The header compiles as C99 and C++.
- Every word of up to three Latin or Hebrew letters, in brackets at each place in seven entries, and
  every character but the newline after Adar.
- 3,192 entries, each retyped in 11 ways, such as with CSV's quoting, curly quotes and direction marks.
- About 120 entries by hand, with names, row numbers, the year first, and customary numerals.
- `datelist` on UTF-16, Windows-1255, CR line ends, unreadable input, and a million lines (2 s).

### Bugs
1. **"We" for Wednesday chooses Adar II.**

       We, Adar 12, 5784
       (We) Adar 12, 5784
       12 (We) Adar 5784

   Each should be refused. NOTES.md says that an entry with a weekday is refused, and by its rule 3
   nobody chooses an Adar for the writer. The first is refused with Su, Mo, Tu, Th, Fr or Sa. "We-Adar"
   is a spelling of Adar II, but here a comma or brackets set "We" apart.

   Each gives 12 Adar II 5784 alone, which was Friday 22 March 2024. The Wednesday was 12 Adar I,
   21 February. With `--year 5787` the first gives 21 March 2027 as the `only day`, so the real
   anniversary, 19 February 2027, is missed with no warning.

2. **א"ב is read as Av if its quotation mark is doubled, as in a CSV file.**

       "י""ד א""ב תשפ""ד"

   That's `י"ד א"ב תשפ"ד` as CSV writes it. It should be refused as the plain entry is, since NOTES.md
   says that א"ב may be Adar Bet. Elsewhere a doubled mark is read as one, so `אד""ב` is Adar II.

   It gives 14 Av 5784, and with `--year 5787` it gives 17 August 2027 as the `only day`. If Adar Bet
   was meant, that's five months late. This one is minor.

### For the owner to decide
- **Should a name or a note that's set apart be able to choose an Adar?** `14 Adar (b. 5703)` ("born")
  and `14 Adar, Beth, 5784` each give Adar II alone, and its anniversary as the `only day`. With "d." or
  "Ruth" they're refused. "B" and "Beth" are also spellings of the second Adar.
- **Should a ב with a hyphen after it always be refused where it may mean "in"?** `ב-ניסן תשפ"ז` ("in
  Nisan 5787", with no day) gives 2 Nisan, though `בניסן תשפ"ז` is refused. `ה' אדר ב- 5784`, with a
  space after the hyphen, gives Adar II alone.
- **Should an entry be refused if either of two numbers could be its day?** `2nd Adar 1, 5784` gives
  2 Adar I, though `Second Adar 1, 5784` gives 1 Adar II. In a numbered list, `7) Adar 2, 5784` gives
  7 Adar II, though `7) Adar 3, 5784` is refused.
- **Should a span that the library didn't make be refused?** README.md leaves it out of what's proved.
  A zeroed span, or the `ok` of the refused `hebdate_year_span(787)`, gave success and an empty list. So
  a caller that forgets the check would send no reminders, and see no error.
- **Should these be read?** Each is refused, so none gives a wrong date.
  - The customary numerals in `ט"ו בשבט תשח"י`, `יו"ד שבט תש"י` and `ז"ך אדר תשנ"ב`.
  - `"11 בספטמבר 2026, אחרי השקיעה"`, which is the library's own wording in CSV's quotes. The English
    wording is read in quotes.
  - `2027-Jan-07` and `5787 Nisan 15`. The reason given is misleading: "the year is too short to tell
    its century".
