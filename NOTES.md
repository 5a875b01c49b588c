# Notes

## Rules that must always hold
1. The Hebrew date and the civil date that I get back are the same day.
2. I never get a date that its year doesn't have, such as 30 Kislev in a short year. An entry with
   such a date is refused, and not moved to a day nearby, even when I ask for its anniversaries.
3. If I write only "Adar" in a leap year, I get each month that has that day, and nobody chooses for me.
   If I say which, in full or abbreviated, I get that one alone. A word that README.md's rules set
   apart from Adar never chooses the month for me.
4. A civil date that I mark as after sunset gives the next Hebrew day.
5. Fifteen and sixteen are always written as nine plus six and nine plus seven, in days and in years.
6. Every wording that I get back can be read in again, for every year in the range, and gives the same
   date, with or without CSV's quoting. That includes an anniversary's Hebrew date, daylight and
   evening, which all give the same Hebrew day.
7. No entry, however garbled, stops the office program.
8. A weekday's letter that stands apart from the year never moves my date by a thousand years.
9. Nobody is missed or listed twice. Every later year has a day for each accepted entry, and spans
   that follow one another give, between them, exactly the days that asking year by year gives within
   those dates.
10. A day that's one of several candidates is never shown as the only one.
11. A Hebrew date has one wording in Hebrew, however I wrote its entry, and whether it's the entry's
    own date or an anniversary.

## Other rules
- An entry is one date. It's refused if it has a weekday, a name, a second date or a question mark, or
  spans two days. So "Adar 1-2, 5784" and "Adar 1, 2, 5784" are refused, since they may be two days, but
  "Adar 1 2, 5784" and "Adar 1, 14, 5784" are days of Adar I.
- A date with no year, or with a year below 100, is refused. A civil year needs four digits.
- The day has to be in digits in a civil date, and in one with the month first.
- No number is a year in both calendars' ranges, so "15 Nisan 2027" and "15 Mar 5787" are refused.
- A dash that touches the front of a year in digits, and has a space or the entry's start just before
  it, is a minus sign, and makes the entry unreadable. A slash is never one. Nor is the dash in (-5787).
- A Hebrew entry gets the civil date of its daylight, and not of the evening before.
- The sunset mark is "after sunset" or "after sundown", or the Hebrew, at the start or the end, and the
  civil wording keeps it. "Before sunset" changes nothing. "Evening", "night" and a time of day are
  refused.
- A Hebrew date that's marked as after sunset is refused, since either of two evenings may be meant.
- A month's name is refused if it's broken anywhere but between its parts, as in "Adar I I", or has a
  geresh inside it, as in ב'תשרי. Gershayim are passed over, except in an abbreviation, and in א"ב,
  which may be Adar Bet.
- אד"ר and אד"א are Adar I, אד"ש and אד"ב are Adar II, and מנ"א is Av. Each needs gershayim before its
  last letter, and may have ב or ל before it. In a longer name אד"ר is just the word Adar, so אד"ר שני
  and ואד"ר are Adar II.
- Adar I and Adar II, in full or abbreviated, are refused in a year that has one Adar.
- A date that's all numbers is civil. If the caller gives an order, a date that doesn't fit it is
  refused and not swapped. One that begins with its year is always year, month, day.
- What follows "of" is never the day, or the rest of a month's name. So "the first of Adar 2" is
  refused, as is "3rd of the 4th" in a month-first list, and an entry that begins with "of", בחודש or
  לחודש and then its day. An "of" after a sunset mark is the mark's, and may have the day after it.
- St, nd, rd and th are an ordinal's ending only after a number of one or two digits. Elsewhere they
  make the entry unreadable. So the "Th" of "2027-01-07 Th" is dropped, whichever weekday that is.
- An entry is in CSV's quotes if it begins and ends with a plain ", and each one inside is doubled.
  Only spaces and unseen marks may be outside them. It gets the plain entry's answer, or its reason
  for being refused, even if it was quoted more than once.
- An entry with more than 200 letters, digits and marks is unreadable. Spaces, other punctuation and
  vowel points don't count.
- A numeral's letters go from largest to smallest. Ten plus five or six, and some customary
  reorderings such as תשד"מ and ח"י, are read too, and are written back in the regular form.
- Hebrew wording uses the true geresh and gershayim, and has no final letters in its numerals.
- The report that the thousands were supplied is about the entry as it was written. So a wording
  without them gets that report when it's read in again.
- An anniversary is the same day of the same month as the entry's Hebrew date, so a sunset mark
  counts. Having none isn't a refusal.
- The Adar of a one-Adar year gives both Adars in a leap year. Adar I or Adar II gives that month alone
  in a leap year, and Adar in other years. An entry that may mean either gives the days for both, each
  once.
- In a year without it, 30 Cheshvan gives 29 Cheshvan and 1 Kislev, 30 Kislev gives 29 Kislev and
  1 Tevet, and 30 Adar I gives 30 Shevat, 29 Adar and 1 Nisan.
- A span's ends are in range from 0239-09-16 to 3239-09-19.
- `datelist` takes a year in digits alone, and a span's end only as YYYY-MM-DD, with its zeros. Its
  options are bad if they have a malformed or refused one, half a span, a repeated option, two orders,
  or both a year and a span.
- `datelist` skips a blank line, though it counts it. A byte-order mark at the start of the list
  doesn't stop the first line from being blank.
