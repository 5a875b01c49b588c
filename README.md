# hebdate

A synagogue's memorial and anniversary lists mix Hebrew letter numerals, varied English spellings
and civil dates. hebdate is a library that lets a C program read such a list, one entry at a time. It
checks the entry against its year, and gives back the Hebrew and the civil date, each worded in
Hebrew and in English. It also finds an entry's anniversaries in a Hebrew year or between two civil
dates. It leaves questions of observance to the rabbi. It's written in Stet.

## Build it, and try it

Run these commands in this folder. They build the library and `datelist`, a small C program that
calls it for each line of a list.

```sh
stet release hebdate.stet --lib c -o out
cc -O2 -iquote out hosts/c/datelist.c out/libhebdate.a -pthread -o out/datelist
```

Then give it some entries.

```sh
out/datelist <<'END'
Teves 23rd, 5760
י"ד אדר תשפ"ד
11 September 2026, after sunset
30 Kislev 5784
END
```

```text
1	23 Tevet 5760	כ״ג בטבת תש״ס	1 January 2000	1 בינואר 2000
2 either	14 Adar I 5784	י״ד באדר א׳ תשפ״ד	23 February 2024	23 בפברואר 2024
2 or	14 Adar II 5784	י״ד באדר ב׳ תשפ״ד	24 March 2024	24 במרץ 2024
3	1 Tishrei 5787	א׳ בתשרי תשפ״ז	11 September 2026, after sunset	11 בספטמבר 2026, אחרי השקיעה
4	refused: that year has no such date
```

The second entry gets two rows, because it says only Adar in a year that has two. The last is
refused, because Kislev had 29 days that year, and so `datelist` exits with 1.

With `--year 5787`, or with a span such as `--from 2027-03-01 --to 2027-03-31`, it prints a row for
each anniversary instead.

```sh
echo '3 Tevet 5741' | out/datelist --year 5787
```

```text
1	3 Tevet 5787	ג׳ בטבת תשפ״ז	13 December 2026	13 בדצמבר 2026	Sunday	12 December 2026, after sunset	12 בדצמבר 2026, אחרי השקיעה	46	only day
```

The columns, between tabs, are the line number, the Hebrew date and the civil date in English and in
Hebrew, the weekday, the evening on which it begins in both languages, the years since the entry, and
a note such as `only day`, `1 of 2, two Adars` or `3 of 3, no thirtieth`.

Add `--day-first` or `--month-first` to say how the list writes a date such as 3/4/1985. Bad options
get a message on standard error, no rows and exit status 2.

## Read an entry from C

Save this program as out/read.c.

```c
#include <stdio.h>
#include <string.h>
#include "hebdate.h"

int main(void) {
  const char *entry = "14 Adar 784";
  hebdate_Bytes bytes = {.data = (const uint8_t *)entry, .size = strlen(entry)};
  hebdate_ReadingOrProblem result = hebdate_read(bytes, hebdate_Order_unknown);
  if (result.kind == hebdate_ReadingOrProblem_failed) {
    hebdate_Str why = hebdate_explain(result.failed);
    printf("%.*s\n", (int)why.size, why.data);
    return 1;
  }

  // There are two days here, since 5784 has two Adars.
  for (size_t i = 0; i < result.ok.days.size; i++) {
    hebdate_Text hebrew = result.ok.days.data[i].hebrew_wording.english;
    hebdate_Text civil = result.ok.days.data[i].civil_wording.english;
    printf("%.*s is %.*s\n", (int)hebrew.size, hebrew.data, (int)civil.size, civil.data);
  }

  hebdate_drop_Reading(&result.ok);
}
```

```sh
cc -iquote out out/read.c out/libhebdate.a -pthread -o out/read && out/read
```

```text
14 Adar I 5784 is 23 February 2024
14 Adar II 5784 is 24 March 2024
```

A reading also has both dates as numbers, and the year's month lengths and whether it has a leap
month. `hebdate_year_shape` gives those for a year alone. out/hebdate.h describes each field. Text is
UTF-8, and what comes back has a size and no zero byte after it.

## Find anniversaries from C

First make a span, with `hebdate_year_span` for a Hebrew year or `hebdate_civil_span` for two civil
dates. Either may be refused, with a `SpanProblem` that `hebdate_explain_span` puts in English. Then
pass the span with each entry, which is refused just as `hebdate_read` would refuse it.

The caller has to check that a span wasn't refused. The library doesn't check it again, so passing a
refused one may give an empty list and no error.

This program finds an entry's anniversaries in March 2027. Save it as out/march.c.

```c
#include <stdio.h>
#include <string.h>
#include "hebdate.h"

int main(void) {
  hebdate_SpanEnd from = {.year = 2027, .month = 3, .day = 1};
  hebdate_SpanEnd to = {.year = 2027, .month = 3, .day = 31};
  hebdate_SpanOrSpanProblem march = hebdate_civil_span(&from, &to);
  if (march.kind == hebdate_SpanOrSpanProblem_failed) return 2;

  const char *entry = "14 Adar 784";
  hebdate_Bytes bytes = {.data = (const uint8_t *)entry, .size = strlen(entry)};
  hebdate_AnniversaryListOrProblem found =
      hebdate_anniversaries(bytes, hebdate_Order_unknown, &march.ok);
  if (found.kind == hebdate_AnniversaryListOrProblem_failed) return 1;

  for (size_t i = 0; i < found.ok.size; i++) {
    const hebdate_Anniversary *day = &found.ok.data[i];
    hebdate_Text civil = day->civil_wording.english;
    printf("%.*s, %d of %d\n", (int)civil.size, civil.data, (int)day->place, (int)day->count);
  }

  hebdate_drop_AnniversaryList(&found.ok);
}
```

```sh
cc -iquote out out/march.c out/libhebdate.a -pthread -o out/march && out/march
```

```text
23 March 2027, 2 of 2
```

Where customs differ, as with two Adars or a missing thirtieth, each candidate comes back with its
place among that Hebrew year's, and the reason. Above, 14 Adar I is the first of the two, and falls in
February. NOTES.md says which days are candidates.

## What it reads

| Kind | Examples |
|-|-|
| Letter numerals, with or without thousands, marks and vowel points | `ט"ו בניסן תשפ"ז`, `טו ניסן התשפז` |
| The abbreviated months `אד"ר`, `אד"א`, `אד"ש`, `אד"ב` and `מנ"א` | `ה' אד"ר תשפ"ד`, `ט' במנ"א תשפ"ד` |
| English spellings | `15 Nisan 5787`, `Teves 23rd, 5760`, `9 Menachem Av 708`, `14 Adar Sheni 5784` |
| Civil dates | `7 January 2027`, `Jan. 7, 2027`, `2027-01-07`, `7 בינואר 2027` |
| Civil dates after sunset | `7 Jan 2027 after sunset`, `7 בינואר 2027 אחרי השקיעה` |
| Civil dates in numbers | `13/4/1985`. For `3/4/1985`, pass `hebdate_Order_day_first` or `hebdate_Order_month_first` |
| Any of those, quoted as in a CSV file | `"ט""ו בניסן תשפ""ז"`, `"Jan. 7, 2027"` |

months.stet lists the spellings. The library covers the Hebrew years 4000 to 6999, which are the
civil years 239 to 3239. NOTES.md has the finer rules.

### Limits

The text can't settle everything, so the library has these limits:
- A letter that stands before the year may be a weekday. So a letter for the thousands other than ה
  has to touch the rest of the year, as in `ד'תתקס"ה`, or have `אלפים` as the next word, whatever
  punctuation is between them. Otherwise the entry is unreadable, as `ט"ז ניסן ו' תשפ"ז` is. ה may
  stand apart from any year, so `ט"ו ניסן (ה') פ"ז` is in 5087.
- Any number from 100 to 999 in the year's place is a year, however unlikely. `3 Tevet 574` is in 5574,
  and a word whose letters make such a number, such as `ת"א`, is read as one.
- A number before the month is the day, even if it was a row's number. So `7) Adar 2, 5784` is the
  seventh of Adar II.
- Civil dates are Gregorian, even before 1582. A Julian date has to be converted first.
- Every entry is taken to have a day, so `Adar 2 5784` is the second of Adar, and not Adar II.
- `(א')` or `(ב')` after Adar says which Adar it is, and is never a weekday.
- Doubled marks with no quotes around the entry aren't CSV's quoting. So `י""ד א""ב תשפ""ד` is 14 Av,
  though `י"ד א"ב תשפ"ד` is refused because it may mean Adar Bet.
- A `ל` that stands by itself in the day's place is the day, even if it meant "of". So `ל-ניסן תשפ"ז`
  is 30 Nisan.
- A `ב` in the day's place that touches a name in Latin letters is the day, even if it meant "in". So
  `בNisan 5787` is 2 Nisan.

### Words that may be something else

We, B, Beth, ב and ל may be a part of the date or something else. Where the rules below don't make
them a part of it, the entry is refused.

In these rules, a dash is one hyphen, maqaf or longer dash, and not a slash or two hyphens. A mark is
a geresh or gershayim, or an apostrophe or a quotation mark that's typed for one. A quotation mark or
a word such as "the" between two words sets them apart, but a mark inside a word, as in `We'Adar`,
doesn't.

- `We` may be Wednesday. It's part of the month's name only if it touches Adar, or a dash alone joins
  them. So `We-Adar 12, 5784` is in Adar II, and `We, Adar 12, 5784` is refused.
- `B` or `Beth` may be a note or a name. It says which Adar only if nothing but spaces or a dash comes
  between Adar and it, or if it's exactly `(B)` or `(b)`. A `B` with a full stop straight after it
  never does. So `14 Adar, Beth, 5784` and `14 Adar b. 5703` are refused.
- In the day's place or after Adar, a `ב` by itself with no mark may mean "in" and not two.
  - If it has a dash or a digit straight after it, it's neither the day nor the second Adar. So
    `ב-ניסן תשפ"ז` and `ה' אדר,ב-5784` are refused. The exception is where a dash alone joins Adar to
    it, as in `ה-אדר-ב-תשפד`.
  - Nor is it the second Adar if there's a space between Adar and it, and a slash joins it to what
    follows, as in `ה' אדר ב/5784`.
- Between the day and the month, a `ב` or `ל` by itself means "in", as in `ט"ו ב-ניסן תשפ"ז`, unless it
  could be a day. It could in these cases, which are refused:
  - It has a mark, as in `א' ב' תשרי תשפ"ז`.
  - It comes after a dash, a slash or punctuation, as in `כ"ט-ל ניסן תשפ"ז`.
  - The day has no mark or ends in gershayim, and the letter could be the rest of it or the next day,
    as in `כ ב אדר תשפה` or `כט ל ניסן תשפז`.
  - The day is one letter from `א` to `ז`, which may be a weekday, and the `ב` or `ל` neither touches
    the month nor is joined to it by a dash alone. So `א' ל תשרי תשפ"ז`, which may be Sunday the
    thirtieth, is refused, and `א' ל-תשרי תשפ"ז` is 1 Tishrei.

## What it writes

In Hebrew, an entry's date and its anniversaries have the year as plaques and notices do, without its
thousands: 3 Tevet 5741 is `ג׳ בטבת תשמ״א`. A year before 5100 or after 5999 keeps them, as in
`כ׳ בטבת ד׳תתקס״ה`, since it would otherwise be read back as another year, or refused. The English
wording and the number always have the year in full.

## What's proved, and what's tested

The proofs are about dates as numbers. They rely on three jobs that aren't proved:
- Reading the text is only tested. Nothing proves that the date or the sunset mark found in an entry
  is the one that was written, or that a well-written entry is read at all. The limits above show some
  that are misread.
- Writing the text is only tested. Each wording is proved to be made from the date beside it, but not
  to spell that date correctly, or to read back as it.
- Matching the real calendar is only tested. The proofs take the library's word for when each year
  begins and how long its months are, apart from the few facts listed below.

These are proved of `hebdate_read`, for every entry:
- It always ends, and never panics. That leaves out running out of memory, which ends the process,
  as does passing an `Order` or a `Problem` that isn't one of the header's.
- Once the text has been read as a date, the entry is accepted exactly if that date is real and in
  range. The date isn't moved. A Hebrew year from 100 to 999 gets 5000 added, and
  `is_thousands_supplied` is true just then.
- The two dates that come back are the same day. If a sunset mark was found, the civil date stays,
  and the Hebrew date is the next one in the calendar.
- A month that was read as plain Adar gives both Adars in a leap year, apart from the 30th, which only
  Adar I has.
- The month lengths and the leap month that come back are those of the Hebrew date's year.

These are proved of `hebdate_anniversaries`, for every entry and span:
- It always ends and never panics, with the same exceptions, if the span is one that the library made.
- It refuses just the entries that `hebdate_read` refuses, and for the same reason.
- It gives just the days in the span that NOTES.md's rules call for, from the next Hebrew year on, each
  once and in date order. Every later year in the range has at least one.
- An anniversary comes back the same from every span or year that holds it. So spans that follow one
  another agree with asking year by year.
- A day's place, count and reason, as in "2 of 2, two Adars", are those of its whole Hebrew year. It's
  marked as the only day just if that year has no other candidate.
- Its daylight, and its evening taken as after sunset, convert back to its Hebrew date. Its weekday's
  number is the daylight's, and `years` is the number of Hebrew years since the entry.
- A year is accepted just if it's from 4000 to 6999, and holds just that year's days. A civil span is
  accepted just if its ends are real, in range and in order, and holds just the days that have their
  daylight from one end to the other.

These are proved of its parts:
- However long an entry is, there's a fixed limit on the words that are taken from it, and on their size.
- The step that tells the day from the month, as in `3/4/1985`, follows the order that it's given. With
  no order, it refuses just if the two numbers differ and either could be the month. Handing it the
  right numbers and the list's order is only tested.
- Every Hebrew date converts to a civil date and back to itself.
- The letters chosen for a number add up to it, and end in nine and six for 15, or nine and seven
  for 16. Ten is never put with five or six.
- The years chosen to be written without their thousands are just those where supplying the thousands
  gives the same date back.
- A year has 353 to 355 days, or 383 to 385 with a leap month. Its months have 29 or 30 days each,
  and add up to that. Yom Kippur is never on a Friday or a Sunday.
- `hebdate_year_shape` gives that year's shape for each year from 4000 to 6999, and nothing for others.

These are only tested:
- The calendar is the real one. Each new year agrees with Gauss's formula, and all 1,095,732 days
  agree with a checksum of ICU's Hebrew calendar.
- The day, the month, the year and the sunset mark are found in an entry's text. forms.tests writes
  known dates in the forms above, and expects them back. Each month's spellings and abbreviations are
  checked against a second list in spellings.tests, so add a new one there too.
- An entry is refused if one of its words may be something else. That covers a second day, a day after
  "of", a weekday's letter, a minus sign, a stray ordinal's ending, and the rules for `We`, `B`, `Beth`,
  `ב` and `ל`, by which a word that's set apart from Adar doesn't choose the month. refusals.tests tries
  each rule with many gaps between the words.
- An entry in CSV's quotes gets the plain entry's answer, as quoting.tests checks.
- The right reason is given for refusing an entry, a year or a span.
- The anniversaries also agree with a slow model. yearly.tests compares every date with it, in a year
  of each length.
- The wording says the right date, including the letters for 15 and 16 as they're printed. All four
  wordings of every day, and the civil ones of every evening, match a plain version in C and read back
  as that day, with or without CSV's quotes.
- `hebdate_read` takes little memory. Entries of up to 8 MB are read with the library held to 64 KB.
- The C interface, the weekdays' names, and `datelist`'s options and rows are checked by
  hosts/c/tests.c and test/hosts.sh.

`stet prove --thorough` checks the proofs, and `stet test --thorough --scripts` runs all the tests.
