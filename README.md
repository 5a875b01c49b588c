# hebdate

A library for C programs that reads one entry of a memorial or anniversary list, checks it against
its year, and gives back the Hebrew and the civil date, each worded in Hebrew and in English. It
leaves questions of observance to the rabbi. It's written in Stet.

## Build it, and try it

    stet release hebdate.stet --lib c -o out
    cc -O2 -iquote out hosts/c/datelist.c out/libhebdate.a -pthread -o out/datelist
    out/datelist < hosts/c/sample.txt

`datelist` is a small caller that converts a list with one date on each line. It prints
hosts/c/sample.expected, and exits with 1 because the sample's last two entries are refused.

## Call it

```c
#include <stdio.h>
#include <string.h>
#include "hebdate.h"

int main(void) {
  const char *entry = "14 Adar 784";
  hebdate_Bytes bytes = {.data = (const uint8_t *)entry, .size = strlen(entry)};
  hebdate_ReadingOrProblem result = hebdate_read(bytes, hebdate_Order_unknown);
  if (result.kind == hebdate_ReadingOrProblem_failed) {
    hebdate_Str why = hebdate_explain(result.failed);
    printf("%.*s\n", (int)why.size, why.data);
    return 1;
  }

  // There are two days here, since 5784 has two Adars.
  for (size_t i = 0; i < result.ok.days.size; i++) {
    hebdate_Text hebrew = result.ok.days.data[i].hebrew_wording.english;
    hebdate_Text civil = result.ok.days.data[i].civil_wording.english;
    printf("%.*s is %.*s\n", (int)hebrew.size, hebrew.data, (int)civil.size, civil.data);
  }

  hebdate_drop_Reading(&result.ok);
}
```

    14 Adar I 5784 is 23 February 2024
    14 Adar II 5784 is 24 March 2024

A reading also has both dates as numbers, and the year's month lengths and whether it has a leap
month. `hebdate_year_shape` gives those for a year alone. out/hebdate.h describes each field. Text is
UTF-8, and what comes back has a size and no zero byte after it.

## What it reads

| Kind | Examples |
|-|-|
| Letter numerals, with or without thousands, marks and vowel points | `ט"ו בניסן תשפ"ז`, `טו ניסן התשפז` |
| English spellings | `15 Nisan 5787`, `Teves 23rd, 5760`, `9 Menachem Av 708`, `14 Adar Sheni 5784` |
| Civil dates | `7 January 2027`, `Jan. 7, 2027`, `2027-01-07`, `7 בינואר 2027` |
| Civil dates after sunset | `7 Jan 2027 after sunset`, `7 בינואר 2027 אחרי השקיעה` |
| Civil dates in numbers | `13/4/1985`. For `3/4/1985`, pass `hebdate_Order_day_first` or `hebdate_Order_month_first` |

months.stet lists the spellings. It covers the Hebrew years 4000 to 6999, which are the civil years
239 to 3239. NOTES.md has the finer rules, and the questions that are still open.

## What's proved, and what's tested

These are proved:
- Reading always ends, and no entry makes it panic. That leaves out running out of memory, which
  ends the process, as does passing an `Order` or a `Problem` that isn't one of the header's.
- The two dates that come back are the same day. After sunset, the Hebrew date is the next one in the
  calendar. Every Hebrew date converts to a civil date and back to itself.
- Once an entry's day, month and year are found, it's accepted exactly if that year is in range and
  has that date. The date isn't moved, and a Hebrew year from 100 to 999 gets 5000 added.
- Adar alone in a leap year gives both months, apart from the 30th, which only Adar I has.
- The letters chosen for a number add up to it, and end in nine and six for 15, or nine and seven
  for 16. Ten is never put with five or six.
- A year has 353 to 355 days, or 383 to 385 with a leap month, and its months add up to that. Yom
  Kippur is never on a Friday or a Sunday.

These are only tested:
- That this is the real calendar. Each new year agrees with Gauss's formula, and all 1,095,732 days
  agree with a checksum of ICU's Hebrew calendar.
- Finding the day, the month, the year and the sunset mark in an entry's text.
- Turning dates and letters into wording. All four wordings of every day read back as that day.
- The C interface, by hosts/c/tests.c and test/hosts.sh.
