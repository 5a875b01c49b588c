// Lists the anniversaries of an entry that has been read.

import time
import ./calendar { HebrewDate, Month }
import ./candidates { Choice }
import ./reading { Reading }
import ./span as spans { Span }
import ./wording { Wording }

must not panic

// These are numbered from 0 in C, as `tm_wday` is.
pub type Weekday = sunday | monday | tuesday | wednesday | thursday | friday | saturday

// One day on which an anniversary may be kept.
pub data Anniversary {
  hebrew: HebrewDate,
  // The Gregorian date that has the Hebrew date's daylight, and that daylight's weekday.
  civil: time.Date,
  weekday: Weekday,
  // The Gregorian date on whose evening the day begins.
  evening: time.Date,
  hebrew_wording: Wording,
  civil_wording: Wording,
  // This has the sunset mark.
  evening_wording: Wording,
  // The Hebrew years since the entry.
  years: Int,
  // It's candidate number `place` of the `count` in its Hebrew year, whether or not the others are
  // in the span. A year's only day is 1 of 1.
  place: Int,
  count: Int,
  choice: Choice,
}

pub fn in_span(entry: Reading, span: Span) -> List<Anniversary> {
  proved require entry.is_one_day_or_either_adar()

  original = entry.days[0].hebrew

  // An entry that may mean either Adar has the same days as one in the Adar of a one-Adar year.
  month = if entry.days.size > 1 { Month.adar } else { original.month }
  var found = List<Anniversary>()
  for year in max(original.year + 1, span.first.year)..span.last.year + 1 {
    all = candidates.in_year(year, month, original.day)
    for at, date in all.dates {
      if span.holds(date) {
        found.push(described(date, year - original.year, at + 1, all.dates.size, all.choice))
      }
    }
  }

  found
}

fn described(
  hebrew: HebrewDate,
  years: Int,
  place: Int,
  count: Int,
  choice: Choice,
) -> Anniversary {
  civil = hebrew.civil()
  evening = time.Date.from_day_number(hebrew.day_number() - 1)
  Anniversary {
    hebrew,
    civil,
    weekday: Weekday.all[civil.weekday() % 7],
    evening,
    hebrew_wording: wording.of_hebrew(hebrew),
    civil_wording: wording.of_civil(civil, false),
    evening_wording: wording.of_civil(evening, true),
    years,
    place,
    count,
    choice,
  }
}
