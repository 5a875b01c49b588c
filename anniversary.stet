// Lists the anniversaries of an entry that has been read.

import time
import ./calendar { HebrewDate, Month }
import ./candidates { Choice }
import ./reading { Reading }
import ./span as spans { Span }
import ./wording { Wording }

must not panic

// These are numbered from 0 in C, as `tm_wday` is.
pub type Weekday = sunday | monday | tuesday | wednesday | thursday | friday | saturday

// One day on which an anniversary may be kept.
pub data Anniversary {
  hebrew: HebrewDate,
  // The Gregorian date that has the Hebrew date's daylight, and that daylight's weekday.
  civil: time.Date,
  weekday: Weekday,
  // The Gregorian date on whose evening the day begins.
  evening: time.Date,
  hebrew_wording: Wording,
  civil_wording: Wording,
  // This has the sunset mark.
  evening_wording: Wording,
  // The Hebrew years since the entry.
  years: Int,
  // It's candidate number `place` of the `count` in its Hebrew year, whether or not the others are
  // in the span. A year's only day is 1 of 1.
  place: Int,
  count: Int,
  choice: Choice,
}

// Its dates and its weekday are of one Hebrew day, and each wording is of the date beside it.
pub spec fn Anniversary.is_one_day(self) -> Bool {
  @civil.day_number() == @hebrew.day_number()
    and @evening.day_number() == @hebrew.day_number() - 1
    and Int(@weekday) == @civil.weekday() % 7
    and @hebrew_wording == wording.of_hebrew(@hebrew)
    and @civil_wording == wording.of_civil(@civil, false)
    and @evening_wording == wording.of_civil(@evening, true)
}

// The date is in a later year, and is a candidate for a day that the entry may mean.
pub spec fn is_due(entry: Reading, date: HebrewDate) -> Bool {
  any meant in entry.days {
    date.year > meant.hebrew.year
      and candidates.is_candidate(meant.hebrew.month, meant.hebrew.day, date)
  }
}

// The day is due, its years count from the entry, and its place, count and choice are those of its
// whole year.
pub spec fn Anniversary.is_of(self, entry: Reading) -> Bool {
  if not entry.is_one_day_or_either_adar() { return false }
  original = entry.days[0].hebrew
  month = if entry.days.size == 2 { Month.adar } else { original.month }
  all = candidates.in_year(@hebrew.year, month, original.day)
  is_due(entry, @hebrew)
    and @years == @hebrew.year - original.year
    and @count == all.dates.size
    and 1 <= @place <= @count
    and all.dates[@place - 1] == @hebrew
    and @choice == all.choice
}

// Each day is one of the entry's anniversaries in the span, and is later than all those before it.
pub spec fn are_right(days: [Anniversary], entry: Reading, span: Span) -> Bool {
  every i, day in days {
    day.is_one_day()
      and day.is_of(entry)
      and span.holds(day.hebrew)
      and every j in 0..i { days[j].hebrew.is_before(day.hebrew) }
  }
}

pub spec fn is_missed(date: HebrewDate, days: [Anniversary], entry: Reading, span: Span) -> Bool {
  is_due(entry, date) and span.holds(date) and every day in days { day.hebrew != date }
}

pub fn in_span(entry: Reading, span: Span) -> List<Anniversary> {
  proved require entry.is_one_day_or_either_adar()
  claim are_right(result, entry, span)
  claim every date: HebrewDate { not is_missed(date, result, entry, span) }

  original = entry.days[0].hebrew

  // An entry that may mean either Adar has the same days as one in the Adar of a one-Adar year.
  month = if entry.days.size > 1 { Month.adar } else { original.month }
  var found = List<Anniversary>()
  for year in max(original.year + 1, span.first.year)..span.last.year + 1 {
    invariant are_right(found, entry, span)
    invariant every day in found { day.hebrew.year < year }
    invariant every done: HebrewDate {
      if done.year < year { not is_missed(done, found, entry, span) }
    }

    all = candidates.in_year(year, month, original.day)
    for at, date in all.dates {
      invariant are_right(found, entry, span)

      // This is why the next date is later than all those found.
      invariant every day in found { day.hebrew.year < year or all.dates[..at].has(day.hebrew) }
      invariant every done: HebrewDate {
        if done.year < year or all.dates[..at].has(done) { not is_missed(done, found, entry, span) }
      }

      if span.holds(date) {
        found.push(described(date, year - original.year, at + 1, all.dates.size, all.choice))
      }
    }
  }

  found
}

fn described(
  hebrew: HebrewDate,
  years: Int,
  place: Int,
  count: Int,
  choice: Choice,
) -> Anniversary {
  claim result.is_one_day() and result.hebrew == hebrew
  claim (result.years, result.place, result.count, result.choice) == (years, place, count, choice)

  civil = hebrew.civil()
  evening = time.Date.from_day_number(hebrew.day_number() - 1)
  Anniversary {
    hebrew,
    civil,
    weekday: Weekday.all[civil.weekday() % 7],
    evening,
    hebrew_wording: wording.of_hebrew(hebrew),
    civil_wording: wording.of_civil(civil, false),
    evening_wording: wording.of_civil(evening, true),
    years,
    place,
    count,
    choice,
  }
}
