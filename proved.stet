// Laws that compare several calls, and harms that reading an entry or listing its anniversaries
// must never do.

import time
import ./anniversary
import ./calendar { HebrewDate, Month, Year }
import ./candidates
import ./entry { CivilEntry, HebrewEntry, Order }
import ./hebdate
import ./numerals
import ./reading as readings
import ./span as spans { Span }

// No two dates share a civil day, and none is left without one.
pub proof fn a_date_converts_back(date: HebrewDate) {
  claim HebrewDate.from_civil(date.civil(), false) == date

  is_found_by_its_number(date, date.day_number())
}

proof fn is_found_by_its_number(date: HebrewDate, number: Int) {
  require number == date.day_number()
  claim HebrewDate.from_day_number(number) == date

  prove calendar.first_day <= number <= calendar.last_day
  prove HebrewDate.from_day_number(number) is not none

  if HebrewDate.from_day_number(number) is some(found) {
    // Neither date is before the other, so they're the same.
    calendar.numbers_keep_order(date, found)
    calendar.numbers_keep_order(found, date)
  }
}

// This is the order of the months as a wall calendar has it, with no day numbers.
spec fn month_after(month: Month, is_leap: Bool) -> Month {
  match month {
    :tishrei => :cheshvan
    :cheshvan => :kislev
    :kislev => :tevet
    :tevet => :shevat
    :shevat => if is_leap { :adar_1 } else { :adar }
    :adar_1 => :adar_2
    :adar | :adar_2 => :nisan
    :nisan => :iyar
    :iyar => :sivan
    :sivan => :tammuz
    :tammuz => :av
    :av => :elul
    :elul => :tishrei
  }
}

spec fn day_after(date: HebrewDate) -> HebrewDate? {
  if date.day < calendar.month_length(date.year, date.month) {
    return HebrewDate.of(date.year, date.month, date.day + 1)
  }

  year = try Year.of(if date.month == :elul { date.year + 1 } else { date.year })
  HebrewDate.of(year, month_after(date.month, calendar.is_leap(date.year)), 1)
}

proof fn days_are_numbered_in_order(date: HebrewDate, number: Int) {
  require number == date.day_number()
  claim match day_after(date) {
    some(next) => next.day_number() == number + 1
    none => number == calendar.last_day
  } by {
    cases date.month
  }
}

pub proof fn sunset_begins_the_next_day(civil: time.Date) {
  claim if HebrewDate.from_civil(civil, false) is some(daytime) {
    HebrewDate.from_civil(civil, true) == day_after(daytime)
  }

  if HebrewDate.from_civil(civil, false) is some(daytime) {
    days_are_numbered_in_order(daytime, civil.day_number())
    if day_after(daytime) is some(next) { is_found_by_its_number(next, civil.day_number() + 1) }
  }
}

// The postponements exist so that this never happens.
pub proof fn yom_kippur_is_never_next_to_shabbat(year: Year) {
  claim HebrewDate { year, month: :tishrei, day: 10 }.civil().weekday() is not 5 | 7
}

// A month that the year has is whole, so none of its first 29 days is ever refused.
pub proof fn months_have_29_or_30_days(year: Year, month: Month) {
  spec is_missing = if calendar.is_leap(year) { month == :adar } else { month is :adar_1 | :adar_2 }

  claim if is_missing {
    calendar.month_length(year, month) == 0
  } else {
    calendar.month_length(year, month) is 29 | 30
  }
}

// Whatever comes back is on the day that was written, in a month of the name that was written.
pub proof fn a_hebrew_date_is_never_moved(text: Str, order: Order) {
  claim if entry.parse(text, order) returns :hebrew(written)
      and hebdate.read(text, order) returns reading {
    every day in reading.days {
      day.hebrew.day == written.day
        and day.hebrew.year % 1000 == written.year % 1000
        and (day.hebrew.month == written.month
          or (written.month == :adar and day.hebrew.month is :adar_1 | :adar_2))
    }
  }
}

// Either Adar that has the day comes back, so nobody chooses for the writer.
pub proof fn no_adar_is_left_out(text: Str, order: Order, date: HebrewDate) {
  require date.month is :adar | :adar_1 | :adar_2

  claim if entry.parse(text, order) returns :hebrew(written)
      and written.month == :adar
      and written.day == date.day
      and (written.year == date.year
        or (100 <= written.year <= 999 and written.year + 5000 == date.year)) {
    hebdate.read(text, order) returns reading and any day in reading.days { day.hebrew == date }
  }
}

// The thousands are left out just where the date means the same day without them. So that never
// moves a date or gets it refused, and no year keeps them needlessly.
pub proof fn thousands_are_left_out_just_where_that_is_safe(date: HebrewDate) {
  spec short = HebrewEntry { year: date.year % 1000, month: date.month, day: date.day }

  claim if readings.of_hebrew(short) returns reading
      and reading.days is [day]
      and day.hebrew == date {
    numerals.without_thousands(date.year) is some(number) and number == short.year
  } else {
    numerals.without_thousands(date.year) is none
  }
}

// Two entries that differ only in the mark give one civil date, and Hebrew dates a day apart.
pub proof fn the_sunset_mark_gives_the_next_day(plain: Str, marked: Str, order: Order) {
  claim if entry.parse(plain, order) returns :civil(written)
      and not written.is_after_sunset
      and entry.parse(marked, order) returns :civil(later)
      and later == CivilEntry { ..written, is_after_sunset: true }
      and hebdate.read(plain, order) returns daytime
      and hebdate.read(marked, order) returns evening {
    evening.days[0].civil == daytime.days[0].civil
      and evening.days[0].hebrew == day_after(daytime.days[0].hebrew)
  }

  if hebdate.read(plain, order) returns daytime {
    sunset_begins_the_next_day(daytime.days[0].civil)
  }
}

// Nobody is missed: whatever the entry, each later year has a day for it.
pub proof fn every_later_year_has_a_day(text: Str, order: Order, year: Year) {
  claim if hebdate.read(text, order) returns reading
      and year > reading.shape.year
      and hebdate.year_span(year) returns span {
    hebdate.anniversaries(text, order, span) returns days
      and any day in days { day.hebrew.year == year }
  }

  if hebdate.read(text, order) returns reading and year > reading.shape.year {
    original = reading.days[0].hebrew
    first = candidates.in_year(year, original.month, original.day).dates[0]
    prove first.year == year and anniversary.is_due(reading, first)
  }
}

// Nobody is listed twice, and the civil dates rise.
pub proof fn anniversaries_are_in_date_order(
  text: Str,
  order: Order,
  span: Span,
  i: Size,
  j: Size,
) {
  claim if hebdate.anniversaries(text, order, span) returns days and i < j < days.size {
    days[i].civil.day_number() < days[j].civil.day_number()
  }

  if hebdate.anniversaries(text, order, span) returns days and i < j < days.size {
    calendar.numbers_keep_order(days[i].hebrew, days[j].hebrew)
  }
}

// A day that one span gives is given, just as it is, by any other that holds it. So it makes no
// difference how the dates are cut into spans, or whether they're asked for year by year.
pub proof fn spans_agree(text: Str, order: Order, one: Span, other: Span) {
  claim if hebdate.anniversaries(text, order, one) returns days
      and hebdate.anniversaries(text, order, other) returns others {
    every day in days { others.has(day) == other.holds(day.hebrew) }
  }
}

// If any two spans give different days of one year, neither is shown as the only one.
pub proof fn one_of_several_is_never_the_only_day(text: Str, order: Order, one: Span, other: Span) {
  claim if hebdate.anniversaries(text, order, one) returns days
      and hebdate.anniversaries(text, order, other) returns others {
    every day in days {
      every rival in others {
        if rival.hebrew.year == day.hebrew.year and rival.hebrew != day.hebrew {
          day.choice != :only_day and day.count > 1 and day.place != rival.place
        }
      }
    }
  }
}

// Its daylight, and its evening with the sunset mark, both convert back to its Hebrew date.
pub proof fn an_anniversary_converts_back(text: Str, order: Order, span: Span, at: Size) {
  claim if hebdate.anniversaries(text, order, span) returns days and at < days.size {
    HebrewDate.from_civil(days[at].civil, false) == days[at].hebrew
      and HebrewDate.from_civil(days[at].evening, true) == days[at].hebrew
  }

  if hebdate.anniversaries(text, order, span) returns days and at < days.size {
    is_found_by_its_number(days[at].hebrew, days[at].hebrew.day_number())
  }
}
