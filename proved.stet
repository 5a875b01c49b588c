// Laws of the calendar that compare several calls.

import time
import ./calendar { HebrewDate, Month, Year }

// No two dates share a civil day, and none is left without one.
pub proof fn a_date_converts_back(date: HebrewDate) {
  claim HebrewDate.from_civil(date.civil(), false) == date

  is_found_by_its_number(date, date.day_number())
}

proof fn is_found_by_its_number(date: HebrewDate, number: Int) {
  require number == date.day_number()
  claim HebrewDate.from_day_number(number) == date

  prove calendar.first_day <= number <= calendar.last_day
  prove HebrewDate.from_day_number(number) is not none

  if HebrewDate.from_day_number(number) is some(found) {
    calendar.each_day_has_one_date(date, found)
  }
}

// This is the order of the months as a wall calendar has it, with no day numbers.
spec fn month_after(month: Month, is_leap: Bool) -> Month {
  match month {
    :tishrei => :cheshvan
    :cheshvan => :kislev
    :kislev => :tevet
    :tevet => :shevat
    :shevat => if is_leap { :adar_1 } else { :adar }
    :adar_1 => :adar_2
    :adar | :adar_2 => :nisan
    :nisan => :iyar
    :iyar => :sivan
    :sivan => :tammuz
    :tammuz => :av
    :av => :elul
    :elul => :tishrei
  }
}

spec fn day_after(date: HebrewDate) -> HebrewDate? {
  if date.day < calendar.month_length(date.year, date.month) {
    return HebrewDate.of(date.year, date.month, date.day + 1)
  }

  year = try Year.of(if date.month == :elul { date.year + 1 } else { date.year })
  HebrewDate.of(year, month_after(date.month, calendar.is_leap(date.year)), 1)
}

proof fn days_are_numbered_in_order(date: HebrewDate, number: Int) {
  require number == date.day_number()
  claim match day_after(date) {
    some(next) => next.day_number() == number + 1
    none => number == calendar.last_day
  } by {
    cases date.month
  }
}

pub proof fn sunset_begins_the_next_day(civil: time.Date) {
  claim if HebrewDate.from_civil(civil, false) is some(daytime) {
    HebrewDate.from_civil(civil, true) == day_after(daytime)
  }

  if HebrewDate.from_civil(civil, false) is some(daytime) {
    days_are_numbered_in_order(daytime, civil.day_number())
    if day_after(daytime) is some(next) { is_found_by_its_number(next, civil.day_number() + 1) }
  }
}

// The postponements exist so that this never happens.
pub proof fn yom_kippur_is_never_next_to_shabbat(year: Year) {
  claim HebrewDate { year, month: :tishrei, day: 10 }.civil().weekday() is not 5 | 7
}
