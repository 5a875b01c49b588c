// Checks a parsed entry against its year, and gives the days that it may mean.

import time
import ./calendar { HebrewDate, Month, Year, YearShape }
import ./entry { CivilEntry, Entry, HebrewEntry }
import ./problem { Problem }
import ./wording { Wording }

must not panic

// One day, in both calendars.
pub data Dates {
  hebrew: HebrewDate,
  // The Gregorian date. For a Hebrew entry, it's the one that has the Hebrew date's daylight.
  civil: time.Date,
  // True if a civil entry said so. `civil` is then as it was written, and `hebrew` is the day that
  // began on its evening.
  is_after_sunset: Bool,
  hebrew_wording: Wording,
  civil_wording: Wording,
}

pub spec fn Dates.is_one_day(self) -> Bool {
  @hebrew.day_number() == @civil.day_number() + if @is_after_sunset { 1 } else { 0 }
}

pub data Reading {
  // One day, or two if the entry says only Adar in a leap year. Then Adar I is first.
  days: List<Dates>,
  // The Hebrew year that the days are in.
  shape: YearShape,
  // True if the entry's year had no thousands, and 5000 was added.
  is_thousands_supplied: Bool,
}

// Each wording is of the date beside it, and the shape is of that date's year.
pub spec fn Reading.is_consistent(self) -> Bool {
  every day in @days {
    @shape.is_of(day.hebrew.year)
      and day.hebrew_wording == wording.of_hebrew(day.hebrew)
      and day.civil_wording == wording.of_civil(day.civil, day.is_after_sunset)
  }
}

// There's one day, or else the same day of both Adars.
pub spec fn Reading.is_one_day_or_either_adar(self) -> Bool {
  @days.size == 1
    or (@days is [first, second]
      and first.hebrew.month == :adar_1
      and second.hebrew.month == :adar_2
      and first.hebrew.day == second.hebrew.day
      and first.hebrew.year == second.hebrew.year)
}

// The entry's year is in range, and has that date.
pub spec fn is_real(entry: Entry) -> Bool {
  match entry {
    :hebrew(written) => written.year >= 100
      and Year.of(year_meant(written.year)) is some(year)
      and has_date(year, written.month, written.day)
    :civil(written) => time.Date.of(written.year, written.month, written.day) is some(date)
      and HebrewDate.from_civil(date, written.is_after_sunset) is not none
  }
}

// These are just the days that the entry may mean.
pub spec fn Reading.is_of(self, entry: Entry) -> Bool {
  match entry {
    :hebrew(written) => @is_thousands_supplied == (written.year <= 999)
      and @shape.year == year_meant(written.year)
      and @days.map(day => day.hebrew.month)
        == months_meant(calendar.is_leap(@shape.year), written.month, written.day)
      and every day in @days {
        day.hebrew.year == year_meant(written.year)
          and day.hebrew.day == written.day
          and not day.is_after_sunset
      }
    :civil(written) => not @is_thousands_supplied
      and @days is [day]
      and day.is_after_sunset == written.is_after_sunset
      and time.Date.of(written.year, written.month, written.day) == day.civil
      and HebrewDate.from_civil(day.civil, written.is_after_sunset) == day.hebrew
  }
}

pub fn of_hebrew(entry: HebrewEntry) -> Reading {
  claim succeeds == is_real(:hebrew(entry))
  claim if succeeds { result.is_of(:hebrew(entry)) and result.is_consistent() }
  claim if succeeds {
    every day in result.days { day.is_one_day() }
  }

  year = full_year(entry.year)
  days = possible_dates(year, entry.month, entry.day).map(date => dates(date, date.civil(), false))
  Reading { days, shape: calendar.shape(year), is_thousands_supplied: year != entry.year }
}

pub fn of_civil(entry: CivilEntry) -> Reading {
  claim succeeds == is_real(:civil(entry))
  claim if succeeds { result.is_of(:civil(entry)) and result.is_consistent() }
  claim if succeeds {
    every day in result.days { day.is_one_day() }
  }

  if time.Year.of(entry.year) is none { fail Problem.out_of_range }
  civil = time.Date.of(entry.year, entry.month, entry.day) else fail Problem.no_such_day
  hebrew = HebrewDate.from_civil(civil, entry.is_after_sunset) else fail Problem.out_of_range
  Reading {
    days: [dates(hebrew, civil, entry.is_after_sunset)],
    shape: calendar.shape(hebrew.year),
    is_thousands_supplied: false,
  }
}

spec fn year_meant(written: Int) -> Int {
  if written <= 999 { 5000 + written } else { written }
}

spec fn has_date(year: Year, month: Month, day: Int) -> Bool {
  is_either_adar = month == :adar and calendar.is_leap(year)
  1 <= day <= calendar.month_length(year, if is_either_adar { :adar_1 } else { month })
}

// Only Adar I has a thirtieth day.
spec fn months_meant(is_leap: Bool, month: Month, day: Int) -> [Month] {
  if month != :adar or not is_leap {
    [month]
  } else if day == 30 {
    [Month.adar_1]
  } else {
    [Month.adar_1, :adar_2]
  }
}

// A year below 100 is refused, since 87 more likely means 5787 than 5087.
fn full_year(written: Int) -> Year {
  claim succeeds == (100 <= written <= 999 or 4000 <= written <= 6999)
  claim if succeeds {
    result == if written <= 999 { 5000 + written } else { written }
  }

  if written < 100 { fail Problem.short_year }
  Year.of(if written < 1000 { 5000 + written } else { written }) else fail Problem.out_of_range
}

fn possible_dates(year: Year, month: Month, day: Int) -> List<HebrewDate> {
  claim succeeds == has_date(year, month, day)
  claim if succeeds {
    every date in result { date.year == year and date.day == day }
  }

  claim if succeeds {
    result.map(date => date.month) == months_meant(calendar.is_leap(year), month, day)
  }

  if month is :adar_1 | :adar_2 and not calendar.is_leap(year) { fail Problem.not_leap_year }

  months: List<Month> = if month == :adar and calendar.is_leap(year) {
    [:adar_1, :adar_2]
  } else {
    [month]
  }

  possible = months.filter_map(each => HebrewDate.of(year, each, day))
  if possible.is_empty() { fail Problem.no_such_day }
  possible
}

fn dates(hebrew: HebrewDate, civil: time.Date, is_after_sunset: Bool) -> Dates {
  Dates {
    hebrew,
    civil,
    is_after_sunset,
    hebrew_wording: wording.of_hebrew(hebrew),
    civil_wording: wording.of_civil(civil, is_after_sunset),
  }
}
