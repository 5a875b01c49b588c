// The fixed Hebrew calendar: when each year begins, and how long its months are.
//
// A day number counts days from 1 January 1970, as `time.Date` does. A Hebrew day begins at sunset,
// and has the number of the civil day that it shares its daylight with.

import time

must not panic

export const first_year = 4000
export const last_year = 6999

// These are the civil years 239 to 3239. No number is a year in both calendars, so a date that has
// one calendar's month and the other's year is refused.
pub type Year = Int where first_year <= it <= last_year

// The months in the order of the year. A leap year has `adar_1` and `adar_2` in place of `adar`.
pub type Month =
  | tishrei
  | cheshvan
  | kislev
  | tevet
  | shevat
  | adar
  | adar_1
  | adar_2
  | nisan
  | iyar
  | sivan
  | tammuz
  | av
  | elul

pub type MonthLength = Int where 0 <= it <= 30

// Seven years in every nineteen have a leap month.
pub fn is_leap(year: Year) -> Bool {
  claim result == (year % 19 is 0 | 3 | 6 | 8 | 11 | 14 | 17)

  has_leap_month(year)
}

fn has_leap_month(year: Size) -> Bool { (7 * year + 1) % 19 < 7 }

// The calendar counts time in parts, from six in the evening.
const hour = 1080
const whole_day = 24 * hour
const lunar_month = 29 * whole_day + 12 * hour + 793

// The first new moon was 5 hours and 204 parts into the Monday that began the year 1.
const first_new_moon = 5 * hour + 204
const first_monday = -2_092_590

const monday = 0
const tuesday = 1
const wednesday = 2
const friday = 4
const sunday = 6

// Returns the day number of 1 Tishrei, which is the day of the mean new moon unless it's postponed.
fn new_year(year: Int) -> Int {
  require first_year <= year <= last_year + 1

  months_passed = (235 * year - 234) / 19
  new_moon = first_new_moon + months_passed * lunar_month
  day = new_moon / whole_day
  part = new_moon % whole_day

  is_after_noon = part >= 18 * hour
  is_year_too_long = day % 7 == tuesday and part >= 9 * hour + 204 and not has_leap_month(year)
  is_last_year_too_short =
    day % 7 == monday and part >= 15 * hour + 589 and has_leap_month(year - 1)
  earliest = if is_after_noon or is_year_too_long or is_last_year_too_short { day + 1 } else { day }

  is_barred = [sunday, wednesday, friday].has(earliest % 7)
  first_monday + if is_barred { earliest + 1 } else { earliest }
}

pub fn year_length(year: Year) -> Int {
  claim if is_leap(year) { 383 <= result <= 385 } else { 353 <= result <= 355 }

  new_year(year + 1) - new_year(year)
}

// Returns 0 for a month that the year doesn't have.
pub fn month_length(year: Year, month: Month) -> MonthLength {
  match month {
    :tishrei | :shevat | :nisan | :sivan | :av => 30
    :tevet | :iyar | :tammuz | :elul => 29
    :cheshvan => if year_length(year) is 355 | 385 { 30 } else { 29 }
    :kislev => if year_length(year) is 353 | 383 { 29 } else { 30 }
    :adar => if is_leap(year) { 0 } else { 29 }
    :adar_1 => if is_leap(year) { 30 } else { 0 }
    :adar_2 => if is_leap(year) { 29 } else { 0 }
  }
}

pub data YearShape {
  year: Year,
  is_leap: Bool,
  // The number of days in the year.
  length: Int,
  // The number of days in each month, indexed by Month, with 0 for one that the year doesn't have.
  month_lengths: [MonthLength; 14],
}

pub spec fn YearShape.is_of(self, year: Year) -> Bool {
  @year == year
    and @is_leap == is_leap(year)
    and @length == year_length(year)
    and every month: Month { @month_lengths[Int(month)] == month_length(year, month) }
}

pub fn shape(year: Year) -> YearShape {
  claim result.is_of(year)
  claim result.month_lengths.sum() == result.length

  var month_lengths: [MonthLength; 14] = [0; 14]
  for at, month in Month.all { month_lengths[at] = month_length(year, month) }
  YearShape { year, is_leap: is_leap(year), length: year_length(year), month_lengths }
}

pub type Day = Int where 1 <= it <= 30

// A date that its year really has.
pub data HebrewDate { year: Year, month: Month, day: Day } where day <= month_length(year, month)

// Returns none if the year has no such month, or the month has no such day.
pub fn HebrewDate.of(year: Year, month: Month, day: Int) -> HebrewDate? {
  claim (result is not none) == (1 <= day <= month_length(year, month))
  claim if result is some(date) {
    date.year == year and date.month == month and date.day == day
  }

  if 1 <= day <= month_length(year, month) { HebrewDate { year, month, day } } else { none }
}

fn days_before(year: Year, month: Month) -> Int {
  Month.all[..Int(month)].sum(earlier => month_length(year, earlier))
}

pub fn HebrewDate.day_number(self) -> time.DayNumber {
  claim never panics
  claim terminates
  claim first_day <= result <= last_day by { cases @month }

  new_year(@year) + days_before(@year, @month) + @day - 1
}

pub const first_day = new_year(first_year)
pub const last_day = new_year(last_year + 1) - 1

// Returns none for a day outside the years that the library covers.
pub fn HebrewDate.from_day_number(number: Int) -> HebrewDate? {
  claim never panics
  claim terminates
  claim (result is not none) == (first_day <= number <= last_day)
  claim if result is some(date) { date.day_number() == number }

  if not (first_day <= number <= last_day) { return none }
  year = year_of(number)
  var day = number - new_year(year) + 1
  for month in Month.all {
    if day <= month_length(year, month) { return HebrewDate { year, month, day } }
    day -= month_length(year, month)
  }

  never
}

fn year_of(number: Int) -> Year {
  require first_day <= number <= last_day
  claim new_year(result) <= number < new_year(result + 1)

  var low: Year = first_year, high: Year = last_year
  while low < high {
    // The day is in one of the years from low to high.
    invariant low <= high and new_year(low) <= number < new_year(high + 1)

    middle = (low + high + 1) / 2
    if new_year(middle) <= number { low = middle } else { high = middle - 1 }
  }

  low
}

// Returns the civil date that has this date's daylight.
pub fn HebrewDate.civil(self) -> time.Date {
  claim result.day_number() == @day_number()

  time.Date.from_day_number(@day_number())
}

// Returns none for a day outside the years that the library covers.
pub fn HebrewDate.from_civil(civil: time.Date, is_after_sunset: Bool) -> HebrewDate? {
  spec number = civil.day_number() + if is_after_sunset { 1 } else { 0 }

  claim (result is not none) == (first_day <= number <= last_day)
  claim if result is some(date) { date.day_number() == number }

  HebrewDate.from_day_number(civil.day_number() + if is_after_sunset { 1 } else { 0 })
}

pub spec fn HebrewDate.is_before(self, other: HebrewDate) -> Bool {
  @year < other.year
    or (@year == other.year and Int(@month) < Int(other.month))
    or (@year == other.year and @month == other.month and @day < other.day)
}

// Day numbers run in the order of years, months and days.
pub proof fn numbers_keep_order(a: HebrewDate, b: HebrewDate) {
  claim a.is_before(b) == (a.day_number() < b.day_number())

  // Each date lies within its own year, and a year's months follow one another.
  is_within_its_year(a)
  is_within_its_year(b)
  months_do_not_overlap(a.year, a.month, b.month)
  months_do_not_overlap(a.year, b.month, a.month)
}

proof fn is_within_its_year(date: HebrewDate) {
  claim new_year(date.year) <= date.day_number() < new_year(date.year + 1)
}

proof fn months_do_not_overlap(year: Year, earlier: Month, later: Month) {
  claim if Int(earlier) < Int(later) {
    days_before(year, earlier) + month_length(year, earlier) <= days_before(year, later)
  } by {
    cases earlier
  }
}
