test year_length {
  5781 => 353
  5786 => 354
  5785 => 355
  5784 => 383
  5782 => 384
  5787 => 385
}

test "a short common year and a long leap year have their months" {
  expect shape(5781).month_lengths == [30, 29, 29, 29, 30, 29, 0, 0, 30, 29, 30, 29, 30, 29]
  expect shape(5787).month_lengths == [30, 30, 30, 29, 30, 0, 30, 29, 30, 29, 30, 29, 30, 29]
  expect shape(5787).is_leap and not shape(5781).is_leap
}

fn new_year_text(year: Year) -> Text { time.Date.from_day_number(new_year(year)).text() }

test new_year_text {
  5787 => "2026-09-12"
  5745 => "1984-09-27"  // Postponed from a Tuesday, or the year would be too long.
  5766 => "2005-10-04"  // Postponed from a Monday, or the year before would be too short.
}

// Gauss's formula for the first day of Passover, which counts no new moons. It gives a day of March
// in the Julian calendar. Its fractions are exact here, in 492,480ths of a day.
fn gauss_passover(year: Int) -> Int {
  a = (12 * year + 17) % 19
  b = year % 4
  exact = 15_781_075 + 765_433 * a + 123_120 * b - 1565 * year
  march = exact.floor_div(492_480)
  fraction = exact.floor_mod(492_480)
  delay = match (march + 3 * year + 5 * b + 5) % 7 {
    2 | 4 | 6 => 1
    1 if a > 6 and fraction * 2160 >= 1367 * 492_480 => 2
    0 if a > 11 and fraction * 25_920 >= 23_269 * 492_480 => 1
    else => 0
  }

  julian_year = year - 3760
  end_of_february = 365 * julian_year + julian_year / 4 - 719_471
  end_of_february + march + delay
}

test "every year begins 163 days after the Passover that Gauss's formula gives" {
  for year in first_year..=last_year + 1 { expect new_year(year) == gauss_passover(year - 1) + 163 }
}

fn civil_text(year: Year, month: Month, day: Day) -> Text? {
  HebrewDate.of(year, month, day).map(date => date.civil().text())
}

test civil_text {
  5708, :iyar, 5      => "1948-05-14"
  5699, :cheshvan, 16 => "1938-11-10"
  5734, :tishrei, 10  => "1973-10-06"
  5784, :adar_2, 14   => "2024-03-24"
  5785, :adar, 14     => "2025-03-14"
  4000, :tishrei, 1   => "0239-09-16"
  6999, :elul, 29     => "3239-09-19"
  5784, :kislev, 30   => none
  5784, :adar, 14     => none
  5785, :adar_1, 14   => none
}

test "counting off a year's days one by one agrees with both conversions" (year: Year) {
  var number = gauss_passover(year - 1) + 163
  for month in Month.all {
    for day in 1..=month_length(year, month) {
      date = HebrewDate { year, month, day }
      civil = time.Date.from_day_number(number)
      expect date.civil() == civil
      expect HebrewDate.from_civil(civil, false) == date
      expect HebrewDate.from_civil(time.Date.from_day_number(number - 1), true) == date
      if month == :nisan and day == 15 { expect number == gauss_passover(year) }
      number += 1
    }
  }

  expect number == gauss_passover(year) + 163
}

test "the days just outside the range have no date" {
  expect HebrewDate.from_day_number(new_year(first_year) - 1) is none
  expect HebrewDate.from_day_number(new_year(last_year + 1)) is none
}
