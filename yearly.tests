// Checks anniversaries against a slow model, which looks at every day of a year in turn.

import time
import ./anniversary { Anniversary }
import ./calendar { HebrewDate, Month, Year }
import ./candidates { Choice }
import ./hebdate { anniversaries, civil_span, read, year_span }
import ./helpers { end_on }
import ./months

fn days_of(year: Year) -> List<HebrewDate> {
  Month.all.flat_map(month => {
    List.filled_by(calendar.month_length(year, month), at => HebrewDate {
      year,
      month,
      day: at + 1,
    })
  })
}

fn is_adar(month: Month) -> Bool { month is :adar | :adar_1 | :adar_2 }

fn is_same_day(original: HebrewDate, date: HebrewDate) -> Bool {
  is_one_plain = original.month == :adar or date.month == :adar
  date.day == original.day
    and (date.month == original.month
      or (is_one_plain and is_adar(original.month) and is_adar(date.month)))
}

table stands_in(for_thirtieth_of: Month, month: Month, day: Int) -> Bool {
  :cheshvan | :cheshvan | 29 => true
  :cheshvan | :kislev   | 1  => true
  :kislev   | :kislev   | 29 => true
  :kislev   | :tevet    | 1  => true
  :adar_1   | :shevat   | 30 => true
  :adar_1   | :adar     | 29 => true
  :adar_1   | :nisan    | 1  => true
  _         | _         | _  => false
}

data Row { date: HebrewDate, years: Int, place: Int, count: Int, choice: Choice }

fn model(text: Str, days: [HebrewDate]) -> List<Row> {
  meant = read(text).days.map(day => day.hebrew)
  years = days[0].year - meant[0].year
  if years < 1 { return [] }

  same = days.filter(date => meant.any(original => is_same_day(original, date)))
  (dates, choice) = match same.size {
    0 => (days.filter(date => stands_in(meant[0].month, date.month, date.day)), Choice.no_thirtieth)
    1 => (same, Choice.only_day)
    else => (same, Choice.two_adars)
  }

  expect not dates.is_empty()
  List.filled_by(dates.size, at => Row {
    date: dates[at],
    years,
    place: at + 1,
    count: dates.size,
    choice,
  })
}

fn rows(text: Str, year: Year) -> List<Row> {
  anniversaries(text, :unknown, year_span(year)).map(day => Row {
    date: day.hebrew,
    years: day.years,
    place: day.place,
    count: day.count,
    choice: day.choice,
  })
}

// Each date of the year as it's worded, and in a leap year each Adar without its number too.
fn entries_of(year: Year) -> List<Text> {
  days_of(year).map(date => "{date.day} {months.in_english(date.month)} {year}")
    + days_of(year).filter(date => date.month == :adar_1).map(date => "{date.day} Adar {year}")
}

test "every date that any year has agrees with the model, in a year of each length" {
  // These two have 355 and 385 days, and so every date between them.
  entries = entries_of(5760) + entries_of(5780)
  years: [Year; 6] = [5781, 5786, 5785, 5784, 5782, 5787]
  expect years.map(year => calendar.year_length(year)) == [353, 354, 355, 383, 384, 385]
  expect entries.size == 385 + 30 + 355

  for year in years {
    days = days_of(year)
    for text in entries { expect rows(text, year) == model(text, days) }
  }
}

test "any date agrees with the model in any year" (original: HebrewDate, year: Year) {
  text = each(
    "{original.day} {months.in_english(original.month)} {original.year}",
    "{original.civil()}",
    "{time.Date.from_day_number(original.day_number() - 1)} after sunset",
  )
  expect rows(text, year) == model(text, days_of(year))
}

test "spans that follow one another give just the days that asking year by year gives" {
  text = each(
    "1 Tishrei 5785",
    "29 Elul 5784",
    "30 Cheshvan 5785",
    "30 Kislev 5785",
    "14 Adar 5784",
    "30 Adar 5784",
  )
  step = each(1, 7, 30, 365, 3000)

  // These are in the years 5784 and 5791.
  start = time.Date { year: 2024, month: 1, day: 1 }.day_number()
  end = time.Date { year: 2031, month: 3, day: 1 }.day_number()
  var by_year = List<Anniversary>(), by_span = List<Anniversary>(), from = start
  for year in 5784..=5791 {
    by_year.append(anniversaries(text, :unknown, year_span(year)))
  }

  while from <= end {
    first = time.Date.from_day_number(from)
    last = time.Date.from_day_number(min(from + step - 1, end))
    span = civil_span(end_on(first), end_on(last))
    by_span.append(anniversaries(text, :unknown, span))
    from += step
  }

  expect by_span.size >= 6
  expect by_span == by_year.filter(day => start <= day.civil.day_number() <= end)
}
