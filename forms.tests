// Writes a known date in each of the ways that an entry may have it, and expects to get it back.

import time
import ./calendar { Month }
import ./entry { CivilEntry, Entry, Order }
import ./parser_helpers { days, expect_found, hebrew, marks_after, marks_before, years }
import ./spellings

test "every day is found beside every spelling of every Hebrew month" {
  for month in Month.all {
    for name in spellings.of_hebrew(month) {
      for day in 1..=30 {
        wanted = hebrew(day, month, 5784)
        for written in days(day) { expect_found("{written} {name} 5784", wanted) }
        expect_found("{name} {day}, 5784", wanted)
      }
    }
  }
}

// What follows Adar is the likeliest to be taken for a part of the year, or the other way around.
test "every year is found in each of its forms, after each Adar" {
  (name, month) = each(("אדר", Month.adar), ("אדר א'", Month.adar_1), ("Adar 2", Month.adar_2))
  for year in calendar.first_year..=calendar.last_year {
    for (written, number) in years(year) {
      expect_found("ב' {name} {written}", hebrew(2, month, number))
    }
  }
}

// Tries a date alone, and with each mark at each end.
fn expect_civil(text: Str, date: CivilEntry, order: Order) {
  expect_found(text, :civil(date), order)
  for mark in marks_before[..] + marks_after {
    wanted = Entry.civil(CivilEntry { ..date, is_after_sunset: marks_after.has(mark) })
    expect_found("{text} ({mark})", wanted, order)
    expect_found("{mark}, {text}", wanted, order)
  }
}

test "a civil date keeps its sunset mark in every form" (
  year: time.Year,
  month: time.Month,
  day: time.Day,
  order: Order,
) {
  date = CivilEntry { year, month, day, is_after_sunset: false }
  yyyy = year.zero_pad(4)
  for name in spellings.of_civil(month) {
    expect_civil("{day} {name} {yyyy}", date, order)
    expect_civil("{name} {day}, {yyyy}", date, order)
  }

  expect_civil("{yyyy}-{month}-{day}", date, order)
  expect_civil("{day}/{month}/{yyyy}", date, :day_first)
  expect_civil("{month}/{day}/{yyyy}", date, :month_first)
}
