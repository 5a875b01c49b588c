// Parses an entry into a day, a month and a year. Whether there's such a date is decided later.

import time
import ./calendar { Month }
import ./fields as finding { Fields }
import ./gap { Gap }
import ./numerals
import ./problem { Problem }
import ./refusals
import ./words as splitting { Word }

must not panic

// The year is as it was written, perhaps without its thousands.
pub data HebrewEntry { year: Int, month: Month, day: Int }

pub data CivilEntry { year: Int, month: Int, day: Int, is_after_sunset: Bool }
pub type Entry = hebrew(HebrewEntry) | civil(CivilEntry)

// How a list writes a civil date such as 3/4/1985. If that's unknown, only a date that can't be
// read in two ways is accepted. A date that begins with its year is always year, month, day.
pub type Order = unknown | day_first | month_first

pub fn parse(text: Str, order: Order = :unknown) -> Entry {
  var words = without_fillers(splitting.split(text) else fail Problem.unreadable)
  is_after_sunset = remove_sunset_mark(edit words) == :after
  if words is [a, b, c] and words.all(word => word.is_digits()) {
    return :civil(numeric_entry(a, b, c, order, is_after_sunset))
  }

  fields = Fields.of(words)
  refusals.check(fields)
  match fields.month {
    // That could be the evening that begins the date, or the one that ends it.
    :hebrew(_) if is_after_sunset => fail Problem.sunset_on_hebrew_date
    :hebrew(month) => :hebrew(hebrew_entry(fields, month))
    :civil(month) => :civil(civil_entry(fields, month, is_after_sunset))
  }
}

// Moves the words that aren't a part of the date into the gaps, as in "the 15th of Nisan".
fn without_fillers(words: [Word]) -> List<Word> {
  var kept = List<Word>(), gap = Gap(), follows_of = false
  for at, word in words {
    gap.append(word.gap)
    match numerals.without_marks(word.text) {
      "st" | "nd" | "rd" | "th" => refusals.refuse_stray_ordinal_ending(words[..at])
      "the" | "לפק" => {}
      // "The year of" at the start doesn't show that a day was left blank, as the others do.
      "שנת" if kept.is_empty() => {}
      "of" | "לחודש" | "בחודש" | "שנת" => follows_of = true
      else => {
        kept.push(Word { ..word, gap, follows_of })
        gap = Gap()
        follows_of = false
        continue
      }
    }

    gap.push(:filler)
  }

  kept
}

type Sunset = before | after

// Removes words such as "after sunset" from the end, or from the start along with their "of".
fn remove_sunset_mark(edit words: List<Word>) -> Sunset? {
  if words.size < 2 { return none }
  for at in [words.size - 2, 0] {
    if sunset_mark(words[at].text, words[at + 1].text) is some(mark) {
      words.remove_range(at, at + 2)
      if at < words.size { words[at].follows_of = false }
      return mark
    }
  }

  none
}

fn sunset_mark(first: Str, second: Str) -> Sunset? {
  if second is not "sunset" | "sundown" | "שקיעה" | "השקיעה" { return none }
  match first {
    "before" | "לפני" => :before
    "after" | "אחרי" | "אחר" | "לאחר" => :after
    else => none
  }
}

fn hebrew_entry(fields: Fields, month: Month) -> HebrewEntry {
  day = fields.day.text.to_int() else numerals.read(fields.day.text) else fail Problem.unreadable
  in_digits = if fields.year is [word] { year_in_digits(word) } else { none }
  year = in_digits
    else numerals.read_year(fields.year.map(word => word.text))
    else fail Problem.unreadable

  refusals.refuse_weekday_as_thousands(fields.year, year)
  HebrewEntry { year, month, day }
}

fn civil_entry(fields: Fields, month: time.Month, is_after_sunset: Bool) -> CivilEntry {
  [year] = fields.year else fail Problem.unreadable
  CivilEntry { year: civil_year(year), month, day: number(fields.day), is_after_sunset }
}

fn numeric_entry(a: Word, b: Word, c: Word, order: Order, is_after_sunset: Bool) -> CivilEntry {
  is_year_first = a.text.size >= 4
  year = civil_year(if is_year_first { a } else { c })
  (first, second) = if is_year_first { (b, c) } else { (a, b) }
  pair_order = if is_year_first { Order.month_first } else { order }
  (day, month) = day_and_month(number(first), number(second), pair_order)

  // "The 4th of the 4th" is the same date whichever number is its day.
  is_day_first = pair_order != :month_first and day == number(first)
  if is_day_first or day != month {
    refusals.refuse_day_after_of(if is_day_first { first } else { second })
  }

  CivilEntry { year, month, day, is_after_sunset }
}

fn day_and_month(first: Int, second: Int, order: Order) -> (Int, Int) {
  // Nothing is guessed.
  claim fails == (order == :unknown and first != second and 1 <= first <= 12 and 1 <= second <= 12)

  // A list's order is kept. With none, the month is a number that can be one, if either can.
  claim if succeeds {
    match order {
      :day_first => result == (first, second)
      :month_first => result == (second, first)
      :unknown => (result == (first, second) or result == (second, first))
        and (1 <= result.1 <= 12) == (1 <= first <= 12 or 1 <= second <= 12)
    }
  }

  match order {
    :day_first => (first, second)
    :month_first => (second, first)
    :unknown if time.Month.of(second) is none => (second, first)
    :unknown if time.Month.of(first) is none or first == second => (first, second)
    :unknown => fail Problem.ambiguous_order
  }
}

fn civil_year(word: Word) -> Int {
  year = year_in_digits(word) else fail Problem.unreadable
  if word.text.size < 4 { fail Problem.short_year }
  year
}

fn year_in_digits(word: Word) -> Int? {
  year = try word.text.to_int()
  refusals.refuse_minus_sign(word)
  year
}

fn number(word: Word) -> Int { word.text.to_int() else fail Problem.unreadable }
