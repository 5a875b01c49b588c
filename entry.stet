// Finds the day, the month and the year in an entry. Whether there's such a date is decided later.

import time
import ./calendar { Month }
import ./gap { Gap }
import ./months { AnyMonth }
import ./numerals
import ./problem { Problem }
import ./words as splitting { Word }

must not panic

// The year is as it was written, perhaps without its thousands.
pub data HebrewEntry { year: Int, month: Month, day: Int }

pub data CivilEntry { year: Int, month: Int, day: Int, is_after_sunset: Bool }
pub type Entry = hebrew(HebrewEntry) | civil(CivilEntry)

// How a list writes a civil date such as 3/4/1985. If that's unknown, only a date that can't be
// read in two ways is accepted. A date that begins with its year is always year, month, day.
pub type Order = unknown | day_first | month_first

pub fn parse(text: Str, order: Order = :unknown) -> Entry {
  var words = without_fillers(splitting.split(text) else fail Problem.unreadable)
  is_after_sunset = remove_sunset_mark(edit words) == :after
  if words is [a, b, c] and words.all(word => is_digits(word.text)) {
    return :civil(numeric_entry(a, b, c, order, is_after_sunset))
  }

  first = words.first() else fail Problem.incomplete
  fields = if is_digits(first.text) or numerals.read(first.text) is not none {
    day_first(words)
  } else {
    month_first(words)
  }

  match fields.month {
    // That could be the evening that begins the date, or the one that ends it.
    :hebrew(_) if is_after_sunset => fail Problem.sunset_on_hebrew_date
    :hebrew(month) => :hebrew(hebrew_entry(fields, month))
    :civil(month) => :civil(civil_entry(fields, month, is_after_sunset))
  }
}

fn is_digits(word: Str) -> Bool { word.bytes.all(byte => byte.is_digit()) }

// Moves the words that aren't a part of the date into the gaps, as in "the 15th of Nisan".
fn without_fillers(words: [Word]) -> List<Word> {
  var kept = List<Word>(), gap = Gap(), follows_of = false
  for at, word in words {
    gap.append(word.gap)
    match numerals.without_marks(word.text) {
      "st" | "nd" | "rd" | "th" => {
        // After a year, "Th" is more likely a weekday.
        is_ordinal = at > 0 and is_digits(words[at - 1].text) and words[at - 1].text.size <= 2
        if not is_ordinal { fail Problem.unreadable }
      }
      "the" | "לפק" => {}
      // "The year of" at the start doesn't show that a day was left blank, as the others do.
      "שנת" if kept.is_empty() => {}
      "of" | "לחודש" | "בחודש" | "שנת" => follows_of = true
      else => {
        kept.push(Word { ..word, gap, follows_of })
        gap = Gap()
        follows_of = false
        continue
      }
    }

    gap.push(:filler)
  }

  kept
}

type Sunset = before | after

// Removes words such as "after sunset" from the end, or from the start along with their "of".
fn remove_sunset_mark(edit words: List<Word>) -> Sunset? {
  if words.size < 2 { return none }
  for at in [words.size - 2, 0] {
    if sunset_mark(words[at].text, words[at + 1].text) is some(mark) {
      words.remove_range(at, at + 2)
      if at < words.size { words[at].follows_of = false }
      return mark
    }
  }

  none
}

fn sunset_mark(first: Str, second: Str) -> Sunset? {
  if second is not "sunset" | "sundown" | "שקיעה" | "השקיעה" { return none }
  match first {
    "before" | "לפני" => :before
    "after" | "אחרי" | "אחר" | "לאחר" => :after
    else => none
  }
}

data Fields { day: Text, month: AnyMonth, year: List<Word> }

// As in "15 Nisan 5787".
fn day_first(words: [Word]) -> Fields {
  [day, next, ..] = words else fail Problem.incomplete
  (month, month_words) = leading_month(words[1..]) else fail Problem.unknown_month
  year = words[1 + month_words..]
  if month_words > 1 and may_be_more_of_the_day(day.text, next) { fail Problem.unreadable }
  if year.is_empty() { fail Problem.incomplete }
  if day.follows_of or may_be_weekday_and_day(day, next, words[2]) { fail Problem.unreadable }
  if leads_into(day, next) or may_mean_in(words[month_words], year[0]) { fail Problem.unreadable }
  if months.has_stray_word(words[1..1 + month_words], year[0].gap) { fail Problem.unreadable }
  Fields { day: day.text, month, year }
}

// The letters for 2 and 30 also mean "in" and "of", and so pass for the start of a month's name.
// With a mark, or after a dash or a comma, they're numbers. After a space they may still end an
// unfinished day, or be the day after it.
fn may_be_more_of_the_day(day: Str, next: Word) -> Bool {
  value = numerals.read(next.text) else return false
  if numerals.has_marks(next.text) or next.gap.has_dash_or_slash() or next.gap.has_punctuation() {
    return true
  }

  may_be_unfinished = not numerals.has_marks(day) or day.ends_with(numerals.gershayim)
  may_be_unfinished
    and (numerals.read(day + next.text) is not none or numerals.read(day) == value - 1)
}

// The first seven letters are also weekdays. A ב or ל after one may be the day, unless it's joined
// to the month.
fn may_be_weekday_and_day(first: Word, second: Word, month: Word) -> Bool {
  second.text is "ב" | "ל"
    and not month.gap.is_at_most_one_dash()
    and numerals.read(first.text) is some(1..=7)
}

// As in "Nisan 15, 5787". The day has to be in digits, or the letter that says which Adar it is
// could be taken for a missing day.
fn month_first(words: [Word]) -> Fields {
  if words.size >= 3
      and is_digits(words[words.size - 2].text)
      and months.named(words[..words.size - 2]) is some(month) {
    end_of_month = words[words.size - 3]
    day = words[words.size - 2]
    if day.follows_of or may_be_two_days(end_of_month, day) or may_mean_in(end_of_month, day) {
      fail Problem.unreadable
    }

    if months.has_stray_word(words[..words.size - 2], day.gap) { fail Problem.unreadable }
    return Fields { day: day.text, month, year: words.last_items(1) }
  }

  (_, month_words) = leading_month(words) else fail Problem.unreadable
  fail if words.size - month_words < 2 { Problem.incomplete } else { Problem.unreadable }
}

// "Adar 1-2" and "Adar 1, 2" may be two days, and not the second day of Adar I.
fn may_be_two_days(end_of_month: Word, day: Word) -> Bool {
  first = end_of_month.text.to_int() else return false
  day.gap.has_dash_or_slash()
    or (day.gap.has_punctuation() and day.text.to_int() == first.checked_add(1))
}

// A ב with no mark, and a dash or a digit straight after it, may mean "in" and not two.
fn leads_into(word: Word, next: Word) -> Bool {
  word.text == "ב"
    and (next.gap.starts_with(:dash) or (next.gap.is_empty() and is_digits(next.text)))
}

// Such a ב is Adar II only if a dash alone joins Adar to it. One that has a space before it may
// also mean "in" if anything else, such as a slash, joins it to the next word.
fn may_mean_in(end_of_month: Word, next: Word) -> Bool {
  if end_of_month.text != "ב" or end_of_month.gap.is_one_dash() { return false }
  is_next_apart = next.gap.has(:space) or next.gap.has_punctuation() or next.follows_of
  leads_into(end_of_month, next) or (end_of_month.gap.has(:space) and not is_next_apart)
}

// The longest names are a separate "in", and then two words such as "Adar Sheni".
const max_month_words = 3

// Returns the month with the longest name that the words begin with, and how many it takes.
fn leading_month(words: [Word]) -> (AnyMonth, Size)? {
  claim if result is some((_, size)) { size <= words.size }

  for size in reverse 1..=min(words.size, max_month_words) {
    if months.named(words[..size]) is some(month) { return (month, size) }
  }

  none
}

fn hebrew_entry(fields: Fields, month: Month) -> HebrewEntry {
  day = fields.day.to_int() else numerals.read(fields.day) else fail Problem.unreadable
  in_digits = if fields.year is [word] { year_in_digits(word) } else { none }
  year = in_digits
    else numerals.read_year(fields.year.map(word => word.text))
    else fail Problem.unreadable

  // A letter that stands apart may be a weekday, unless the word for thousands comes next. With a
  // five it makes no difference, since 5000 would be supplied.
  if fields.year is [_, next, ..] and year / 1000 != 5 {
    if next.text != "אלפים" or next.follows_of { fail Problem.unreadable }
  }

  HebrewEntry { year, month, day }
}

fn civil_entry(fields: Fields, month: time.Month, is_after_sunset: Bool) -> CivilEntry {
  [year] = fields.year else fail Problem.unreadable
  CivilEntry { year: civil_year(year), month, day: number(fields.day), is_after_sunset }
}

fn numeric_entry(a: Word, b: Word, c: Word, order: Order, is_after_sunset: Bool) -> CivilEntry {
  is_year_first = a.text.size >= 4
  year = civil_year(if is_year_first { a } else { c })
  (first, second) = if is_year_first { (b, c) } else { (a, b) }
  pair_order = if is_year_first { Order.month_first } else { order }
  (day, month) = day_and_month(number(first.text), number(second.text), pair_order)

  // "The 3rd of the 4th" has its day first, whatever the list's order is.
  if second.follows_of and day != number(first.text) { fail Problem.unreadable }
  begins_with_day = pair_order != :month_first and day == number(first.text)
  if begins_with_day and first.follows_of { fail Problem.unreadable }
  CivilEntry { year, month, day, is_after_sunset }
}

fn day_and_month(first: Int, second: Int, order: Order) -> (Int, Int) {
  // Nothing is guessed.
  claim fails == (order == :unknown and first != second and 1 <= first <= 12 and 1 <= second <= 12)

  // A list's order is kept. With none, the month is a number that can be one, if either can.
  claim if succeeds {
    match order {
      :day_first => result == (first, second)
      :month_first => result == (second, first)
      :unknown => (result == (first, second) or result == (second, first))
        and (1 <= result.1 <= 12) == (1 <= first <= 12 or 1 <= second <= 12)
    }
  }

  match order {
    :day_first => (first, second)
    :month_first => (second, first)
    :unknown if time.Month.of(second) is none => (second, first)
    :unknown if time.Month.of(first) is none or first == second => (first, second)
    :unknown => fail Problem.ambiguous_order
  }
}

fn civil_year(word: Word) -> Int {
  year = year_in_digits(word) else fail Problem.unreadable
  if word.text.size < 4 { fail Problem.short_year }
  year
}

// No year is negative, and without its sign it would be another year.
fn year_in_digits(word: Word) -> Int? {
  if word.gap.ends_with_space_and_dash() { none } else { word.text.to_int() }
}

fn number(word: Str) -> Int { word.to_int() else fail Problem.unreadable }
