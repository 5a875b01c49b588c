// Finds which words are the day, the month and the year, in an entry that names its month. Whether
// they may be something else is for refusals.stet to say.

import ./months { AnyMonth }
import ./numerals
import ./problem { Problem }
import ./words as splitting { Word }

must not panic

pub data Fields {
  day: read Word,
  month: AnyMonth,
  // The words that name the month, including a ב or ל that stands before it.
  name: [Word],
  // This is empty if the entry ends with the month.
  year: [Word],
  is_day_first: Bool,
}

pub fn Fields.of(words: [Word]) -> Fields {
  first = words.first() else fail Problem.incomplete
  if first.is_digits() or numerals.read(first.text) is not none {
    day_first(words)
  } else {
    month_first(words)
  }
}

// As in "15 Nisan 5787".
fn day_first(words: [Word]) -> Fields {
  if words.size < 2 { fail Problem.incomplete }
  rest = words[1..]
  (month, size) = leading_month(rest) else fail Problem.unknown_month
  Fields { day: words[0], month, name: rest[..size], year: rest[size..], is_day_first: true }
}

// As in "Nisan 15, 5787". The day has to be in digits, or the letter that says which Adar it is
// could be taken for a missing day.
fn month_first(words: [Word]) -> Fields {
  if words.size >= 3 {
    name = words[..words.size - 2]
    day = words[words.size - 2]
    if day.is_digits() and months.named(name) is some(month) {
      return Fields { day, month, name, year: words.last_items(1), is_day_first: false }
    }
  }

  (_, size) = leading_month(words) else fail Problem.unreadable
  fail if words.size - size < 2 { Problem.incomplete } else { Problem.unreadable }
}

// The longest names are a separate "in", and then two words such as "Adar Sheni".
const max_month_words = 3

// Returns the month with the longest name that the words begin with, and how many it takes.
fn leading_month(words: [Word]) -> (AnyMonth, Size)? {
  claim if result is some((_, size)) { size <= words.size }

  for size in reverse 1..=min(words.size, max_month_words) {
    if months.named(words[..size]) is some(month) { return (month, size) }
  }

  none
}
