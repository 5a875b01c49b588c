// The rules that refuse an entry which looks like a date, because one of its words may be something
// else. Accepting it could give the wrong date with no warning.

import ./fields as finding { Fields }
import ./numerals
import ./problem { Problem }
import ./words as splitting { Word }

must not panic

// Applies the rules for the day and the month's name. The first that's broken gives the reason.
pub fn check(fields: Fields) {
  refuse_second_day(fields)
  year = fields.year.first() else fail Problem.incomplete
  refuse_day_after_of(fields.day)
  refuse_weekday_as_day(fields)
  refuse_in_as_day(fields)
  refuse_doubtful_second_adar(fields.name, if fields.is_day_first { year } else { fields.day })
}

// An entry has one day, but a second can pass for the nearest word of the month's name.
fn refuse_second_day(fields: Fields) {
  [first, .., last] = fields.name else return
  may_have_two = if fields.is_day_first {
    letter_may_be_a_day(fields.day, first)
  } else {
    number_may_be_a_day(last, fields.day)
  }

  if may_have_two { fail Problem.unreadable }
}

// The letters for 2 and 30 also mean "in" and "of", and so pass for the start of a month's name.
// With a mark, or after a dash or a comma, they're numbers. After a space they may still end an
// unfinished day, or be the day after it.
fn letter_may_be_a_day(day: Word, letter: Word) -> Bool {
  value = numerals.read(letter.text) else return false
  if numerals.has_marks(letter.text) { return true }
  if letter.gap.has_dash_or_slash() or letter.gap.has_punctuation() { return true }
  may_be_unfinished = not numerals.has_marks(day.text) or day.text.ends_with(numerals.gershayim)
  may_be_unfinished
    and (numerals.read(day.text + letter.text) is not none or numerals.read(day.text) == value - 1)
}

// "Adar 1-2" and "Adar 1, 2" may be two days, and not the second day of Adar I.
fn number_may_be_a_day(number: Word, day: Word) -> Bool {
  value = number.text.to_int() else return false
  day.gap.has_dash_or_slash()
    or (day.gap.has_punctuation() and day.text.to_int() == value.checked_add(1))
}

// The day never follows "of". In "-- of 2nd Adar", it was left blank.
pub fn refuse_day_after_of(day: Word) {
  if day.follows_of { fail Problem.unreadable }
}

// The first seven letters are also weekdays. A ב or ל after one may be the day, unless it's joined
// to the month.
fn refuse_weekday_as_day(fields: Fields) {
  if fields.is_day_first
      and fields.name is [letter, month, ..]
      and letter.text is "ב" | "ל"
      and not month.gap.is_at_most_one_dash()
      and numerals.read(fields.day.text) is some(1..=7) {
    fail Problem.unreadable
  }
}

// "In Nisan" has no day, though its ב is also the letter for two.
fn refuse_in_as_day(fields: Fields) {
  if fields.is_day_first and fields.name is [next, ..] and is_prefix_in(fields.day, next) {
    fail Problem.unreadable
  }
}

// True of a ב that's written as the prefix "in" is: with no mark, and with a dash or a digit
// straight after it.
fn is_prefix_in(word: Word, next: Word) -> Bool {
  word.text == "ב" and (next.gap.starts_with(:dash) or (next.gap.is_empty() and next.is_digits()))
}

// A word may choose Adar II only if it can't be something else. We may be Wednesday, Beth a person,
// b. "born", and ב "in". `next` is the word after the month's name.
fn refuse_doubtful_second_adar(name: [Word], next: Word) {
  last = name.last() else return
  is_beside_adar = last.gap.is_at_most_spaces_and_one_dash()
  is_in_brackets = last.gap.ends_with(:open_bracket) and next.gap.starts_with(:close_bracket)
  has_full_stop = next.gap.starts_with(:full_stop)
  is_doubtful = match last.text {
    "adar" => name.any(word => word.text == "we") and not last.gap.is_at_most_one_dash()
    "beth" => not is_beside_adar
    "b" => has_full_stop or not (is_beside_adar or is_in_brackets)
    // A B that touches Adar makes one word with it, but with a full stop it may still be "born".
    "adarb" | "adorb" => has_full_stop
    "ב" => may_mean_in_after_adar(last, next)
    else => false
  }

  if is_doubtful { fail Problem.unreadable }
}

// A ב is a part of Adar's name if a dash alone joins Adar to it. Otherwise it may mean "in" if a
// dash or a digit comes straight after it. It also may if it has a space before it, and only
// something such as a slash between it and the next word.
fn may_mean_in_after_adar(bet: Word, next: Word) -> Bool {
  if bet.gap.is_one_dash() { return false }
  is_next_apart = next.gap.has(:space) or next.gap.has_punctuation() or next.follows_of
  is_prefix_in(bet, next) or (bet.gap.has(:space) and not is_next_apart)
}

// A letter that stands apart from the rest of the year may be a weekday, unless the word for
// thousands comes next. With a five it makes no difference, since 5000 would be supplied.
pub fn refuse_weekday_as_thousands(words: [Word], year: Int) {
  if words is [_, next, ..] and year / 1000 != 5 and (next.text != "אלפים" or next.follows_of) {
    fail Problem.unreadable
  }
}

// No year is negative, and without its sign it would be another year.
pub fn refuse_minus_sign(year: Word) {
  if year.gap.ends_with_space_and_dash() { fail Problem.unreadable }
}

// An ending such as "th" has to follow a number of one or two digits. After a year, "Th" is more
// likely a weekday.
pub fn refuse_stray_ordinal_ending(words_before: [Word]) {
  is_ordinal = words_before is [.., number] and number.is_digits() and number.text.size <= 2
  if not is_ordinal { fail Problem.unreadable }
}
