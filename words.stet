// Splits an entry into words, and evens out the ways in which people and programs type them.

import ./gap { Gap }
import ./numerals { geresh, gershayim }
import ./quoting
import ./symbols as characters { Kind, kind_of, plain_lower_case }

must not panic

// The most letters, digits and marks in an entry. The wordiest date has about 50. Words take many
// times the memory of their text, so with no limit a huge entry could use up the caller's.
pub const max_symbols = 200

pub data Word {
  // All that's between its first letter and the word before. The entry's start counts as a space.
  gap: Gap,
  // It's all digits, all lower-case Latin letters, or Hebrew letters with their marks.
  text: Text,
  // The parser sets this when it drops a word for "of", "of the month" or "the year of".
  follows_of: Bool = false,
}

pub fn Word.is_digits(self) -> Bool { @text.bytes.all(byte => byte.is_digit()) }

// Returns none for an unknown character, since one such as "?" may change what the entry means, and
// for too many symbols. Gaps and vowel points take no more memory if they're long, and so aren't
// counted.
pub fn split(text: Str) -> List<Word>? {
  // However long the text is, the steps after this one get little to work on.
  claim if result is some(found) {
    found.size <= max_symbols and every each in found { each.text.size <= 4 * max_symbols }
  }

  var words = List<Word>(), word = "", last_kind = Kind.separator(:space), symbols = 0
  var gap_before = Gap(), gap_after = Gap()
  gap_after.push(:space)
  for typed in quoting.unquoted(text) {
    decreases _rest.bytes_left()
    invariant 0 <= symbols <= max_symbols and word.size <= 4 * symbols
    invariant words.size + (if word.is_empty() { 0 } else { 1 }) <= symbols

    symbol = plain_lower_case(typed)
    kind = try kind_of(symbol)
    if kind is not :separator(_) | :ignored { symbols += 1 }
    if symbols > max_symbols { return none }
    match kind {
      :ignored => {}
      :single_mark | :double_mark if last_kind == :hebrew => {
        word.add(if kind == :single_mark { geresh } else { gershayim })
        gap_after.push(:word_mark)
      }
      :single_mark if last_kind == :latin => gap_after.push(:word_mark)  // As in Sh'vat.
      :single_mark | :double_mark | :separator(_) => {
        gap_after.push(if kind is :separator(sign) { sign } else { :quote })
        last_kind = kind
      }
      :digit | :latin | :hebrew => {
        if kind != last_kind {
          finish(edit word, gap_before, edit words)
          gap_before = gap_after
        }

        gap_after = Gap()
        word.push_char(symbol)
        last_kind = kind
      }
    }
  }

  finish(edit word, gap_before, edit words)
  words
}

fn finish(edit word: Text, gap: Gap, edit words: List<Word>) {
  // Two apostrophes often stand in for gershayim.
  if not word.is_empty() {
    words.push(Word { gap, text: word.replace(geresh + geresh, gershayim) })
  }

  word.clear()
}
