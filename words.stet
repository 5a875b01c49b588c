// Splits an entry into words, and evens out the ways in which people and programs type them.

import ./gap { Gap, Sign }
import ./numerals { geresh, gershayim }

must not panic

type Kind = digit | latin | hebrew | single_mark | double_mark | ignored | separator(Sign)

table kind_of(symbol: Char) -> Kind? {
  '0'..='9'                                 => :digit
  'a'..='z'                                 => :latin
  'א'..='ת'                                 => :hebrew
  '\'' or '`' or '\u{05f3}' or '\u{2018}' or '\u{2019}' => :single_mark
  '"' or '\u{05f4}' or '\u{201c}' or '\u{201d}' => :double_mark
  // Hebrew vowel points, and the dot under a transliterated letter.
  '\u{05b0}'..='\u{05bd}' or '\u{05bf}' or '\u{05c1}' or '\u{05c2}' or '\u{05c7}' or '\u{0323}' => :ignored
  // Marks of direction, and the byte-order mark.
  '\u{200e}' or '\u{200f}' or '\u{202a}'..='\u{202e}' or '\u{2066}'..='\u{2069}' or '\u{feff}' => :ignored
  ' ' or '\t' or '\r' or '\n' or '\u{00a0}' => :separator(:space)
  // Hyphens and dashes, including the Hebrew maqaf.
  '-' or '\u{05be}' or '\u{2010}'..='\u{2014}' => :separator(:dash)
  '/'                                       => :separator(:slash)
  ','                                       => :separator(:comma)
  '.'                                       => :separator(:full_stop)
  '('                                       => :separator(:open_bracket)
  ')'                                       => :separator(:close_bracket)
  else                                      => none
}

table plain_lower_case(symbol: Char) -> Char {
  'Ḥ' or 'ḥ' => 'h'
  'Ṭ' or 'ṭ' => 't'
  else       => symbol.lower_ascii()
}

// The most letters, digits and marks in an entry. The wordiest date has about 50. Words take many
// times the memory of their text, so with no limit a huge entry could use up the caller's.
pub const max_symbols = 200

pub data Word {
  // All that's between its first letter and the word before. The entry's start counts as a space.
  gap: Gap,
  // It's all digits, all lower-case Latin letters, or Hebrew letters with their marks.
  text: Text,
  // The parser sets this when it drops a word for "of", "of the month" or "the year of".
  follows_of: Bool = false,
}

pub fn Word.is_digits(self) -> Bool { @text.bytes.all(byte => byte.is_digit()) }

// An entry without CSV's quotes around it. It isn't copied, since it may be huge, so each quotation
// mark of its own is still typed `copies` times.
data Unquoted { text: Str, copies: Size } where copies >= 1

// A list that went through CSV again has its entries quoted again.
fn unquoted(text: Str) -> Unquoted {
  var entry = Unquoted { text, copies: 1 }
  loop {
    decreases entry.text.size

    entry = inside_quotes(entry) else return entry
  }
}

// Returns none unless the whole entry is in quotes, and each quotation mark inside is doubled.
fn inside_quotes(entry: Unquoted) -> Unquoted? {
  claim if result is some(inner) { inner.text.size < entry.text.size }

  open = try entry.text.find('"')
  close = try entry.text.find_last('"')
  if not is_padding(entry.text[..open]) or not is_padding(entry.text[close + 1..]) { return none }
  text = try entry.text.slice(open + entry.copies, close + 1 - entry.copies)
  copies = 2 * entry.copies

  var quotes = 0
  for byte in text.bytes {
    if byte == '"' { quotes += 1 } else if quotes % copies != 0 { return none }
  }

  if quotes % copies == 0 { Unquoted { text, copies } } else { none }
}

fn is_padding(text: Str) -> Bool {
  for symbol in text.chars {
    if kind_of(symbol) is not some(:separator(:space) | :ignored) { return false }
  }

  true
}

// Returns none for an unknown character, since one such as "?" may change what the entry means, and
// for too many symbols. Gaps and vowel points take no more memory if they're long, and so aren't
// counted.
pub fn split(text: Str) -> List<Word>? {
  // However long the text is, the steps after this one get little to work on.
  claim if result is some(found) {
    found.size <= max_symbols and every each in found { each.text.size <= 4 * max_symbols }
  }

  var words = List<Word>(), word = "", last_kind = Kind.separator(:space), symbols = 0
  var gap_before = Gap(), gap_after = Gap()
  gap_after.push(:space)
  entry = unquoted(text)
  var quotes = 0
  for typed in entry.text.chars {
    invariant 0 <= symbols <= max_symbols and word.size <= 4 * symbols
    invariant words.size + (if word.is_empty() { 0 } else { 1 }) <= symbols

    if typed == '"' {
      quotes = (quotes + 1) % entry.copies
      if quotes != 0 { continue }
    }

    symbol = plain_lower_case(typed)
    kind = try kind_of(symbol)
    if kind is not :separator(_) | :ignored { symbols += 1 }
    if symbols > max_symbols { return none }
    match kind {
      :ignored => {}
      :single_mark | :double_mark if last_kind == :hebrew => {
        word.add(if kind == :single_mark { geresh } else { gershayim })
        gap_after.push(:word_mark)
      }
      :single_mark if last_kind == :latin => gap_after.push(:word_mark)  // As in Sh'vat.
      :single_mark | :double_mark | :separator(_) => {
        gap_after.push(if kind is :separator(sign) { sign } else { :quote })
        last_kind = kind
      }
      :digit | :latin | :hebrew => {
        if kind != last_kind {
          finish(edit word, gap_before, edit words)
          gap_before = gap_after
        }

        gap_after = Gap()
        word.push_char(symbol)
        last_kind = kind
      }
    }
  }

  finish(edit word, gap_before, edit words)
  words
}

fn finish(edit word: Text, gap: Gap, edit words: List<Word>) {
  // Two apostrophes often stand in for gershayim.
  if not word.is_empty() {
    words.push(Word { gap, text: word.replace(geresh + geresh, gershayim) })
  }

  word.clear()
}
