// Splits an entry into words, and evens out the ways in which people and programs type them.

import ./numerals { geresh, gershayim }

must not panic

type Kind =
  | digit
  | latin
  | hebrew
  | single_mark
  | double_mark
  | ignored
  | space
  | punctuation
  | dash

table kind_of(symbol: Char) -> Kind? {
  '0'..='9'                                 => :digit
  'a'..='z'                                 => :latin
  'א'..='ת'                                 => :hebrew
  '\'' or '`' or '\u{05f3}' or '\u{2018}' or '\u{2019}' => :single_mark
  '"' or '\u{05f4}' or '\u{201c}' or '\u{201d}' => :double_mark
  // Hebrew vowel points, and the dot under a transliterated letter.
  '\u{05b0}'..='\u{05bd}' or '\u{05bf}' or '\u{05c1}' or '\u{05c2}' or '\u{05c7}' or '\u{0323}' => :ignored
  // Marks of direction, and the byte-order mark.
  '\u{200e}' or '\u{200f}' or '\u{202a}'..='\u{202e}' or '\u{2066}'..='\u{2069}' or '\u{feff}' => :ignored
  ' ' or '\t' or '\r' or '\n' or '\u{00a0}' => :space
  ',' or '.' or '(' or ')'                  => :punctuation
  // The slash, hyphens and dashes, including the Hebrew maqaf.
  '/' or '-' or '\u{05be}' or '\u{2010}'..='\u{2014}' => :dash
  else                                      => none
}

table plain_lower_case(symbol: Char) -> Char {
  'Ḥ' or 'ḥ' => 'h'
  'Ṭ' or 'ṭ' => 't'
  else       => symbol.lower_ascii()
}

// The most letters, digits and marks in an entry. The wordiest date has about 50. Words take many
// times the memory of their text, so with no limit a huge entry could use up the caller's.
pub const max_symbols = 200

// A character between two words, as far as the parser needs to know it. A slash is `other`.
pub type Sign = space | dash | full_stop | open_bracket | close_bracket | other

// How closely two words are joined. A slash or a second dash sets them apart.
pub type Link = touching | dash_alone | spaces | spaces_and_dash | set_apart

table link_of_both(first: Link, second: Link) -> Link {
  :touching                       | _                               => second
  _                               | :touching                       => first
  :spaces                         | :spaces                         => :spaces
  :spaces                         | :dash_alone or :spaces_and_dash => :spaces_and_dash
  :dash_alone or :spaces_and_dash | :spaces                         => :spaces_and_dash
  _                               | _                               => :set_apart
}

// What was typed between two words. It tells "1-2" from "1 2".
pub data Gap {
  has_space: Bool = false,
  has_dash: Bool = false,
  has_punctuation: Bool = false,
  // The parser sets this when it drops a word for "of", "of the month" or "the year of".
  has_of: Bool = false,
  // True if it ends in a dash, other than a slash, with a space or the entry's start before it.
  ends_in_minus: Bool = false,
  // These go by all that's between the two words' letters, including a mark that ends the first.
  link: Link = :touching,
  first: Sign? = none,
  last: Sign? = none,
}

// The gap for what's neither a space nor punctuation, such as a word that the parser drops.
pub const other_gap = Gap { link: :set_apart, first: :other, last: :other }

// Returns this gap followed by the other.
pub fn Gap.plus(self, other: Gap) -> Gap {
  Gap {
    has_space: @has_space or other.has_space,
    has_dash: @has_dash or other.has_dash,
    has_punctuation: @has_punctuation or other.has_punctuation,
    has_of: @has_of or other.has_of,
    ends_in_minus: other.ends_in_minus,
    link: link_of_both(@link, other.link),
    first: @first else other.first,
    last: other.last else @last,
  }
}

// True if the two words touch, or a dash alone joins them.
pub fn Gap.joins(self) -> Bool { @link is :touching | :dash_alone }

// True if it's more than the space or the hyphen that may come within a phrase.
pub fn Gap.is_break(self) -> Bool { @has_punctuation or @has_of or (@has_dash and @has_space) }

// A word, with the gap before it. It's all digits, all lower-case Latin letters, or Hebrew letters
// with their marks.
pub data Word { gap: Gap, text: Text }

// An entry without CSV's quotes around it. It isn't copied, since it may be huge, so each quotation
// mark of its own is still typed `copies` times.
data Unquoted { text: Str, copies: Size } where copies >= 1

// A list that went through CSV again has its entries quoted again.
fn unquoted(text: Str) -> Unquoted {
  var entry = Unquoted { text, copies: 1 }
  loop {
    decreases entry.text.size

    entry = inside_quotes(entry) else return entry
  }
}

// Returns none unless the whole entry is in quotes, and each quotation mark inside is doubled.
fn inside_quotes(entry: Unquoted) -> Unquoted? {
  claim if result is some(inner) { inner.text.size < entry.text.size }

  open = try entry.text.find('"')
  close = try entry.text.find_last('"')
  if not is_padding(entry.text[..open]) or not is_padding(entry.text[close + 1..]) { return none }
  text = try entry.text.slice(open + entry.copies, close + 1 - entry.copies)
  copies = 2 * entry.copies

  var quotes = 0
  for byte in text.bytes {
    if byte == '"' { quotes += 1 } else if quotes % copies != 0 { return none }
  }

  if quotes % copies == 0 { Unquoted { text, copies } } else { none }
}

fn is_padding(text: Str) -> Bool {
  for symbol in text.chars {
    if kind_of(symbol) is not some(:space | :ignored) { return false }
  }

  true
}

// Returns none for an unknown character, since one such as "?" may change what the entry means, and
// for too many symbols. Gaps and vowel points take no more memory if they're long, and so aren't
// counted.
pub fn split(text: Str) -> List<Word>? {
  // However long the text is, the steps after this one get little to work on.
  claim if result is some(found) {
    found.size <= max_symbols and every each in found { each.text.size <= 4 * max_symbols }
  }

  var words = List<Word>(), word = "", last_kind = Kind.space, symbols = 0
  var gap_before = Gap {}, gap_after = Gap {}
  entry = unquoted(text)
  var quotes = 0
  for typed in entry.text.chars {
    invariant 0 <= symbols <= max_symbols and word.size <= 4 * symbols
    invariant words.size + (if word.is_empty() { 0 } else { 1 }) <= symbols

    if typed == '"' {
      quotes = (quotes + 1) % entry.copies
      if quotes != 0 { continue }
    }

    symbol = plain_lower_case(typed)
    kind = try kind_of(symbol)
    if kind is not :space | :punctuation | :dash | :ignored { symbols += 1 }
    if symbols > max_symbols { return none }
    match kind {
      :ignored => {}
      :single_mark | :double_mark if last_kind == :hebrew => {
        word.add(if kind == :single_mark { geresh } else { gershayim })
        gap_after = other_gap
      }
      :single_mark if last_kind == :latin => gap_after = other_gap  // As in Sh'vat.
      :single_mark | :double_mark | :space | :punctuation | :dash => {
        gap_after = gap_after.plus(gap_of(kind, symbol))
        gap_after.ends_in_minus = kind == :dash and symbol != '/' and last_kind == :space
        last_kind = kind
      }
      :digit | :latin | :hebrew => {
        if kind != last_kind {
          finish(edit word, gap_before, edit words)
          gap_before = gap_after
        }

        gap_after = Gap {}
        word.push_char(symbol)
        last_kind = kind
      }
    }
  }

  finish(edit word, gap_before, edit words)
  words
}

fn gap_of(kind: Kind, symbol: Char) -> Gap {
  sign = sign_of(kind, symbol)
  Gap {
    has_space: kind == :space,
    has_dash: kind == :dash,
    has_punctuation: kind is not :space | :dash,
    link: match sign {
      :space => :spaces
      :dash => :dash_alone
      else => :set_apart
    },
    first: sign,
    last: sign,
  }
}

table sign_of(kind: Kind, symbol: Char) -> Sign {
  _      | '/' => :other
  _      | '.' => :full_stop
  _      | '(' => :open_bracket
  _      | ')' => :close_bracket
  :space | _   => :space
  :dash  | _   => :dash
  _      | _   => :other
}

fn finish(edit word: Text, gap: Gap, edit words: List<Word>) {
  // Two apostrophes often stand in for gershayim.
  if not word.is_empty() {
    words.push(Word { gap, text: word.replace(geresh + geresh, gershayim) })
  }

  word.clear()
}
