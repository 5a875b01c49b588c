// Splits an entry into words, and evens out the ways in which people and programs type them.

import ./numerals { geresh, gershayim }

must not panic

type Kind =
  | digit
  | latin
  | hebrew
  | single_mark
  | double_mark
  | ignored
  | space
  | punctuation
  | dash

table kind_of(symbol: Char) -> Kind? {
  '0'..='9'                                 => :digit
  'a'..='z'                                 => :latin
  'א'..='ת'                                 => :hebrew
  '\'' or '`' or '\u{05f3}' or '\u{2018}' or '\u{2019}' => :single_mark
  '"' or '\u{05f4}' or '\u{201c}' or '\u{201d}' => :double_mark
  // Hebrew vowel points, and the dot under a transliterated letter.
  '\u{05b0}'..='\u{05bd}' or '\u{05bf}' or '\u{05c1}' or '\u{05c2}' or '\u{05c7}' or '\u{0323}' => :ignored
  // Marks of direction, and the byte-order mark.
  '\u{200e}' or '\u{200f}' or '\u{202a}'..='\u{202e}' or '\u{2066}'..='\u{2069}' or '\u{feff}' => :ignored
  ' ' or '\t' or '\r' or '\n' or '\u{00a0}' => :space
  ',' or '.' or '(' or ')'                  => :punctuation
  // The slash, hyphens and dashes, including the Hebrew maqaf.
  '/' or '-' or '\u{05be}' or '\u{2010}'..='\u{2014}' => :dash
  else                                      => none
}

table plain_lower_case(symbol: Char) -> Char {
  'Ḥ' or 'ḥ' => 'h'
  'Ṭ' or 'ṭ' => 't'
  else       => symbol.lower_ascii()
}

// The most letters, digits and marks in an entry. The wordiest date has about 50. Words take many
// times the memory of their text, so with no limit a huge entry could use up the caller's.
pub const max_symbols = 200

// A character between two words, as far as the parser needs to know it. A slash is `other`.
pub type Sign = space | dash | full_stop | open_bracket | close_bracket | other

// How closely two words are joined. A slash or a second dash sets them apart.
pub type Link = touching | dash_alone | spaces | spaces_and_dash | set_apart

table link_of_both(first: Link, second: Link) -> Link {
  :touching                       | _                               => second
  _                               | :touching                       => first
  :spaces                         | :spaces                         => :spaces
  :spaces                         | :dash_alone or :spaces_and_dash => :spaces_and_dash
  :dash_alone or :spaces_and_dash | :spaces                         => :spaces_and_dash
  _                               | _                               => :set_apart
}

// What was typed between two words. It tells "1-2" from "1 2".
pub data Gap {
  has_space: Bool = false,
  has_dash: Bool = false,
  has_punctuation: Bool = false,
  // The parser sets this when it drops a word for "of", "of the month" or "the year of".
  has_of: Bool = false,
  // True if it ends in a dash, other than a slash, with a space or the entry's start before it.
  ends_in_minus: Bool = false,
  // These go by all that's between the two words' letters, including a mark that ends the first.
  link: Link = :touching,
  first: Sign? = none,
  last: Sign? = none,
}

// The gap for what's neither a space nor punctuation, such as a word that the parser drops.
pub const other_gap = Gap { link: :set_apart, first: :other, last: :other }

// Returns this gap followed by the other.
pub fn Gap.plus(self, other: Gap) -> Gap {
  Gap {
    has_space: @has_space or other.has_space,
    has_dash: @has_dash or other.has_dash,
    has_punctuation: @has_punctuation or other.has_punctuation,
    has_of: @has_of or other.has_of,
    ends_in_minus: other.ends_in_minus,
    link: link_of_both(@link, other.link),
    first: @first else other.first,
    last: other.last else @last,
  }
}

// True if the two words touch, or a dash alone joins them.
pub fn Gap.joins(self) -> Bool { @link is :touching | :dash_alone }

// True if it's more than the space or the hyphen that may come within a phrase.
pub fn Gap.is_break(self) -> Bool { @has_punctuation or @has_of or (@has_dash and @has_space) }

// A word, with the gap before it. It's all digits, all lower-case Latin letters, or Hebrew letters
// with their marks.
pub data Word { gap: Gap, text: Text }

// Returns none for an unknown character, since one such as "?" may change what the entry means, and
// for too many symbols. Gaps and vowel points take no more memory if they're long, and so aren't
// counted.
pub fn split(text: Str) -> List<Word>? {
  // However long the text is, the steps after this one get little to work on.
  claim if result is some(found) {
    found.size <= max_symbols and every each in found { each.text.size <= 4 * max_symbols }
  }

  var words = List<Word>(), word = "", last_kind = Kind.space, symbols = 0
  var gap_before = Gap {}, gap_after = Gap {}
  for typed in text.chars {
    invariant 0 <= symbols <= max_symbols and word.size <= 4 * symbols
    invariant words.size + (if word.is_empty() { 0 } else { 1 }) <= symbols

    symbol = plain_lower_case(typed)
    kind = try kind_of(symbol)
    if kind is not :space | :punctuation | :dash | :ignored { symbols += 1 }
    if symbols > max_symbols { return none }
    match kind {
      :ignored => {}
      :single_mark | :double_mark if last_kind == :hebrew => {
        word.add(if kind == :single_mark { geresh } else { gershayim })
        gap_after = other_gap
      }
      :single_mark if last_kind == :latin => gap_after = other_gap  // As in Sh'vat.
      :single_mark | :double_mark | :space | :punctuation | :dash => {
        gap_after = gap_after.plus(gap_of(kind, symbol))
        gap_after.ends_in_minus = kind == :dash and symbol != '/' and last_kind == :space
        last_kind = kind
      }
      :digit | :latin | :hebrew => {
        if kind != last_kind {
          finish(edit word, gap_before, edit words)
          gap_before = gap_after
        }

        gap_after = Gap {}
        word.push_char(symbol)
        last_kind = kind
      }
    }
  }

  finish(edit word, gap_before, edit words)
  words
}

fn gap_of(kind: Kind, symbol: Char) -> Gap {
  sign = sign_of(kind, symbol)
  Gap {
    has_space: kind == :space,
    has_dash: kind == :dash,
    has_punctuation: kind is not :space | :dash,
    link: match sign {
      :space => :spaces
      :dash => :dash_alone
      else => :set_apart
    },
    first: sign,
    last: sign,
  }
}

table sign_of(kind: Kind, symbol: Char) -> Sign {
  _      | '/' => :other
  _      | '.' => :full_stop
  _      | '(' => :open_bracket
  _      | ')' => :close_bracket
  :space | _   => :space
  :dash  | _   => :dash
  _      | _   => :other
}

fn finish(edit word: Text, gap: Gap, edit words: List<Word>) {
  // Two apostrophes often stand in for gershayim.
  if not word.is_empty() {
    words.push(Word { gap, text: word.replace(geresh + geresh, gershayim) })
  }

  word.clear()
}
