// What was typed between two words. It tells "1-2" from "1 2".

must not panic

pub type Sign =
  | space
  // One hyphen, maqaf or longer dash.
  | dash
  | slash
  | comma
  | full_stop
  | open_bracket
  | close_bracket
  // An apostrophe or a quotation mark that's no part of a word.
  | quote
  // A mark that ends the word before the gap, such as a numeral's geresh.
  | word_mark
  // A word that the parser drops, such as "the".
  | filler

// A gap is a row of signs. The row may be huge, so this keeps just enough of it to answer the
// questions below.
pub type Gap {
  // A bit for each sign that's in the row.
  signs: u16 = 0,
  has_two_dashes: Bool = false,
  first: Sign? = none,
  next_to_last: Sign? = none,
  last: Sign? = none,
}

fn bit(sign: Sign) -> u16 { u16(1) << Int(sign) }

// The gap between two words that touch.
pub fn Gap.new() -> Gap { Gap {} }

// Puts a sign at the end of this gap.
pub fn Gap.push(edit self, sign: Sign) {
  @append(Gap { signs: bit(sign), first: sign, last: sign })
}

// Puts another gap at the end of this one.
pub fn Gap.append(edit self, other: Gap) {
  if other.is_empty() { return }
  self = Gap {
    signs: @signs | other.signs,
    has_two_dashes: @has_two_dashes or other.has_two_dashes or (@has(:dash) and other.has(:dash)),
    first: @first else other.first,
    next_to_last: other.next_to_last else @last,
    last: other.last,
  }
}

pub fn Gap.is_empty(self) -> Bool { @signs == 0 }
pub fn Gap.has(self, sign: Sign) -> Bool { @signs & bit(sign) != 0 }
pub fn Gap.starts_with(self, sign: Sign) -> Bool { @first == sign }
pub fn Gap.ends_with(self, sign: Sign) -> Bool { @last == sign }
pub fn Gap.ends_with_space_and_dash(self) -> Bool { @next_to_last == :space and @last == :dash }
pub fn Gap.has_dash_or_slash(self) -> Bool { @has(:dash) or @has(:slash) }

pub fn Gap.has_punctuation(self) -> Bool {
  @has(:comma) or @has(:full_stop) or @has(:open_bracket) or @has(:close_bracket) or @has(:quote)
}

pub fn Gap.is_one_dash(self) -> Bool { @signs == bit(:dash) and not @has_two_dashes }
pub fn Gap.is_at_most_one_dash(self) -> Bool { @is_empty() or @is_one_dash() }

pub fn Gap.is_at_most_spaces_and_one_dash(self) -> Bool {
  @signs & ~(bit(:space) | bit(:dash)) == 0 and not @has_two_dashes
}
