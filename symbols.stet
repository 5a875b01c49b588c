// The characters that an entry may have.

import ./gap { Sign }

must not panic

pub type Kind = digit | latin | hebrew | single_mark | double_mark | ignored | separator(Sign)

pub table kind_of(symbol: Char) -> Kind? {
  '0'..='9'                                 => :digit
  'a'..='z'                                 => :latin
  'א'..='ת'                                 => :hebrew
  '\'' or '`' or '\u{05f3}' or '\u{2018}' or '\u{2019}' => :single_mark
  '"' or '\u{05f4}' or '\u{201c}' or '\u{201d}' => :double_mark
  // Hebrew vowel points, and the dot under a transliterated letter.
  '\u{05b0}'..='\u{05bd}' or '\u{05bf}' or '\u{05c1}' or '\u{05c2}' or '\u{05c7}' or '\u{0323}' => :ignored
  // Marks of direction, and the byte-order mark.
  '\u{200e}' or '\u{200f}' or '\u{202a}'..='\u{202e}' or '\u{2066}'..='\u{2069}' or '\u{feff}' => :ignored
  ' ' or '\t' or '\r' or '\n' or '\u{00a0}' => :separator(:space)
  // Hyphens and dashes, including the Hebrew maqaf.
  '-' or '\u{05be}' or '\u{2010}'..='\u{2014}' => :separator(:dash)
  '/'                                       => :separator(:slash)
  ','                                       => :separator(:comma)
  '.'                                       => :separator(:full_stop)
  '('                                       => :separator(:open_bracket)
  ')'                                       => :separator(:close_bracket)
  else                                      => none
}

pub table plain_lower_case(symbol: Char) -> Char {
  'Ḥ' or 'ḥ' => 'h'
  'Ṭ' or 'ṭ' => 't'
  else       => symbol.lower_ascii()
}
