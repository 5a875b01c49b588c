import ./gap { Gap, Sign }

// Source can't hold gershayim except as an escape, so tests type a quotation mark for them.
pub fn typeset(text: Str) -> Text { text.replace(`"`, "\u{05f4}") }

// The text as a CSV file quotes it.
pub fn in_csv_quotes(text: Str) -> Text { `"` + text.replace(`"`, `""`) + `"` }

pub fn gap_of(signs: [Sign]) -> Gap {
  var gap = Gap()
  for sign in signs { gap.push(sign) }
  gap
}
