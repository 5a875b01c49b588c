import time
import ./gap { Gap, Sign }
import ./hebdate
import ./span { SpanEnd }

// Source can't hold gershayim except as an escape, so tests type a quotation mark for them.
pub fn typeset(text: Str) -> Text { text.replace(`"`, "\u{05f4}") }

pub fn gap_of(signs: [Sign]) -> Gap {
  var gap = Gap()
  for sign in signs { gap.push(sign) }
  gap
}

// Each day that an entry may mean, in both calendars.
pub fn in_english(text: Str) -> Text {
  hebdate.read(text).days
    .map(day => "{day.hebrew_wording.english} = {day.civil_wording.english}")
    .join(" or ")
}

pub fn end_on(date: time.Date) -> SpanEnd {
  SpanEnd { year: date.year, month: date.month, day: date.day }
}
