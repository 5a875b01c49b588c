// The one way in which each date is written, in English and in Hebrew.

import time
import ./calendar { HebrewDate }
import ./months
import ./numerals

must not panic

// UTF-8 text. In C it has no zero byte after it.
pub data Wording { english: Text, hebrew: Text }

pub fn of_hebrew(date: HebrewDate) -> Wording {
  Wording {
    english: "{date.day} {months.in_english(date.month)} {date.year}",
    hebrew: "{numerals.write(date.day)} ב{months.in_hebrew(date.month)} {numerals.write_year(date.year)}",
  }
}

pub fn of_civil(date: time.Date, is_after_sunset: Bool) -> Wording {
  english_mark = if is_after_sunset { ", after sunset" } else { "" }
  hebrew_mark = if is_after_sunset { ", אחרי השקיעה" } else { "" }
  year = date.year.zero_pad(4)
  Wording {
    english: "{date.day} {time.month_names[date.month - 1]} {year}{english_mark}",
    hebrew: "{date.day} ב{months.civil_in_hebrew[date.month - 1]} {year}{hebrew_mark}",
  }
}
