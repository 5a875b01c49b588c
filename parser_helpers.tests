// What the parser's tests share: ways to write an entry, and to say what should be found in it.

import ./calendar { Day, Month, Year }
import ./entry { CivilEntry, Entry, HebrewEntry, Order }
import ./numerals { geresh, gershayim }

pub fn hebrew(day: Int, month: Month, year: Int) -> Entry {
  :hebrew(HebrewEntry { year, month, day })
}

pub fn civil(day: Int, month: Int, year: Int, is_after_sunset: Bool = false) -> Entry {
  :civil(CivilEntry { year, month, day, is_after_sunset })
}

pub fn found_in(text: Str, order: Order = :unknown) -> Entry? {
  entry.parse(text, order) catch _ { none }
}

// With none, this expects the text to be refused.
pub fn expect_found(text: Str, wanted: Entry?, order: Order = :unknown) {
  expect (text, found_in(text, order)) == (text, wanted)
}

// Each day, in digits and in letters.
pub fn days(day: Day) -> List<Text> {
  suffix = match day {
    1 | 21 => "st"
    2 | 22 => "nd"
    3 | 23 => "rd"
    else => "th"
  }

  ["{day}", day.zero_pad(2), "the {day}{suffix} of", numerals.write(day), bare(numerals.write(day))]
}

pub fn bare(numeral: Str) -> Text { numeral.replace(geresh, "").replace(gershayim, "") }

// Each way to write the year, with the number that it stands for.
pub fn years(year: Year) -> List<(Text, Int)> {
  thousands = numerals.write(year / 1000)
  if year % 1000 == 0 { return [("{year}", year), ("{thousands} אלפים", year)] }

  rest = numerals.write(year % 1000)
  var forms: List<(Text, Int)> = [("{year}", year), (thousands + rest, year)]
  if year / 1000 == 5 { forms.push(("{thousands} {rest}", year)) }
  forms.push(("שנת {thousands} אלפים {rest}", year))
  if 5100 <= year <= 5999 {
    forms.push(("ה{bare(rest)}", year))
    for short in ["{year % 1000}", rest, bare(rest), "{rest} לפ{gershayim}ק"] {
      forms.push((short, year % 1000))
    }
  }

  forms
}

pub const marks_before = ["before sunset", "Before Sundown", "לפני השקיעה", "לפני שקיעה"]

pub const marks_after = [
  "after sunset", "AFTER SUNDOWN", "after the sunset", "אחרי השקיעה", "אחר השקיעה", "לאחר שקיעה",
]

// Random text is nearly always refused at its first word, so these entries are built of real parts.
pub fn jumbled_entries() -> List<Text> {
  day_parts = ["1", "2nd", "15", "30", "31", "א'", "ב'", `ט"ו`, "ל", "Adar", "after sunset 9", ""]
  month_parts = ["Adar", "Adar 1", "אדר ב'", "Kislev", "Mar", "Mar Cheshvan", "Feb", "2", "13", ""]
  year_parts = [
    "5784",
    "785",
    "2024",
    "85",
    `תשפ"ד`,
    `ה' תשפ"ה`,
    "ו' אלפים",
    "1900 after sunset",
    "ה'",
    "",
  ]

  var entries = List<Text>()
  for day in day_parts {
    for month in month_parts {
      for year in year_parts {
        entries.append(["{day} {month} {year}", "{month} {day} {year}", "{year} {month} {day}"])
      }
    }
  }

  entries
}
