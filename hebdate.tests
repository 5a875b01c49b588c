import time
import ./helpers { in_english, typeset }
import ./parser_helpers { jumbled_entries }

test "an entry comes back in both calendars and both languages" {
  result = read(`ט"ו ניסן תשפ"ז`)
  expect result.is_thousands_supplied and result.shape == year_shape(5787)
  [day] = result.days else panic("there's one day")
  expect (day.hebrew.year, day.hebrew.month, day.hebrew.day) == (5787, :nisan, 15)
  expect day.civil.text() == "2027-04-22"
  expect day.hebrew_wording.english == "15 Nisan 5787"
  expect day.hebrew_wording.hebrew == typeset(`ט"ו בניסן תשפ"ז`)
  expect day.civil_wording.english == "22 April 2027"
  expect day.civil_wording.hebrew == "22 באפריל 2027"
}

// The Hebrew date of each day that an entry may mean.
fn in_hebrew(text: Str) -> Text {
  read(text).days.map(day => day.hebrew_wording.hebrew).join(" or ")
}

test in_hebrew {
  "14 Adar 5784"                   => typeset(`י"ד באדר א׳ תשפ"ד or י"ד באדר ב׳ תשפ"ד`)
  "15 Shevat 5715"                 => typeset(`ט"ו בשבט תשט"ו`)
  "25 Elul 5780"                   => typeset(`כ"ה באלול תש"פ`)
  "1 Tishrei 5700"                 => typeset(`א׳ בתשרי ת"ש`)
  "1 Tishrei 5400"                 => "א׳ בתשרי ת׳"
  "11 September 2026"              => typeset(`כ"ט באלול תשפ"ו`)
  "11 September 2026 after sunset" => typeset(`א׳ בתשרי תשפ"ז`)
}

test "a civil year keeps its thousands in Hebrew" {
  expect read("11 September 2026 after sunset").days[0].civil_wording.hebrew
    == "11 בספטמבר 2026, אחרי השקיעה"
}

test "a date comes back the same, however its year was written" {
  (text, is_short) =
    each((`ט"ו בניסן ה'תשפ"ז`, false), ("טו ניסן תשפז", true), ("22 April 2027", false))
  expect read(text).days == read("15 Nisan 5787").days
  expect read(text).is_thousands_supplied == is_short
}

test "thousands are supplied only where they were left out" {
  expect in_english("5 Iyar 708") == "5 Iyar 5708 = 14 May 1948"
  expect in_english(`כ' טבת ד'תתקס"ה`) == "20 Tevet 4965 = 20 December 1204"
  expect not read("5 Iyar 5708").is_thousands_supplied
  expect not read(
    each("14 May 1948", "1948-05-14 after sunset", "14 May 0708")
  ).is_thousands_supplied
  expect read(each("5 Iyar 87", `ה' אייר פ"ז`, "5 Iyar 0")) fails :short_year
  expect read(each("5 Iyar 1948", "29 Elul 3999", "1 Tishrei 7000")) fails :out_of_range
}

test "Adar alone gives each month that it could be" {
  expect in_english("14 Adar 5784")
    == "14 Adar I 5784 = 23 February 2024 or 14 Adar II 5784 = 24 March 2024"
  expect in_english("14 Adar II 5784") == "14 Adar II 5784 = 24 March 2024"
  expect in_english("14 Adar 5785") == "14 Adar 5785 = 14 March 2025"
  expect in_english("30 Adar 5784") == "30 Adar I 5784 = 10 March 2024"
}

test "a date that its year doesn't have is refused" {
  expect read(each("14 Adar I 5785", "14 Adar II 5785")) fails :not_leap_year
  text = each(
    "30 Cheshvan 5786",
    "30 Kislev 5784",
    "30 Adar 5785",
    "30 Adar II 5784",
    "31 Adar 5784",
    "0 Av 5787",
  )
  expect read(text) fails :no_such_day
  expect in_english("30 Cheshvan 5785") == "30 Cheshvan 5785 = 1 December 2024"
}

test "fifteen and sixteen are rewritten in their customary forms" {
  expect read(`י"ה שבט תשי"ו`).days[0].hebrew_wording.hebrew == typeset(`ט"ו בשבט תשט"ז`)
  expect read(`י"ו שבט תשי"ה`).days[0].hebrew_wording.hebrew == typeset(`ט"ז בשבט תשט"ו`)
}

test "an entry in an old Hebrew encoding is refused" {
  expect read([0xe8, 0xe5, ' ', 0xe0, 0xe1]) fails :not_utf8
  expect explain(:not_utf8) == "the entry isn't UTF-8 text"
}

fn refusal(text: Str) -> Text {
  _ = read(text) catch problem { return explain(problem) }
  "accepted"
}

test refusal {
  "15 Nisan 5787?"             => "the entry isn't a date in a known form"
  "15 Nivan 5787"              => "the month's name isn't known"
  "15 Nisan"                   => "a date needs a day, a month and a year"
  "15 Nisan 87"                => "the year is too short to tell its century"
  "3/4/1985"                   => "either number could be the month"
  "15 Nisan 2027"              => "the date isn't in the Hebrew years 4000 to 6999 (civil 239 to 3239)"
  "14 Adar II 5785"            => "that year has only one Adar"
  "30 Kislev 5784"             => "that year has no such date"
  "15 Nisan 5787 after sunset" => "only a civil date can be marked as after sunset"
}

test "a year's shape is given only for the years that the library covers" {
  expect year_shape(5787)?.length == 385
  expect year_shape(each(4000, 6999)) is not none
  expect year_shape(each(Int.min_value(), 0, 3999, 7000, Int.max_value())) is none
}

test in_english {
  "11 September 2026"              => "29 Elul 5786 = 11 September 2026"
  "11 September 2026 after sunset" => "1 Tishrei 5787 = 11 September 2026, after sunset"
  "10 March 2024 after sunset"     => "1 Adar II 5784 = 10 March 2024, after sunset"
  "31 December 1999 after sunset"  => "23 Tevet 5760 = 31 December 1999, after sunset"
  "29 February 2000"               => "23 Adar I 5760 = 29 February 2000"
  "15 September 0239 after sunset" => "1 Tishrei 4000 = 15 September 0239, after sunset"
  "19 September 3239"              => "29 Elul 6999 = 19 September 3239"
}

test "the evening of the new year has the new year's shape" {
  expect read("11 September 2026 after sunset").shape == year_shape(5787)
}

test "a civil date that doesn't exist or is out of range is refused" {
  expect read(each("29 February 1900", "31 April 2027", "0 May 2027")) fails :no_such_day
  text = each("15 September 0239", "19 September 3239 after sunset", "15 Mar 5787", "1 May 20270")
  expect read(text) fails :out_of_range
}

fn expect_wording_reads_back(day: reading.Dates) {
  expect read(day.civil_wording.english).days == [day]
  expect read(day.civil_wording.hebrew).days == [day]
  expect read(day.hebrew_wording.english).days.map(each => each.hebrew) == [day.hebrew]
  expect read(day.hebrew_wording.hebrew).days.map(each => each.hebrew) == [day.hebrew]
}

test "all four wordings of every day in a year read back" (year: Year, is_after_sunset: Bool) {
  first = read("1 Tishrei {year}").days[0].civil.day_number()
  for offset in 0..calendar.year_length(year) {
    civil = time.Date.from_day_number(first + offset - if is_after_sunset { 1 } else { 0 })
    written = entry.CivilEntry {
      year: civil.year,
      month: civil.month,
      day: civil.day,
      is_after_sunset,
    }

    expect_wording_reads_back(reading.of_civil(written).days[0])
  }
}

test "whatever a jumbled entry is read as, its wording reads back" {
  var accepted = 0
  for text in jumbled_entries() {
    result = read(text) catch _ { continue }
    for found in result.days { expect_wording_reads_back(found) }
    accepted += 1
  }

  expect accepted == 251  // These were checked by eye, so look at any that a change adds or drops.
}

test "a year is read however unlikely it is" {
  expect in_english("3 Tevet 574") == "3 Tevet 5574 = 26 December 1813"
  expect in_english(`ט"ו ניסן ת"א`) == "15 Nisan 5401 = 26 March 1641"
  expect in_english(`ט"ו ניסן (ה') פ"ז`) == "15 Nisan 5087 = 15 April 1327"
  expect in_english("15 Nisan 5887") == "15 Nisan 5887 = 29 March 2127"
}

test "civil dates are Gregorian, even before that calendar began" {
  expect in_english("10 October 1582") == "14 Tishrei 5343 = 10 October 1582"
  expect read("29 February 1500") fails :no_such_day
}
