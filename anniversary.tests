import ./hebdate { anniversaries, civil_span, year_span }
import ./helpers { end_on, typeset }

fn between(from: Str, to: Str) -> Span { civil_span(end_on(date_in(from)), end_on(date_in(to))) }

fn date_in(text: Str) -> time.Date {
  time.Date.parse(text) else panic("the test's dates are real")
}

fn summary(day: Anniversary) -> Text {
  note = "{day.place} of {day.count}, {day.choice.name}"
  "{day.hebrew_wording.english} = {day.civil}, after {day.years}, {note}"
}

fn rows(text: Str, span: Span) -> List<Text> {
  anniversaries(text, :unknown, span).map(day => summary(day))
}

test "an anniversary comes back in both calendars and both languages, with its evening" {
  [day] = anniversaries("3 Tevet 5741", :unknown, year_span(5787)) else panic("there's one day")
  expect day.hebrew == HebrewDate { year: 5787, month: :tevet, day: 3 }
  expect day.hebrew_wording.english == "3 Tevet 5787"
  expect day.hebrew_wording.hebrew == typeset(`ג׳ בטבת תשפ"ז`)
  expect day.civil.text() == "2026-12-13" and day.weekday == :sunday
  expect day.civil_wording.english == "13 December 2026"
  expect day.civil_wording.hebrew == "13 בדצמבר 2026"
  expect day.evening.text() == "2026-12-12"
  expect day.evening_wording.english == "12 December 2026, after sunset"
  expect day.evening_wording.hebrew == "12 בדצמבר 2026, אחרי השקיעה"
  expect (day.years, day.place, day.count, day.choice) == (46, 1, 1, :only_day)
}

fn in_hebrew(text: Str, span: Span) -> List<Text> {
  anniversaries(text, :unknown, span).map(day => day.hebrew_wording.hebrew)
}

test "an anniversary's own year decides whether its thousands are written" {
  expect in_hebrew("10 Tevet 5741", between("2028-01-01", "2028-12-31"))
    == [typeset(`י׳ בטבת תשפ"ח`), typeset(`י׳ בטבת תשפ"ט`)]
  expect in_hebrew("20 Tevet 4965", year_span(5787)) == [typeset(`כ׳ בטבת תשפ"ז`)]
  expect in_hebrew(`ג' טבת תשמ"א`, year_span(6787)) == [typeset(`ג׳ בטבת ו׳תשפ"ז`)]
}

test "a sunset mark counts, even where it changes the month or the year" {
  expect rows("Dec 10, 1980 after sunset", year_span(5787))
    == ["4 Tevet 5787 = 2026-12-14, after 46, 1 of 1, only_day"]
  expect rows("10 March 2024 after sunset", year_span(5787))
    == ["1 Adar II 5787 = 2027-03-10, after 3, 1 of 1, only_day"]
  expect rows("11 September 2026 after sunset", year_span(5787)).is_empty()
  expect rows("11 September 2026 after sunset", year_span(5788))
    == ["1 Tishrei 5788 = 2027-10-02, after 1, 1 of 1, only_day"]
}

test "Adar alone gives both Adars in a leap year, each once" {
  for (text, years) in [("14 Adar 5785", 2), ("14 March 2025", 2), ("14 Adar 5784", 3)] {
    expect rows(text, year_span(5787)) == [
      "14 Adar I 5787 = 2027-02-21, after {years}, 1 of 2, two_adars",
      "14 Adar II 5787 = 2027-03-23, after {years}, 2 of 2, two_adars",
    ]
  }
}

test "Adar I or Adar II gives that month alone in a leap year" {
  expect rows(each(`י"ד אד"ר תשפ"ד`, "23 February 2024"), year_span(5787))
    == ["14 Adar I 5787 = 2027-02-21, after 3, 1 of 1, only_day"]
  expect rows("14 Adar II 5784", year_span(5787))
    == ["14 Adar II 5787 = 2027-03-23, after 3, 1 of 1, only_day"]
}

test "every Adar gives one day in a one-Adar year" {
  expect rows("14 Adar 5785", year_span(5788))
    == ["14 Adar 5788 = 2028-03-12, after 3, 1 of 1, only_day"]
  expect rows(each("14 Adar 5784", `י"ד אד"ר תשפ"ד`, "14 Adar II 5784"), year_span(5788))
    == ["14 Adar 5788 = 2028-03-12, after 4, 1 of 1, only_day"]
}

test "30 Cheshvan and 30 Kislev give the days on both sides in a year without them" {
  expect rows("30 Cheshvan 5785", year_span(5786)) == [
    "29 Cheshvan 5786 = 2025-11-20, after 1, 1 of 2, no_thirtieth",
    "1 Kislev 5786 = 2025-11-21, after 1, 2 of 2, no_thirtieth",
  ]
  expect rows("30 Cheshvan 5785", year_span(5787))
    == ["30 Cheshvan 5787 = 2026-11-10, after 2, 1 of 1, only_day"]
  expect rows("30 Kislev 5785", year_span(5790)) == [
    "29 Kislev 5790 = 2029-12-06, after 5, 1 of 2, no_thirtieth",
    "1 Tevet 5790 = 2029-12-07, after 5, 2 of 2, no_thirtieth",
  ]
}

test "30 Adar I gives three days in a one-Adar year" {
  expect rows("30 Adar 5784", year_span(5788)) == [
    "30 Shevat 5788 = 2028-02-27, after 4, 1 of 3, no_thirtieth",
    "29 Adar 5788 = 2028-03-27, after 4, 2 of 3, no_thirtieth",
    "1 Nisan 5788 = 2028-03-28, after 4, 3 of 3, no_thirtieth",
  ]
  expect rows("30 Adar 5784", year_span(5787))
    == ["30 Adar I 5787 = 2027-03-09, after 3, 1 of 1, only_day"]
}

test "an entry that read refuses is refused for the same reason, whatever the span" {
  span = each(year_span(4000), year_span(5787), between("2027-03-01", "2027-03-31"))
  expect rows("30 Kislev 5784", span) fails :no_such_day
  expect rows("14 Adar II 5785", span) fails :not_leap_year
  expect rows("10/12/1980", span) fails :ambiguous_order
}

test "a civil year may have no anniversary, or two" {
  expect rows("10 Tevet 5741", between("2027-01-01", "2027-12-31")).is_empty()
  expect rows("10 Tevet 5741", between("2028-01-01", "2028-12-31")) == [
    "10 Tevet 5788 = 2028-01-09, after 47, 1 of 1, only_day",
    "10 Tevet 5789 = 2028-12-28, after 48, 1 of 1, only_day",
  ]
}

test "a candidate keeps its place and count when the others are outside the span" {
  expect rows("14 Adar 5785", between("2027-03-01", "2027-03-31"))
    == ["14 Adar II 5787 = 2027-03-23, after 2, 2 of 2, two_adars"]
  expect rows("30 Adar 5784", between("2028-02-28", "2028-03-27"))
    == ["29 Adar 5788 = 2028-03-27, after 4, 2 of 3, no_thirtieth"]
}

test "a span holds a day if it holds its daylight" {
  expect rows("3 Tevet 5741", between("2026-12-13", "2026-12-13")).size == 1
  expect rows("3 Tevet 5741", between("2026-12-12", "2026-12-12")).is_empty()
  expect rows("3 Tevet 5741", between("2026-12-14", "2026-12-14")).is_empty()
}

test "anniversaries begin in the next Hebrew year" {
  expect rows("3 Tevet 5741", year_span(each(5740, 5741))).is_empty()
  days = anniversaries(each("3 Tevet 5741", "10/12/1980"), :day_first, year_span(5742))
  expect days.map(day => (summary(day), day.weekday))
    == [("3 Tevet 5742 = 1981-12-29, after 1, 1 of 1, only_day", :tuesday)]
}

test "a span may cover the whole range" {
  whole = between("0239-09-16", "3239-09-19")
  expect rows("1 Tishrei 4000", whole).size == 2999
  expect rows("29 Elul 6998", whole) == ["29 Elul 6999 = 3239-09-19, after 1, 1 of 1, only_day"]
  expect rows("1 Tishrei 6999", whole).is_empty()
}
