import ./hebdate { read }
import ./parser_helpers { civil, expect_found, hebrew }

test "Hebrew dates are found in either script, and in a mix of them" {
  text = each(
    "15 Nisan 5787",
    "the 15th of Nissan, 5787",
    "Nisan 15th, 5787",
    "15-nisan-5787",
    `ט"ו בניסן ה'תשפ"ז`,
    `טו ניסן התשפז`,
    `ט"ו לחודש ניסן שנת ה' אלפים תשפ"ז`,
    `15 בחודש ניסן 5787`,
    `15 ניסן 5787`,
    `ט"ו Nisan ה' תשפ"ז`,
  )
  expect parse(text) == hebrew(15, :nisan, 5787)
}

test "nothing in an entry is skipped to make it a date" {
  expect parse("15 Nivan 5787") fails :unknown_month
  expect parse("14 15 Nisan 5787") fails :unknown_month
  text = each(
    "15 Nisan 5787?",
    "99999999999999999999 Nisan 5787",
    "7 Jan 2027 around sunset",
    "about 15 Nisan 5787",
    "15 Nisan 5787 or 5788",
    "14 Adar III 5787",
    "15 Nisan 5787 (22 April 2027)",
    "15 Nisan 99999999999999999999",
  )
  expect parse(text) fails :unreadable
}

test "civil dates are found with the month in either place" {
  text = each(
    "7 January 2027",
    "Jan. 7th, 2027",
    "07-JAN-2027",
    "7 בינואר 2027",
    "7 Jan 2027 before sunset",
  )
  expect parse(text) == civil(7, 1, 2027)
  expect parse(each("7 Jan 27", "7 Jan 987")) fails :short_year
  expect parse(each(`7 Jan תשפ"ז`, "ז' Jan 2027", "7 Jan 2027 evening")) fails :unreadable
}

test "the sunset mark may come last or first, on a civil date only" {
  text =
    each("7 Jan 2027 (after sunset)", "After sundown, January 7, 2027", "7 בינואר 2027 לאחר השקיעה")
  expect parse(text) == civil(7, 1, 2027, is_after_sunset: true)
  expect parse("15 Nisan 5787 after sunset") fails :sunset_on_hebrew_date
  expect parse("after sunset") fails :incomplete
  expect parse(
    each("7 Jan 2027 not after sunset", "before sunset 7 Jan 2027 after sunset")
  ) fails :unreadable
}

test "only sunset makes a sunset mark" {
  word = each("midnight", "noon", "sunrise", "dark", "Shabbat", "חצות")
  expect parse("7 Jan 2027 {each("after", "before", "אחרי")} {word}") fails :unreadable
  expect parse(each("7 Jan 2027 after", "7 Jan 2027 sunset")) fails :unreadable
}

test "a date in numbers follows the list's order, or has to be unmistakable" {
  expect parse("1985-04-03", each(Order.all)) == civil(3, 4, 1985)
  expect parse("3/4/1985", :day_first) == civil(3, 4, 1985)
  expect parse("3/4/1985 after sunset", :month_first) == civil(4, 3, 1985, is_after_sunset: true)
  expect parse("3/4/1985") fails :ambiguous_order
  expect parse(each("13.4.1985", "4/13/1985")) == civil(13, 4, 1985)
  expect parse("4/4/1985") == civil(4, 4, 1985)
  expect parse(each("13/4/85", "85-04-13")) fails :short_year
}

test "with no order given, two numbers are read only where one way fits" {
  for month in 1..=12 {
    for day in 1..=31 {
      for text in ["{day}.{month}.1985", "{month}.{day}.1985"] {
        if day > 12 or day == month {
          expect_found(text, civil(day, month, 1985))
        } else {
          expect parse(text) fails :ambiguous_order
        }
      }
    }
  }
}

test "a date in numbers isn't swapped to make it fit, or taken for a Hebrew one" {
  expect read("4/13/1985", :day_first) fails :no_such_day
  expect read("13/13/1985") fails :no_such_day
  expect read("15/7/5787") fails :out_of_range
}

test "a civil year of three digits is too short in either place" {
  expect parse(each("985-04-13", "13/4/985")) fails :short_year
}
