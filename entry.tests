import ./parser_helpers { civil, hebrew }

test "Hebrew dates are found in either script, and in a mix of them" {
  text = each(
    "15 Nisan 5787",
    "the 15th of Nissan, 5787",
    "Nisan 15th, 5787",
    "15-nisan-5787",
    `ט"ו בניסן ה'תשפ"ז`,
    `טו ניסן התשפז`,
    `ט"ו לחודש ניסן שנת ה' אלפים תשפ"ז`,
    `15 בחודש ניסן 5787`,
    `15 ניסן 5787`,
    `ט"ו Nisan ה' תשפ"ז`,
  )
  expect parse(text) == hebrew(15, :nisan, 5787)
}

test "what follows Adar is told apart from the day and from the thousands" {
  expect parse("14 Adar 2 5787") == hebrew(14, :adar_2, 5787)
  expect parse("Adar 2 14, 5787") == hebrew(14, :adar_2, 5787)
  expect parse("Adar 2, 5787") == hebrew(2, :adar, 5787)
  expect parse(`ב' אדר א' תשפ"ז לפ"ק`) == hebrew(2, :adar_1, 787)
  expect parse(`ב' אדר ה' תשפ"ז`) == hebrew(2, :adar, 5787)
  expect parse(`ב' ב-אדר ב' ה' תשפ"ז`) == hebrew(2, :adar_2, 5787)
}

test "a date with a part missing is refused" {
  text = each(
    "",
    "15",
    "15 Nisan",
    "Nisan 15",
    "Nisan 5787",
    "14 Adar 2",
    "Adar II 5787",
    `אדר ב' תשפ"ז`,
    `ט"ו ניסן שנת`,
  )
  expect parse(text) fails :incomplete
}

test "nothing in an entry is skipped to make it a date" {
  expect parse("15 Nivan 5787") fails :unknown_month
  expect parse("14 15 Nisan 5787") fails :unknown_month
  text = each(
    "15 Nisan 5787?",
    "99999999999999999999 Nisan 5787",
    "7 Jan 2027 around sunset",
    "about 15 Nisan 5787",
    "15 Nisan 5787 or 5788",
    "14 Adar III 5787",
    "15 Nisan 5787 (22 April 2027)",
    "15 Nisan 99999999999999999999",
  )
  expect parse(text) fails :unreadable
}

test "civil dates are found with the month in either place" {
  text = each(
    "7 January 2027",
    "Jan. 7th, 2027",
    "07-JAN-2027",
    "7 בינואר 2027",
    "7 Jan 2027 before sunset",
  )
  expect parse(text) == civil(7, 1, 2027)
  expect parse(each("7 Jan 27", "7 Jan 987")) fails :short_year
  expect parse(each(`7 Jan תשפ"ז`, "ז' Jan 2027", "7 Jan 2027 evening")) fails :unreadable
}

test "the sunset mark may come last or first, on a civil date only" {
  text =
    each("7 Jan 2027 (after sunset)", "After sundown, January 7, 2027", "7 בינואר 2027 לאחר השקיעה")
  expect parse(text) == civil(7, 1, 2027, is_after_sunset: true)
  expect parse("15 Nisan 5787 after sunset") fails :sunset_on_hebrew_date
  expect parse("after sunset") fails :incomplete
  expect parse(
    each("7 Jan 2027 not after sunset", "before sunset 7 Jan 2027 after sunset")
  ) fails :unreadable
}

test "a date in numbers follows the list's order, or has to be unmistakable" {
  expect parse("1985-04-03", each(Order.all)) == civil(3, 4, 1985)
  expect parse("3/4/1985", :day_first) == civil(3, 4, 1985)
  expect parse("3/4/1985 after sunset", :month_first) == civil(4, 3, 1985, is_after_sunset: true)
  expect parse("3/4/1985") fails :ambiguous_order
  expect parse(each("13.4.1985", "4/13/1985")) == civil(13, 4, 1985)
  expect parse("4/4/1985") == civil(4, 4, 1985)
  expect parse(each("13/4/85", "85-04-13")) fails :short_year
}

test "only sunset makes a sunset mark" {
  word = each("midnight", "noon", "sunrise", "dark", "Shabbat", "חצות")
  expect parse("7 Jan 2027 {each("after", "before", "אחרי")} {word}") fails :unreadable
  expect parse(each("7 Jan 2027 after", "7 Jan 2027 sunset")) fails :unreadable
}

test "with the month first, the day has to be in digits" {
  expect parse(each(`Nisan ט"ו 5787`, `אדר ב' י"ד תשפ"ד`)) fails :unreadable
}

test "a civil year of three digits is too short in either place" {
  expect parse(each("985-04-13", "13/4/985")) fails :short_year
}

test "stray letters and numerals aren't run together into a month's name" {
  expect parse(each("14 Adar I I 5784", "14 Adar I/I 5784", "ל'אדר 1 5784")) fails :unreadable
  expect parse(each("14 A/B 5784", `י"ד א"ב תשפ"ד`, `א'-ב'תשרי תשפ"ז`)) fails :unknown_month
}

test "an entry is taken to have a day, and a letter after Adar to say which Adar it is" {
  expect parse("Adar 2 5784") == hebrew(2, :adar, 5784)
  expect parse(`ה' אדר (א') תשפ"ד`) == hebrew(5, :adar_1, 784)
  expect parse(each(`ה' אדר (ב') תשפ"ד`, `ה' אד"ר (ב') תשפ"ד`)) == hebrew(5, :adar_2, 784)
}
