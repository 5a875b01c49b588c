import ./parser_helpers { civil, hebrew }

test "Hebrew dates are found in either script, and in a mix of them" {
  text = each(
    "15 Nisan 5787",
    "the 15th of Nissan, 5787",
    "Nisan 15th, 5787",
    "15-nisan-5787",
    `ט"ו בניסן ה'תשפ"ז`,
    `טו ניסן התשפז`,
    `ט"ו לחודש ניסן שנת ה' אלפים תשפ"ז`,
    `15 בחודש ניסן 5787`,
    `15 ניסן 5787`,
    `ט"ו Nisan ה' תשפ"ז`,
  )
  expect parse(text) == hebrew(15, :nisan, 5787)
}

test "what follows Adar is told apart from the day and from the thousands" {
  expect parse("14 Adar 2 5787") == hebrew(14, :adar_2, 5787)
  expect parse("Adar 2 14, 5787") == hebrew(14, :adar_2, 5787)
  expect parse("Adar 2, 5787") == hebrew(2, :adar, 5787)
  expect parse(`ב' אדר א' תשפ"ז לפ"ק`) == hebrew(2, :adar_1, 787)
  expect parse(`ב' אדר ה' תשפ"ז`) == hebrew(2, :adar, 5787)
  expect parse(`ב' ב-אדר ב' ה' תשפ"ז`) == hebrew(2, :adar_2, 5787)
}

test "a date with a part missing is refused" {
  text = each(
    "",
    "15",
    "15 Nisan",
    "Nisan 15",
    "Nisan 5787",
    "14 Adar 2",
    "Adar II 5787",
    `אדר ב' תשפ"ז`,
    `ט"ו ניסן שנת`,
  )
  expect parse(text) fails :incomplete
}

test "nothing in an entry is skipped to make it a date" {
  expect parse("15 Nivan 5787") fails :unknown_month
  expect parse("14 15 Nisan 5787") fails :unknown_month
  text = each(
    "15 Nisan 5787?",
    "99999999999999999999 Nisan 5787",
    "7 Jan 2027 around sunset",
    "about 15 Nisan 5787",
    "15 Nisan 5787 or 5788",
    "14 Adar III 5787",
    "15 Nisan 5787 (22 April 2027)",
    "15 Nisan 99999999999999999999",
  )
  expect parse(text) fails :unreadable
}

test "civil dates are found with the month in either place" {
  text = each(
    "7 January 2027",
    "Jan. 7th, 2027",
    "07-JAN-2027",
    "7 בינואר 2027",
    "7 Jan 2027 before sunset",
  )
  expect parse(text) == civil(7, 1, 2027)
  expect parse(each("7 Jan 27", "7 Jan 987")) fails :short_year
  expect parse(each(`7 Jan תשפ"ז`, "ז' Jan 2027", "7 Jan 2027 evening")) fails :unreadable
}

test "the sunset mark may come last or first, on a civil date only" {
  text =
    each("7 Jan 2027 (after sunset)", "After sundown, January 7, 2027", "7 בינואר 2027 לאחר השקיעה")
  expect parse(text) == civil(7, 1, 2027, is_after_sunset: true)
  expect parse("15 Nisan 5787 after sunset") fails :sunset_on_hebrew_date
  expect parse("after sunset") fails :incomplete
  expect parse(
    each("7 Jan 2027 not after sunset", "before sunset 7 Jan 2027 after sunset")
  ) fails :unreadable
}

test "a date in numbers follows the list's order, or has to be unmistakable" {
  expect parse("1985-04-03", each(Order.all)) == civil(3, 4, 1985)
  expect parse("3/4/1985", :day_first) == civil(3, 4, 1985)
  expect parse("3/4/1985 after sunset", :month_first) == civil(4, 3, 1985, is_after_sunset: true)
  expect parse("3/4/1985") fails :ambiguous_order
  expect parse(each("13.4.1985", "4/13/1985")) == civil(13, 4, 1985)
  expect parse("4/4/1985") == civil(4, 4, 1985)
  expect parse(each("13/4/85", "85-04-13")) fails :short_year
}

// The letters for 2 and 30 are also the words for "in" and "of", and were once dropped as those.
test "a second day in letters isn't taken for a part of the month's name" {
  text = each(
    `א'-ב' תשרי תשפ"ז`,  // The first and the second.
    `א-ב תשרי תשפז`,
    `כ"ט-ל' ניסן תשפ"ז`,
    `כט-ל ניסן תשפז`,
    `ה' ב' ניסן תשפ"ז`,  // Thursday the second.
    `7 ב' ינואר 2027`,
    `כ ב אדר תשפה`,  // The twenty-second, with a space for its mark.
    `י.ב. אדר תשפה`,
  )
  expect parse(text) fails :unreadable
}

test "in or of may stand apart from the month where it can't be a day" {
  expect parse(each(`ט"ו ב-ניסן תשפז`, `טו ב ניסן תשפז`, "15 ל-Nisan 787"))
    == hebrew(15, :nisan, 787)
  expect parse(each(`כ' ב-ניסן תשפז`, `כ בניסן תשפז`, "20 ב ניסן 787")) == hebrew(20, :nisan, 787)
  expect parse(each(`א' ב-ניסן תשפז`, "1 ב ניסן 787")) == hebrew(1, :nisan, 787)
}

test "two days of Adar aren't taken for which Adar it is and a day" {
  text = each("Adar 1-2, 5784", "Adar 2\u{2013}3, 5784", "Adar 1st - 2nd, 5784", "Adar 1/2 5784")
  expect parse(text) fails :unreadable
  expect parse(each("Adar 1 2, 5784", "Adar-1 2-5784", "Adar I-2-5784")) == hebrew(2, :adar_1, 5784)
  expect parse("Adar-2-5784") == hebrew(2, :adar, 5784)
}

test "only sunset makes a sunset mark" {
  word = each("midnight", "noon", "sunrise", "dark", "Shabbat", "חצות")
  expect parse("7 Jan 2027 {each("after", "before", "אחרי")} {word}") fails :unreadable
  expect parse(each("7 Jan 2027 after", "7 Jan 2027 sunset")) fails :unreadable
}

test "with the month first, the day has to be in digits" {
  expect parse(each(`Nisan ט"ו 5787`, `אדר ב' י"ד תשפ"ד`)) fails :unreadable
}

test "a civil year of three digits is too short in either place" {
  expect parse(each("985-04-13", "13/4/985")) fails :short_year
}

test "stray letters and numerals aren't run together into a month's name" {
  expect parse(each("14 Adar I I 5784", "14 Adar I/I 5784", "ל'אדר 1 5784")) fails :unreadable
  expect parse(each("14 A/B 5784", `י"ד א"ב תשפ"ד`, `א'-ב'תשרי תשפ"ז`)) fails :unknown_month
}

test "a second day, or the end of a day, isn't dropped for having no mark" {
  text = each(
    `כ"ט-ל ניסן תשפ"ז`,
    `כח-ל ניסן תשפז`,
    `א', ב תשרי תשפ"ז`,
    `כ" ב אדר תשפ"ה`,  // The twenty-second, with a space after its mark.
    "Adar 1st, 2nd, 5784",
  )
  expect parse(text) fails :unreadable
  expect parse("Adar 2, 14, 5784") == hebrew(14, :adar_2, 5784)
}

test "the word of says which part is the day" {
  expect parse(each("the first of Adar 2, 5784", "Second of Adar 1 5784")) fails :unreadable
  expect parse("1985, 3rd of the 4th") fails :unreadable

  text = each("3rd of the 4th, 1985", "3 לחודש 4 שנת 1985")
  expect parse(text, :month_first) fails :unreadable
  expect parse(text, :day_first) == civil(3, 4, 1985)
}

test "a weekday's letter isn't taken for the year's thousands" {
  text = each(`ט"ז ניסן (ו') תשפ"ז`, `י"ד ניסן, ד', תשפ"ז`, `ט"ז ניסן ו' שנת תשפ"ז`)
  expect parse(text) fails :unreadable
  expect parse(`ט"ז ניסן (ה')תשפ"ז`) == hebrew(16, :nisan, 5787)
  expect parse(each(`כ' טבת, ד'-תתקס"ה`, `ט"ז ניסן ו' שנת אלפים`)) fails :unreadable
  expect parse(each(`כ' טבת ד'-אלפים תתקס"ה`, `כ' טבת ד. אלפים תתקס"ה`)) == hebrew(20, :tevet, 4965)
}

test "the in of in 5784 doesn't choose an Adar" {
  expect parse(each("14 באדר ב-5784", "14 באדר ב5784", `י"ד באדר ב-תשפ"ד`)) fails :unreadable
  expect parse("אדר ב-14, 5784") fails :unreadable
  text =
    each("14 אדר ב 5784", "14-אדר-ב-5784", "14 אדר ב'-5784", "14 אדר ב - 5784", "14 אדר ב,5784")
  expect parse(text) == hebrew(14, :adar_2, 5784)
}

test "an entry is taken to have a day, and a letter after Adar to say which Adar it is" {
  expect parse("Adar 2 5784") == hebrew(2, :adar, 5784)
  expect parse(`ה' אדר (א') תשפ"ד`) == hebrew(5, :adar_1, 784)
  expect parse(each(`ה' אדר (ב') תשפ"ד`, `ה' אד"ר (ב') תשפ"ד`)) == hebrew(5, :adar_2, 784)
}
