import ./entry { parse }
import ./hebdate { read }
import ./helpers { in_english }
import ./parser_helpers { hebrew }

test "what follows Adar is told apart from the day and from the thousands" {
  expect parse("14 Adar 2 5787") == hebrew(14, :adar_2, 5787)
  expect parse("Adar 2 14, 5787") == hebrew(14, :adar_2, 5787)
  expect parse("Adar 2, 5787") == hebrew(2, :adar, 5787)
  expect parse(`ב' אדר א' תשפ"ז לפ"ק`) == hebrew(2, :adar_1, 787)
  expect parse(`ב' אדר ה' תשפ"ז`) == hebrew(2, :adar, 5787)
  expect parse(`ב' ב-אדר ב' ה' תשפ"ז`) == hebrew(2, :adar_2, 5787)
}

test "an entry is taken to have a day, and a letter after Adar to say which Adar it is" {
  expect parse("Adar 2 5784") == hebrew(2, :adar, 5784)
  expect parse(`ה' אדר (א') תשפ"ד`) == hebrew(5, :adar_1, 784)
  expect parse(each(`ה' אדר (ב') תשפ"ד`, `ה' אד"ר (ב') תשפ"ד`)) == hebrew(5, :adar_2, 784)
}

test "a number before the month is the day, even if it was a row's number" {
  expect in_english("7) Adar 2, 5784") == "7 Adar II 5784 = 17 March 2024"
  expect read("7) Adar 3, 5784") fails :unreadable
  expect in_english("2nd Adar 1, 5784") == "2 Adar I 5784 = 11 February 2024"
}

test "with the month first, the day has to be in digits" {
  expect parse(each(`Nisan ט"ו 5787`, `אדר ב' י"ד תשפ"ד`)) fails :unreadable
}

test "a date with a part missing is refused" {
  text = each(
    "",
    "15",
    "15 Nisan",
    "Nisan 15",
    "Nisan 5787",
    "14 Adar 2",
    "Adar II 5787",
    `אדר ב' תשפ"ז`,
    `ט"ו ניסן שנת`,
  )
  expect parse(text) fails :incomplete
}
