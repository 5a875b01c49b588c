// For each rule, the entries that it refuses and the near ones that it lets through. Examples come
// first, and then tests that try the rule with many days, spellings or gaps.

import ./calendar { Month }
import ./entry { Entry, Order, parse }
import ./hebdate { anniversaries, read, year_span }
import ./helpers { in_english }
import ./numerals { geresh, gershayim }
import ./parser_helpers {
  bare, civil, days, expect_found, found_in, hebrew, marks_after, marks_before, years,
}
import ./spellings

const dashes = ["-", "\u{05be}", "\u{2010}", "\u{2011}", "\u{2012}", "\u{2013}", "\u{2014}"]

const direction_mark = "\u{200e}"

// Every way to put one or two of the pieces between two words.
fn one_or_two_of(pieces: [Str]) -> List<Text> {
  pieces.map(piece => "{piece}") + pieces.flat_map(a => pieces.map(b => "{a}{b}"))
}

// What may be typed between two words: nothing, or up to two of these, or a dash among spaces.
fn gaps_of_every_kind() -> List<Text> {
  pieces = [" ", "\u{00a0}", "-", "\u{05be}", "/", ",", ".", "(", ")", `"`, direction_mark, " the "]
  one_or_two_of(pieces) + ["", " - ", "  \u{2013}\t", "- -", " (", ", (", "' ", "'-", "')"]
}

// The gap as a person sees it.
fn as_seen(gap: Str) -> Text {
  var seen = gap.replace(direction_mark, "").replace("\u{00a0}", " ").replace("\t", " ")
  for dash in dashes { seen = seen.replace(dash, "-") }
  seen
}

// The entry has this date if the condition holds, and is refused otherwise.
fn date_if(is_read: Bool, day: Int, month: Month, year: Int) -> Entry? {
  if is_read { hebrew(day, month, year) } else { none }
}

// ---- An entry has one day ----

// The letters for 2 and 30 are also the words for "in" and "of", and were once dropped as those.
test "a second day in letters isn't taken for a part of the month's name" {
  text = each(
    `א'-ב' תשרי תשפ"ז`,  // The first and the second.
    `א-ב תשרי תשפז`,
    `כ"ט-ל' ניסן תשפ"ז`,
    `כט-ל ניסן תשפז`,
    `ה' ב' ניסן תשפ"ז`,  // Thursday the second.
    `7 ב' ינואר 2027`,
    `כ ב אדר תשפה`,  // The twenty-second, with a space for its mark.
    `י.ב. אדר תשפה`,
  )
  expect parse(text) fails :unreadable
}

test "a second day, or the end of a day, isn't dropped for having no mark" {
  text = each(
    `כ"ט-ל ניסן תשפ"ז`,
    `כח-ל ניסן תשפז`,
    `א', ב תשרי תשפ"ז`,
    `כ" ב אדר תשפ"ה`,  // The twenty-second, with a space after its mark.
    "Adar 1st, 2nd, 5784",
  )
  expect parse(text) fails :unreadable
  expect parse("Adar 2, 14, 5784") == hebrew(14, :adar_2, 5784)
}

test "in or of may stand apart from the month where it can't be a day" {
  expect parse(each(`ט"ו ב-ניסן תשפז`, `טו ב ניסן תשפז`, "15 ל-Nisan 787"))
    == hebrew(15, :nisan, 787)
  expect parse(each(`כ' ב-ניסן תשפז`, `כ בניסן תשפז`, "20 ב ניסן 787")) == hebrew(20, :nisan, 787)
  expect parse(each(`א' ב-ניסן תשפז`, "1 ב ניסן 787")) == hebrew(1, :nisan, 787)
}

test "two days of Adar aren't taken for which Adar it is and a day" {
  text = each("Adar 1-2, 5784", "Adar 2\u{2013}3, 5784", "Adar 1st - 2nd, 5784", "Adar 1/2 5784")
  expect parse(text) fails :unreadable
  expect parse(each("Adar 1 2, 5784", "Adar-1 2-5784", "Adar I-2-5784")) == hebrew(2, :adar_1, 5784)
  expect parse("Adar-2-5784") == hebrew(2, :adar, 5784)
}

const month_starts = ["ניסן", "בניסן", "אדר", "Adar"]

test "two days are never read as one" {
  join = each("-", " - ", "/", ", ", " (")
  for first in 1..=30 {
    for second in 1..=30 {
      for a in days(first) {
        for b in days(second) {
          for month in month_starts { expect_found("{a}{join}{b} {month} 5784", none) }
        }
      }
    }
  }
}

test "a day and the next are never read as one after the month" {
  join = each("-", " - ", "/", ", ", " (", ".")
  for name in Month.all.flat_map(spellings.of_hebrew) {
    for day in 1..=29 { expect_found("{name} {day}{join}{day + 1}, 5784", none) }
  }
}

test "a day that's split at its gershayim is never read as a part of itself" {
  mark = each(" ", ".", "-", `" `, ` "`, ` " `, "'' ")
  for day in 1..=30 {
    written = numerals.write(day)
    if not written.contains(gershayim) { continue }
    for month in month_starts {
      expect_found("{written.replace(gershayim, mark)} {month} 5784", none)
    }
  }
}

// ---- The day never follows "of" ----

test "the word of says which part is the day" {
  expect parse(each("the first of Adar 2, 5784", "Second of Adar 1 5784")) fails :unreadable
  expect parse("1985, 3rd of the 4th") fails :unreadable

  text = each("3rd of the 4th, 1985", "3 לחודש 4 שנת 1985")
  expect parse(text, :month_first) fails :unreadable
  expect parse(text, :day_first) == civil(3, 4, 1985)
}

test "what follows of at the start isn't the day" {
  expect read(
    each("-- of 2nd Adar 5784", "of 2nd Adar 5784", `בחודש ב' אדר תשפ"ד`)
  ) fails :unreadable
  expect in_english("the 2nd of Adar 5784")
    == "2 Adar I 5784 = 11 February 2024 or 2 Adar II 5784 = 12 March 2024"
  expect in_english("after sunset of 7 January 2027")
    == "29 Tevet 5787 = 7 January 2027, after sunset"
}

// The day of whatever date is found.
fn day_found(text: Str, order: Order) -> Int? {
  match parse(text, order) catch _ { return none } {
    :hebrew(found) => found.day
    :civil(found) => found.day
  }
}

test "in a day of a month, nothing else is ever taken for the day" {
  order = each(Order.all)
  of = each("of", "of the", "לחודש", "בחודש")
  var names = Month.all.flat_map(spellings.of_hebrew)
  for month in 1..=12 { names.append(spellings.of_civil(month) + ["{month}"]) }

  var written_days: List<(Text, Int)> = [("first", 1), ("the second", 2)]
  for day in 1..=31 { written_days.push(("{day}", day)) }

  for name in names {
    for (written, day) in written_days {
      for text in ["{written} {of} {name}, 1985", "1985, {written} {of} {name}"] {
        if day_found(text, order) is some(found) { expect (text, found) == (text, day) }
      }
    }
  }
}

// Each with the list's order, and whether it begins with its day.
const entries_by_start: List<(Text, Order, Bool)> = [
  ("2nd Adar 5784", :unknown, true),
  (`ב' אדר תשפ"ד`, :unknown, true),
  ("7 January 2027", :unknown, true),
  ("7 January 2027 after sunset", :unknown, true),
  ("13/4/1985", :unknown, true),
  ("3/4/1985", :day_first, true),
  ("4/4/1985", :day_first, true),
  ("4/4/1985", :unknown, true),
  ("Adar 2, 5784", :unknown, false),
  ("Second Adar 14, 5784", :unknown, false),
  ("January 7, 2027", :unknown, false),
  ("4/13/1985", :unknown, false),
  ("3/4/1985", :month_first, false),
  ("4/4/1985", :month_first, false),
  ("1985-04-04", :day_first, false),
  ("after sunset 7 January 2027", :unknown, false),
]

test "of at the start gets an entry refused just if its day comes next" {
  (plain, order, is_day_first) = each(entries_by_start)
  wanted = parse(plain, order)
  for blank in ["", "-- ", "the -- ", "( ) ", "..."] {
    for gap in [" ", " the ", ", ", " - "] {
      for of in ["of", "Of", "בחודש", "לחודש"] {
        expect_found("{blank}{of}{gap}{plain}", if is_day_first { none } else { wanted }, order)
      }

      for other in ["the", "שנת"] { expect_found("{blank}{other}{gap}{plain}", wanted, order) }
    }
  }
}

test "of after a sunset mark changes nothing" {
  (plain, order, _) = each(entries_by_start)
  for mark in marks_before[..] + marks_after {
    for of in ["of", "of the", "בחודש", "לחודש"] {
      expect_found("{mark} {of} {plain}", found_in("{mark} {plain}", order), order)
    }
  }
}

// ---- A weekday's letter isn't the day ----

test "a weekday's letter isn't taken for the day" {
  expect read(each(`א' ל תשרי תשפ"ז`, `א' ל, תשרי תשפ"ז`, `ו' ב ניסן תשפ"ז`)) fails :unreadable
  expect in_english(each(`א' לתשרי תשפ"ז`, `א' ל-תשרי תשפ"ז`))
    == "1 Tishrei 5787 = 12 September 2026"
  expect in_english(`ח' ל תשרי תשפ"ז`) == "8 Tishrei 5787 = 19 September 2026"
}

test "after a day that may be a weekday, in has to be joined to the month" {
  small_word = each("ב", "ל")
  (name, month) = each(("תשרי", Month.tishrei), ("אדר ב'", Month.adar_2), ("Nisan", Month.nisan))
  for day in 1..=30 {
    for written in days(day) {
      // Some days are refused however it's joined, as כ ב is, which may be the twenty-second.
      joined = found_in("{written} {small_word}-{name} 5784")
      if written.contains(geresh) { expect joined == hebrew(day, month, 5784) }

      may_be_weekday = ["א", "ב", "ג", "ד", "ה", "ו", "ז"].has(bare(written))
      for gap in gaps_of_every_kind() {
        if gap.starts_with("'") or as_seen(gap).starts_with(`"`) { continue }  // That's a mark.
        is_apart = may_be_weekday and as_seen(gap) is not "" | "-"
        if as_seen(gap) == "" and joined is none { continue }
        expect_found("{written} {small_word}{gap}{name} 5784", if is_apart { none } else { joined })
      }
    }
  }
}

test "a weekday that's set apart never changes the date, wherever it stands" {
  (open, close) = each(("(", ")"), (", ", ","), ("- ", " -"), (`"`, `",`))
  for weekday in 1..=7 {
    for letter in [numerals.write(weekday), bare(numerals.write(weekday))] {
      for (year, _) in years(5787) {
        for at in 0..=3 {
          var parts: List<Text> = [`ט"ז`, "ניסן", year]
          parts.insert(at, "{open}{letter}{close}")
          text = parts.join(" ")
          found = read(text) catch _ { continue }
          expect (text, found.days) == (text, read("16 Nisan 5787").days)
        }
      }
    }
  }
}

// ---- A ב that means "in" is neither the day nor the second Adar ----

test "a ב that means in isn't the day" {
  text = each(`ב-ניסן תשפ"ז`, "ב\u{05be}ניסן תשפ\"ז", "ב-ניסן-תשפז", `ב-אדר תשפ"ד`)
  expect read(text) fails :unreadable
  expect in_english(each(`ב ניסן תשפ"ז`, `ב'-ניסן-תשפ"ז`)) == "2 Nisan 5787 = 9 April 2027"
  expect in_english(`ט"ו ב-ניסן תשפ"ז`) == "15 Nisan 5787 = 22 April 2027"
}

test "a ל before a dash, or a ב that touches a Latin name, is the day" {
  expect in_english(`ל-ניסן תשפ"ז`) == "30 Nisan 5787 = 7 May 2027"
  expect in_english("בNisan 5787") == "2 Nisan 5787 = 9 April 2027"
}

// Marks alone leave two Hebrew words as one.
fn parts_hebrew_words(gap: Str) -> Bool { as_seen(gap).replace(`"`, "") != "" }

test "a day is read across any gap, except a bare ב with a dash straight after it" {
  (name, month) = each(("ניסן", Month.nisan), ("באדר", Month.adar), ("Adar II", Month.adar_2))
  for gap in gaps_of_every_kind() {
    if not parts_hebrew_words(gap) { continue }
    for day in 1..=30 {
      for written in days(day) {
        is_in = written == "ב" and as_seen(gap).starts_with("-")
        expect_found("{written}{gap}{name} 5784", date_if(not is_in, day, month, 5784))
      }
    }
  }
}

test "the in of in 5784 doesn't choose an Adar" {
  expect parse(each("14 באדר ב-5784", "14 באדר ב5784", `י"ד באדר ב-תשפ"ד`)) fails :unreadable
  expect parse("אדר ב-14, 5784") fails :unreadable
  text =
    each("14 אדר ב 5784", "14-אדר-ב-5784", "14 אדר ב'-5784", "14 אדר ב - 5784", "14 אדר ב,5784")
  expect parse(text) == hebrew(14, :adar_2, 5784)
}

test "a ב that means in isn't the second Adar" {
  text = each(
    "ה' אדר,ב-5784",
    "ה' אדר,ב5784",
    "ה' אדר(ב-5784)",
    `ה' אדר ב-"תשפ"ד"`,
    `ה' אדר ב-שנת תשפ"ד`,
    "ה' אדר ב- 5784",
    `ה' אד"ר,ב-5784`,
    "אדר,ב-14, 5784",
  )
  expect read(text) fails :unreadable
  expect in_english(each("ה' אדר ב 5784", `ה' אדר ב - תשפ"ד`, `ה' אדר ב'-תשפ"ד`, "ה-אדר-ב-תשפד"))
    == "5 Adar II 5784 = 15 March 2024"
}

test "a ב after Adar is the second Adar just where it can't mean in" {
  (start, end, year) =
    each(("14 אדר", "5784", 5784), ("14 Adar", "תשפד", 784), (`אד"ר`, "14, 5784", 5784))
  mark = each("", "'")
  for before in gaps_of_every_kind() {
    if not parts_hebrew_words(before) { continue }
    for after in [
      "",
      " ",
      ", ",
      "-",
      "\u{05be}",
      "\u{200e}-",
      "- ",
      " - ",
      `-"`,
      "--",
      "-שנת ",
      "/",
    ] {
      is_before_digit = after == "" and end != "תשפד"
      if after == "" and not is_before_digit { continue }
      if after == "-שנת " and end == "14, 5784" { continue }  // A day never follows that word.

      is_in = (is_before_digit or as_seen(after).starts_with("-")) and as_seen(before) != "-"
      is_in_by_slash = after == "/" and as_seen(before).contains(" ")
      is_read = mark != "" or not (is_in or is_in_by_slash)
      expect_found("{start}{before}ב{mark}{after}{end}", date_if(is_read, 14, :adar_2, year))
    }
  }
}

test "a small word that's joined to the year or the day never changes the month" {
  small_word = each("ב", "ל", "מ", "ש", "ו", "in", "on", "of")
  hyphen = each("", "-", "\u{05be}")
  for month in Month.all {
    wanted = hebrew(14, month, 5784)
    for name in spellings.of_hebrew(month) {
      for text in ["14 {name} {small_word}{hyphen}5784", "{name} {small_word}{hyphen}14, 5784"] {
        found = parse(text) catch _ { continue }
        expect (text, found) == (text, wanted)
      }
    }
  }
}

// ---- We, B and Beth choose Adar II only where they can't be something else ----

test "We for Wednesday doesn't choose Adar II" {
  text = each("We, Adar 12, 5784", "We Adar 12, 5784", "(We) Adar 12, 5784", "12 (We) Adar 5784")
  expect read(text) fails :unreadable
  expect anniversaries(text, :unknown, year_span(5787)) fails :unreadable
  expect in_english(each("We-Adar 12, 5784", "12 Weadar 5784", "12 Ve Adar 5784"))
    == "12 Adar II 5784 = 22 March 2024"
}

test "a word before Adar says which it is across any gap, but We has to be joined to it" {
  word = each("We", "WE", "we", "Ve", "V", "Second")
  for gap in gaps_of_every_kind() {
    is_joined = as_seen(gap) is "" | "-"
    wanted = date_if(word.lower_ascii() != "we" or is_joined, 12, :adar_2, 5784)
    name = "{word}{gap}Adar"
    for text in ["12 {name} 5784", "12 ב{name} 5784", "{name} 12, 5784"] {
      expect_found(text, wanted)
    }
  }
}

test "b. for born, or the name Beth, doesn't choose Adar II" {
  text = each(
    "14 Adar (b. 5703)",
    "14 Adar b. 5703",
    "14 Adar, B, 5784",
    "14 Adar, Beth, 5784",
    "14 Adar (Beth) 5784",
  )
  expect read(text) fails :unreadable
}

test "B or Beth beside Adar says which it is" {
  text = each(
    "14 Adar B 5784",
    "14 Adar B, 5784",
    "Adar B 14, 5784",
    "14 Adar (B) 5784",
    "14 Adar Beth 5784",
    "14 Adar (II) 5784",
    `י"ד אדר (ב') תשפ"ד`,
  )
  expect in_english(text) == "14 Adar II 5784 = 24 March 2024"
}

test "B or Beth says which Adar it is just when it's beside it, or is (B), and never as B." {
  (adar, word) =
    each(("Adar", "B"), ("Ador", "b"), ("אדר", "B"), ("Adar", "Beth"), (`אד"ר`, "beth"))
  is_letter = word.size == 1
  for before in gaps_of_every_kind() {
    is_beside = as_seen(before).replace(" ", "") is "" | "-"
    for after in ["", " ", ", ", "-", ".", ". ", "\u{200e}.", ")", ") ", ").", " )", ".)", "')"] {
      is_in_brackets = as_seen(before).ends_with("(") and after.starts_with(")")
      has_full_stop = as_seen(after).starts_with(".")
      is_read = if is_letter {
        (is_beside or is_in_brackets) and not has_full_stop
      } else {
        is_beside
      }

      name = "{adar}{before}{word}{after}"
      for text in ["14 {name}5784", "{name}14, 5784"] {
        expect_found(text, date_if(is_read, 14, :adar_2, 5784))
      }
    }
  }
}

test "any other word after Adar says which it is across any gap" {
  for month in [Month.adar_1, :adar_2] {
    for name in spellings.of_hebrew(month) {
      word = name.strip_prefix("Adar ") else continue
      if word is "B" | "Beth" { continue }
      for gap in gaps_of_every_kind() {
        expect_found("14 Adar{gap}{word}. 5784", hebrew(14, month, 5784))
      }
    }
  }
}

// ---- A weekday's letter isn't the year's thousands ----

test "a weekday's letter isn't taken for the year's thousands" {
  text = each(`ט"ז ניסן (ו') תשפ"ז`, `י"ד ניסן, ד', תשפ"ז`, `ט"ז ניסן ו' שנת תשפ"ז`)
  expect parse(text) fails :unreadable
  expect parse(`ט"ז ניסן (ה')תשפ"ז`) == hebrew(16, :nisan, 5787)
  expect parse(each(`כ' טבת, ד'-תתקס"ה`, `ט"ז ניסן ו' שנת אלפים`)) fails :unreadable
  expect parse(each(`כ' טבת ד'-אלפים תתקס"ה`, `כ' טבת ד. אלפים תתקס"ה`)) == hebrew(20, :tevet, 4965)
}

test "a letter for the thousands has to touch the year or be called thousands, unless it's five" {
  text = each(`ט"ז ניסן ו' תשפ"ז`, `ט"ז ניסן ד תשפ"ז`, `ט"ז ניסן ו'-תשפ"ז`)
  expect read(text) fails :unreadable
  expect in_english(`ט"ז ניסן ה' תשפ"ז`) == "16 Nisan 5787 = 23 April 2027"
  expect in_english(each(`כ' טבת ד'תתקס"ה`, `כ' טבת ד' אלפים תתקס"ה`))
    == "20 Tevet 4965 = 20 December 1204"
  expect in_english("א׳ בניסן ו׳ אלפים") == "1 Nisan 6000 = 24 March 2240"
}

test "every year outside the 5000s is refused with a space after its thousands" {
  for year in calendar.first_year..=calendar.last_year {
    if year / 1000 == 5 or year % 1000 == 0 { continue }
    text = "ב' אדר {numerals.write(year / 1000)} {numerals.write(year % 1000)}"
    expect parse(text) fails :unreadable
  }
}

test "a weekday before the year never changes it, whatever comes between them" {
  year = each(4000, 4965, 5000, 5100, 5787, 6000, 6787)
  wanted = read("16 Nisan {year}").days
  for weekday in 1..=7 {
    for letter in [numerals.write(weekday), bare(numerals.write(weekday))] {
      for gap in one_or_two_of([
        " ",
        "\u{00a0}",
        "-",
        "\u{05be}",
        "/",
        ",",
        ".",
        ")",
        " the ",
        " שנת ",
      ]) {
        for (written, _) in years(year) {
          text = "16 Nisan {letter}{gap}{written}"
          found = read(text) catch _ { continue }
          expect (text, found.days) == (text, wanted)
        }
      }
    }
  }
}

// ---- A year has no minus sign ----

test "a year with a minus sign is refused" {
  expect read(each("-0500-01-07", "7 Jan -0500", "15 Nisan -5787")) fails :unreadable
  expect in_english(each("- 2027-01-07", "7-Jan-2027")) == "28 Tevet 5787 = 7 January 2027"
  expect in_english("15 Nisan - 5787") == "15 Nisan 5787 = 22 April 2027"
}

// In these a star marks the place before a year in digits, and a bar the place before another part.
const entries_with_places = [
  "*0500|01|13",
  "|after sunset*2027|01|13",
  "|13|1*2027",
  "|7|Jan*2027",
  "|Jan|7th*2027|after sunset",
  "|15|Nisan*5787",
  "|Nisan|15*787",
  "|14|Adar|2*5784",
  "|טו|ניסן|שנת*5787",
  "|טו|ניסן|תשפז",
]

fn spaced(text: Str) -> Text { text.replace("*", " ").replace("|", " ") }

test "a dash is refused just where it's a year's minus sign, and otherwise changes nothing" {
  dash = each(dashes)
  marked = each(entries_with_places)
  wanted = parse(spaced(marked))
  pieces = [" ", "\t", dash, "/", ",", "(", `"`, direction_mark]
  for at, place in marked.bytes {
    if place is not '*' | '|' { continue }
    for gap in one_or_two_of(pieces) + one_or_two_of(pieces).map(start => start + dash) {
      if not gap.contains(dash) and not gap.contains("/") { continue }
      before = spaced(marked[..at]) + gap
      text = before + spaced(marked[at + 1..])
      seen = " {before}".replace("\t", " ").replace(direction_mark, "")
      if place == '*' and seen.ends_with(" {dash}") {
        expect parse(text) fails :unreadable
      } else {
        expect_found(text, wanted)
      }
    }
  }
}

// ---- An ordinal's ending follows one or two digits ----

test "th after a year isn't an ordinal's ending" {
  expect read(each("16 Nisan 5787 Th", "7 Jan 2027th")) fails :unreadable
  expect in_english(each("15th Nisan 5787", "15 th Nisan 5787")) == "15 Nisan 5787 = 22 April 2027"
}

test "th after a date that ends in its day is dropped, whichever weekday that is" {
  expect in_english("2027-01-07 Th") == "28 Tevet 5787 = 7 January 2027"
  expect in_english("2027-01-08 Th") == "29 Tevet 5787 = 8 January 2027"
}

test "an ordinal's ending is dropped after one or two digits, and is unreadable anywhere else" {
  ending = each("st", "nd", "rd", "th", "Th")
  gap = each("", " ", ", ", "-")
  plain = each(
    "7 Nisan 787",
    "016 Nisan 5787",
    "the 15 of Nisan 5787",
    "Adar 2 14 5784",
    "ז ניסן ה תשפז",
    "7 Jan 2027 after sunset",
    "2027 01 7",
    "13 004 1985",
  )
  parts = plain.words().map(word => "{word}")
  expect found_in(plain) is not none
  expect parse("{ending} {plain}") fails :unreadable
  for at, part in parts {
    is_number = part.to_int() is not none
    var with_ending = copy parts
    with_ending[at].add(if is_number { gap + ending } else { "{gap} {ending}" })
    if is_number and part.size <= 2 {
      var without = copy parts
      without[at].add(gap)
      expect_found(with_ending.join(" "), found_in(without.join(" ")))
    } else {
      expect parse(with_ending.join(" ")) fails :unreadable
    }

    with_ending[at].add(" {ending}")
    expect parse(with_ending.join(" ")) fails :unreadable
  }
}
