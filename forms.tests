// Writes a known date in each of the ways that an entry may have it, and expects to get it back.

import time
import ./calendar { Day, Month, Year }
import ./entry { CivilEntry, Entry, HebrewEntry, Order }
import ./hebdate
import ./numerals { geresh, gershayim }
import ./parser_helpers {
  bare, days, expect_found, found_in, hebrew, marks_after, marks_before, years,
}
import ./spellings

test "every day is found beside every spelling of every Hebrew month" {
  for month in Month.all {
    for name in spellings.of_hebrew(month) {
      for day in 1..=30 {
        wanted = hebrew(day, month, 5784)
        for written in days(day) { expect_found("{written} {name} 5784", wanted) }
        expect_found("{name} {day}, 5784", wanted)
      }
    }
  }
}

// What follows Adar is the likeliest to be taken for a part of the year, or the other way around.
test "every year is found in each of its forms, after each Adar" {
  (name, month) = each(("אדר", Month.adar), ("אדר א'", Month.adar_1), ("Adar 2", Month.adar_2))
  for year in calendar.first_year..=calendar.last_year {
    for (written, number) in years(year) {
      expect_found("ב' {name} {written}", hebrew(2, month, number))
    }
  }
}

test "every year outside the 5000s is refused with a space after its thousands" {
  for year in calendar.first_year..=calendar.last_year {
    if year / 1000 == 5 or year % 1000 == 0 { continue }
    text = "ב' אדר {numerals.write(year / 1000)} {numerals.write(year % 1000)}"
    expect entry.parse(text) fails :unreadable
  }
}

// Tries a date alone, and with each mark at each end.
fn expect_civil(text: Str, date: CivilEntry, order: Order) {
  expect_found(text, :civil(date), order)
  for mark in marks_before[..] + marks_after {
    wanted = Entry.civil(CivilEntry { ..date, is_after_sunset: marks_after.has(mark) })
    expect_found("{text} ({mark})", wanted, order)
    expect_found("{mark}, {text}", wanted, order)
  }
}

test "a civil date keeps its sunset mark in every form" (
  year: time.Year,
  month: time.Month,
  day: time.Day,
  order: Order,
) {
  date = CivilEntry { year, month, day, is_after_sunset: false }
  yyyy = year.zero_pad(4)
  for name in spellings.of_civil(month) {
    expect_civil("{day} {name} {yyyy}", date, order)
    expect_civil("{name} {day}, {yyyy}", date, order)
  }

  expect_civil("{yyyy}-{month}-{day}", date, order)
  expect_civil("{day}/{month}/{yyyy}", date, :day_first)
  expect_civil("{month}/{day}/{yyyy}", date, :month_first)
}

test "with no order given, two numbers are read only where one way fits" {
  for month in 1..=12 {
    for day in 1..=31 {
      for text in ["{day}.{month}.1985", "{month}.{day}.1985"] {
        if day > 12 or day == month {
          expect_found(text, :civil(CivilEntry { year: 1985, month, day, is_after_sunset: false }))
        } else {
          expect entry.parse(text) fails :ambiguous_order
        }
      }
    }
  }
}

const month_starts = ["ניסן", "בניסן", "אדר", "Adar"]

test "two days are never read as one" {
  join = each("-", " - ", "/", ", ", " (")
  for first in 1..=30 {
    for second in 1..=30 {
      for a in days(first) {
        for b in days(second) {
          for month in month_starts { expect_found("{a}{join}{b} {month} 5784", none) }
        }
      }
    }
  }
}

test "a day and the next are never read as one after the month" {
  join = each("-", " - ", "/", ", ", " (", ".")
  for name in Month.all.flat_map(spellings.of_hebrew) {
    for day in 1..=29 { expect_found("{name} {day}{join}{day + 1}, 5784", none) }
  }
}

test "a day that's split at its gershayim is never read as a part of itself" {
  mark = each(" ", ".", "-", `" `, ` "`, ` " `, "'' ")
  for day in 1..=30 {
    written = numerals.write(day)
    if not written.contains(gershayim) { continue }
    for month in month_starts {
      expect_found("{written.replace(gershayim, mark)} {month} 5784", none)
    }
  }
}

// The day of whatever date is found.
fn day_found(text: Str, order: Order) -> Int? {
  match entry.parse(text, order) catch _ { return none } {
    :hebrew(found) => found.day
    :civil(found) => found.day
  }
}

test "in a day of a month, nothing else is ever taken for the day" {
  order = each(Order.all)
  of = each("of", "of the", "לחודש", "בחודש")
  var names = Month.all.flat_map(spellings.of_hebrew)
  for month in 1..=12 { names.append(spellings.of_civil(month) + ["{month}"]) }

  var written_days: List<(Text, Int)> = [("first", 1), ("the second", 2)]
  for day in 1..=31 { written_days.push(("{day}", day)) }

  for name in names {
    for (written, day) in written_days {
      for text in ["{written} {of} {name}, 1985", "1985, {written} {of} {name}"] {
        if day_found(text, order) is some(found) { expect (text, found) == (text, day) }
      }
    }
  }
}

test "a weekday that's set apart never changes the date, wherever it stands" {
  (open, close) = each(("(", ")"), (", ", ","), ("- ", " -"), (`"`, `",`))
  for weekday in 1..=7 {
    for letter in [numerals.write(weekday), bare(numerals.write(weekday))] {
      for (year, _) in years(5787) {
        for at in 0..=3 {
          var parts: List<Text> = [`ט"ז`, "ניסן", year]
          parts.insert(at, "{open}{letter}{close}")
          text = parts.join(" ")
          found = hebdate.read(text) catch _ { continue }
          expect (text, found.days) == (text, hebdate.read("16 Nisan 5787").days)
        }
      }
    }
  }
}

// Every way to put one or two of the pieces between two words.
fn one_or_two_of(pieces: [Str]) -> List<Text> {
  pieces.map(piece => "{piece}") + pieces.flat_map(a => pieces.map(b => "{a}{b}"))
}

test "a weekday before the year never changes it, whatever comes between them" {
  year = each(4000, 4965, 5000, 5100, 5787, 6000, 6787)
  wanted = hebdate.read("16 Nisan {year}").days
  for weekday in 1..=7 {
    for letter in [numerals.write(weekday), bare(numerals.write(weekday))] {
      for gap in one_or_two_of([
        " ",
        "\u{00a0}",
        "-",
        "\u{05be}",
        "/",
        ",",
        ".",
        ")",
        " the ",
        " שנת ",
      ]) {
        for (written, _) in years(year) {
          text = "16 Nisan {letter}{gap}{written}"
          found = hebdate.read(text) catch _ { continue }
          expect (text, found.days) == (text, wanted)
        }
      }
    }
  }
}

test "a small word that's joined to the year or the day never changes the month" {
  small_word = each("ב", "ל", "מ", "ש", "ו", "in", "on", "of")
  hyphen = each("", "-", "\u{05be}")
  for month in Month.all {
    wanted = hebrew(14, month, 5784)
    for name in spellings.of_hebrew(month) {
      for text in ["14 {name} {small_word}{hyphen}5784", "{name} {small_word}{hyphen}14, 5784"] {
        found = entry.parse(text) catch _ { continue }
        expect (text, found) == (text, wanted)
      }
    }
  }
}

const dashes = ["-", "\u{05be}", "\u{2010}", "\u{2011}", "\u{2012}", "\u{2013}", "\u{2014}"]
const direction_mark = "\u{200e}"

// In these a star marks the place before a year in digits, and a bar the place before another part.
const entries_with_places = [
  "*0500|01|13",
  "|after sunset*2027|01|13",
  "|13|1*2027",
  "|7|Jan*2027",
  "|Jan|7th*2027|after sunset",
  "|15|Nisan*5787",
  "|Nisan|15*787",
  "|14|Adar|2*5784",
  "|טו|ניסן|שנת*5787",
  "|טו|ניסן|תשפז",
]

fn spaced(text: Str) -> Text { text.replace("*", " ").replace("|", " ") }

test "a dash is refused just where it's a year's minus sign, and otherwise changes nothing" {
  dash = each(dashes)
  marked = each(entries_with_places)
  wanted = entry.parse(spaced(marked))
  pieces = [" ", "\t", dash, "/", ",", "(", `"`, direction_mark]
  for at, place in marked.bytes {
    if place is not '*' | '|' { continue }
    for gap in one_or_two_of(pieces) + one_or_two_of(pieces).map(start => start + dash) {
      if not gap.contains(dash) and not gap.contains("/") { continue }
      before = spaced(marked[..at]) + gap
      text = before + spaced(marked[at + 1..])
      seen = " {before}".replace("\t", " ").replace(direction_mark, "")
      if place == '*' and seen.ends_with(" {dash}") {
        expect entry.parse(text) fails :unreadable
      } else {
        expect_found(text, wanted)
      }
    }
  }
}

test "an ordinal's ending is dropped after one or two digits, and is unreadable anywhere else" {
  ending = each("st", "nd", "rd", "th", "Th")
  gap = each("", " ", ", ", "-")
  plain = each(
    "7 Nisan 787",
    "016 Nisan 5787",
    "the 15 of Nisan 5787",
    "Adar 2 14 5784",
    "ז ניסן ה תשפז",
    "7 Jan 2027 after sunset",
    "2027 01 7",
    "13 004 1985",
  )
  parts = plain.words().map(word => "{word}")
  expect found_in(plain) is not none
  expect entry.parse("{ending} {plain}") fails :unreadable
  for at, part in parts {
    is_number = part.to_int() is not none
    var with_ending = copy parts
    with_ending[at].add(if is_number { gap + ending } else { "{gap} {ending}" })
    if is_number and part.size <= 2 {
      var without = copy parts
      without[at].add(gap)
      expect_found(with_ending.join(" "), found_in(without.join(" ")))
    } else {
      expect entry.parse(with_ending.join(" ")) fails :unreadable
    }

    with_ending[at].add(" {ending}")
    expect entry.parse(with_ending.join(" ")) fails :unreadable
  }
}

// What may be typed between two words: nothing, or up to two of these, or a dash among spaces.
fn gaps_of_every_kind() -> List<Text> {
  pieces = [" ", "\u{00a0}", "-", "\u{05be}", "/", ",", ".", "(", ")", `"`, direction_mark, " the "]
  one_or_two_of(pieces) + ["", " - ", "  \u{2013}\t", "- -", " (", ", (", "' ", "'-", "')"]
}

// The gap as a person sees it.
fn as_seen(gap: Str) -> Text {
  var seen = gap.replace(direction_mark, "").replace("\u{00a0}", " ").replace("\t", " ")
  for dash in dashes { seen = seen.replace(dash, "-") }
  seen
}

// The entry has this date if the condition holds, and is refused otherwise.
fn date_if(is_read: Bool, day: Int, month: Month, year: Int) -> Entry? {
  if is_read { hebrew(day, month, year) } else { none }
}

test "a word before Adar says which it is across any gap, but We has to be joined to it" {
  word = each("We", "WE", "we", "Ve", "V", "Second")
  for gap in gaps_of_every_kind() {
    is_joined = as_seen(gap) is "" | "-"
    wanted = date_if(word.lower_ascii() != "we" or is_joined, 12, :adar_2, 5784)
    name = "{word}{gap}Adar"
    for text in ["12 {name} 5784", "12 ב{name} 5784", "{name} 12, 5784"] {
      expect_found(text, wanted)
    }
  }
}

test "B or Beth says which Adar it is just when it's beside it, or is (B), and never as B." {
  (adar, word) =
    each(("Adar", "B"), ("Ador", "b"), ("אדר", "B"), ("Adar", "Beth"), (`אד"ר`, "beth"))
  is_letter = word.size == 1
  for before in gaps_of_every_kind() {
    is_beside = as_seen(before).replace(" ", "") is "" | "-"
    for after in ["", " ", ", ", "-", ".", ". ", "\u{200e}.", ")", ") ", ").", " )", ".)", "')"] {
      is_in_brackets = as_seen(before).ends_with("(") and after.starts_with(")")
      has_full_stop = as_seen(after).starts_with(".")
      is_read = if is_letter {
        (is_beside or is_in_brackets) and not has_full_stop
      } else {
        is_beside
      }

      name = "{adar}{before}{word}{after}"
      for text in ["14 {name}5784", "{name}14, 5784"] {
        expect_found(text, date_if(is_read, 14, :adar_2, 5784))
      }
    }
  }
}

test "any other word after Adar says which it is across any gap" {
  for month in [Month.adar_1, :adar_2] {
    for name in spellings.of_hebrew(month) {
      word = name.strip_prefix("Adar ") else continue
      if word is "B" | "Beth" { continue }
      for gap in gaps_of_every_kind() {
        expect_found("14 Adar{gap}{word}. 5784", hebrew(14, month, 5784))
      }
    }
  }
}

// Marks alone leave two Hebrew words as one.
fn parts_hebrew_words(gap: Str) -> Bool { as_seen(gap).replace(`"`, "") != "" }

test "a ב after Adar is the second Adar just where it can't mean in" {
  (start, end, year) =
    each(("14 אדר", "5784", 5784), ("14 Adar", "תשפד", 784), (`אד"ר`, "14, 5784", 5784))
  mark = each("", "'")
  for before in gaps_of_every_kind() {
    if not parts_hebrew_words(before) { continue }
    for after in [
      "",
      " ",
      ", ",
      "-",
      "\u{05be}",
      "\u{200e}-",
      "- ",
      " - ",
      `-"`,
      "--",
      "-שנת ",
      "/",
    ] {
      is_before_digit = after == "" and end != "תשפד"
      if after == "" and not is_before_digit { continue }
      if after == "-שנת " and end == "14, 5784" { continue }  // A day never follows that word.

      is_in = (is_before_digit or as_seen(after).starts_with("-")) and as_seen(before) != "-"
      is_in_by_slash = after == "/" and as_seen(before).contains(" ")
      is_read = mark != "" or not (is_in or is_in_by_slash)
      expect_found("{start}{before}ב{mark}{after}{end}", date_if(is_read, 14, :adar_2, year))
    }
  }
}

test "a day is read across any gap, except a bare ב with a dash straight after it" {
  (name, month) = each(("ניסן", Month.nisan), ("באדר", Month.adar), ("Adar II", Month.adar_2))
  for gap in gaps_of_every_kind() {
    if not parts_hebrew_words(gap) { continue }
    for day in 1..=30 {
      for written in days(day) {
        is_in = written == "ב" and as_seen(gap).starts_with("-")
        expect_found("{written}{gap}{name} 5784", date_if(not is_in, day, month, 5784))
      }
    }
  }
}

test "after a day that may be a weekday, in has to be joined to the month" {
  small_word = each("ב", "ל")
  (name, month) = each(("תשרי", Month.tishrei), ("אדר ב'", Month.adar_2), ("Nisan", Month.nisan))
  for day in 1..=30 {
    for written in days(day) {
      // Some days are refused however it's joined, as כ ב is, which may be the twenty-second.
      joined = found_in("{written} {small_word}-{name} 5784")
      if written.contains(geresh) { expect joined == hebrew(day, month, 5784) }

      may_be_weekday = ["א", "ב", "ג", "ד", "ה", "ו", "ז"].has(bare(written))
      for gap in gaps_of_every_kind() {
        if gap.starts_with("'") or as_seen(gap).starts_with(`"`) { continue }  // That's a mark.
        is_apart = may_be_weekday and as_seen(gap) is not "" | "-"
        if as_seen(gap) == "" and joined is none { continue }
        expect_found("{written} {small_word}{gap}{name} 5784", if is_apart { none } else { joined })
      }
    }
  }
}

// Each with the list's order, and whether it begins with its day.
const entries_by_start: List<(Text, Order, Bool)> = [
  ("2nd Adar 5784", :unknown, true),
  (`ב' אדר תשפ"ד`, :unknown, true),
  ("7 January 2027", :unknown, true),
  ("7 January 2027 after sunset", :unknown, true),
  ("13/4/1985", :unknown, true),
  ("3/4/1985", :day_first, true),
  ("4/4/1985", :day_first, true),
  ("4/4/1985", :unknown, true),
  ("Adar 2, 5784", :unknown, false),
  ("Second Adar 14, 5784", :unknown, false),
  ("January 7, 2027", :unknown, false),
  ("4/13/1985", :unknown, false),
  ("3/4/1985", :month_first, false),
  ("4/4/1985", :month_first, false),
  ("1985-04-04", :day_first, false),
  ("after sunset 7 January 2027", :unknown, false),
]

test "of at the start gets an entry refused just if its day comes next" {
  (plain, order, is_day_first) = each(entries_by_start)
  wanted = entry.parse(plain, order)
  for blank in ["", "-- ", "the -- ", "( ) ", "..."] {
    for gap in [" ", " the ", ", ", " - "] {
      for of in ["of", "Of", "בחודש", "לחודש"] {
        expect_found("{blank}{of}{gap}{plain}", if is_day_first { none } else { wanted }, order)
      }

      for other in ["the", "שנת"] { expect_found("{blank}{other}{gap}{plain}", wanted, order) }
    }
  }
}

test "of after a sunset mark changes nothing" {
  (plain, order, _) = each(entries_by_start)
  for mark in marks_before[..] + marks_after {
    for of in ["of", "of the", "בחודש", "לחודש"] {
      expect_found("{mark} {of} {plain}", found_in("{mark} {plain}", order), order)
    }
  }
}
