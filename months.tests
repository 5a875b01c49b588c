import ./entry { parse }
import ./hebdate { read }
import ./helpers { typeset }
import ./spellings

fn month_in(text: Str) -> AnyMonth? { named(try splitting.split(text)) }

test month_in {
  "TISHRI"      => :hebrew(:tishrei)
  "Mar-Ḥeshvan" => :hebrew(:cheshvan)
  "במרחשון"     => :hebrew(:cheshvan)
  "Ṭebeth"      => :hebrew(:tevet)
  "Teves"       => :hebrew(:tevet)
  "Sh'vat"      => :hebrew(:shevat)
  "Adar Aleph"  => :hebrew(:adar_1)
  "לאדר ראשון"  => :hebrew(:adar_1)
  "Ve-Adar"     => :hebrew(:adar_2)
  "Adar 2"      => :hebrew(:adar_2)
  `אד"ר`        => :hebrew(:adar_1)
  `אד"ש`        => :hebrew(:adar_2)
  `אדר"ב`       => :hebrew(:adar_2)
  `"אדר ב'"`    => :hebrew(:adar_2)
  `'אלול'`      => :hebrew(:elul)
  `אלו"ל`       => :hebrew(:elul)
  "Menachem Av" => :hebrew(:av)
  "Mar."        => :civil(3)
  "March"       => :civil(3)
  "Adar III"    => none
  "Mar Kislev"  => none
  "Nivan"       => none
  ""            => none
}

test "each name that's written is read as its own month" {
  for month in Month.all {
    expect month_in(in_english(month)) == :hebrew(month)
    expect month_in("ב{in_hebrew(month)}") == :hebrew(month)
  }

  for month in 1..=12 {
    expect month_in(time.month_names[month - 1]) == :civil(month)
    expect month_in(time.month_names[month - 1][..3]) == :civil(month)
    expect month_in("ב{civil_in_hebrew[month - 1]}") == :civil(month)
  }
}

test "every spelling is read as its own month, alone or after the Hebrew for in or of" {
  prefix = each("", "ב", "ל")
  for month in Month.all {
    for name in spellings.of_hebrew(month) {
      expect (name, month_in(prefix + name)) == (name, :hebrew(month))
    }
  }

  for month in 1..=12 {
    for name in spellings.of_civil(month) {
      expect (name, month_in(prefix + name)) == (name, :civil(month))
    }
  }
}

test "a part of a longer name goes with its own month only" {
  for month in Month.all {
    for name in spellings.of_hebrew(month) {
      if month != :cheshvan { expect month_in("Mar {name}") is none }
      if month != :av { expect month_in("Menachem {name}") is none }
      if month != :adar and name != `אד"ר` { expect month_in("{name} II") is none }
    }
  }

  expect month_in(each("Menachem", "מר", "Sheni", "II", "ב", "בבניסן")) is none
}

// The name with a piece put between two of its characters, in each place in turn.
fn broken_by(piece: Str, name: Str) -> List<Text> {
  symbols = name.char_list()
  var broken = List<Text>()
  for at in 1..symbols.size {
    if symbols[at - 1] != ' ' and symbols[at] is not ' ' | '\'' {
      broken.push(Text.from_chars(symbols[..at]) + piece + Text.from_chars(symbols[at..]))
    }
  }

  broken
}

fn words_in(text: Str) -> List<Text>? { (try splitting.split(text)).map(word => word.text) }

test "a name that's broken in two is a month only if it's listed that way" {
  var names = Month.all.flat_map(spellings.of_hebrew)
  for month in 1..=12 { names.append(spellings.of_civil(month)) }

  listed = names.map(name => words_in(name))
  piece = each(" ", "'")
  for name in names {
    for text in broken_by(piece, name) {
      expect (text, month_in(text) is not none) == (text, listed.has(words_in(text)))
    }
  }
}

// Each with what its letters are when they aren't an abbreviation.
const abbreviations: List<(Text, Month, AnyMonth?)> = [
  ("אדר", :adar_1, :hebrew(:adar)),
  ("אדא", :adar_1, none),
  ("אדש", :adar_2, none),
  ("אדב", :adar_2, none),
  ("מנא", :av, none),
]

test "gershayim make an abbreviation just when they're before the last letter" {
  mark = each(`"`, gershayim, "\u{201c}", "\u{201d}", "''", "׳׳", `""`, "\u{05b8}\"\u{200f}")
  prefix = each("", "ב", "ל", "ב-", "ל ", `ב"`)
  quote = each("", `"`, "'")
  for (letters, month, otherwise) in abbreviations {
    [a, b, c] = letters.char_list() else panic("each has three letters")
    for name in ["{a}{b}{mark}{c}", "{a}{mark}{b}{mark}{c}"] {
      expect (name, month_in("{quote}{prefix}{name}{quote}")) == (name, :hebrew(month))
    }

    for name in ["{a}{b}{c}", "{a}{mark}{b}{c}", "{a}{b}{c}{mark}"] {
      expect (name, month_in("{prefix}{name}")) == (name, otherwise)
    }
  }
}

test "gershayim in the word Adar don't overrule the rest of the name" {
  for month in [Month.adar_1, :adar_2] {
    for name in spellings.of_hebrew(month) {
      expect (name, month_in(name.replace("אדר", `אד"ר`))) == (name, :hebrew(month))
    }
  }
}

test "stray letters and numerals aren't run together into a month's name" {
  expect parse(each("14 Adar I I 5784", "14 Adar I/I 5784", "ל'אדר 1 5784")) fails :unreadable
  expect parse(each("14 A/B 5784", `י"ד א"ב תשפ"ד`, `א'-ב'תשרי תשפ"ז`)) fails :unknown_month
}

test "an abbreviated Adar gives the one month that it names" {
  expect helpers.in_english(each(`ה' אד"ר תשפ"ד`, typeset(`ה' באד"א `) + `תשפ"ד`))
    == "5 Adar I 5784 = 14 February 2024"
  expect helpers.in_english(
    each(`ה' אד"ש תשפ"ד`, `ה' אד''ב תשפ"ד`, `ה' אד"ר שני תשפ"ד`, `ה' ואד"ר תשפ"ד`)
  ) == "5 Adar II 5784 = 15 March 2024"
  expect helpers.in_english(`ה' אדר תשפ"ד`)
    == "5 Adar I 5784 = 14 February 2024 or 5 Adar II 5784 = 15 March 2024"
}

test "an abbreviated Adar needs its gershayim, a leap year and a day that it has" {
  expect read(`ה' אדש תשפ"ד`) fails :unknown_month
  expect read("ה' {each(`אד"ר`, `אד"א`, `אד"ש`, `אד"ב`)} תשפ\"ה") fails :not_leap_year
  expect read(`ל' אד"ש תשפ"ד`) fails :no_such_day
}

test "Menachem Av may be abbreviated" {
  text = `ט' במנ"א תשפ"ד`
  expect helpers.in_english(text) == "9 Av 5784 = 13 August 2024"
  expect read(text).days[0].hebrew_wording.hebrew == typeset(`ט׳ באב תשפ"ד`)
}
