import ./hebdate { read }
import ./helpers { in_english }
import ./parser_helpers { jumbled_entries }
import ./problem { Problem }
import ./reading { Reading }

fn plain(text: Str) -> Text { Text.from_chars(unquoted(text).list()) }

test plain {
  `"א""ב"`                => `א"ב`
  `"""א""""ב"""`          => `א"ב`
  "\u{feff} \"1 Av\"\r\n" => "1 Av"
  `""`                    => ""
  // These aren't in CSV's quotes.
  `א""ב`                  => `א""ב`
  `"א"ב"`                 => `"א"ב"`
  `"1 Av",`               => `"1 Av",`
  `"`                     => `"`
}

test "an entry in CSV's quotes gets the plain entry's answer" {
  expect read(`"י""ד א""ב תשפ""ד"`) fails :unknown_month
  expect in_english(`"י""ד אד""ב תשפ""ד"`) == "14 Adar II 5784 = 24 March 2024"
}

test "the library's own wordings are read in CSV's quotes" {
  expect in_english(`"11 בספטמבר 2026, אחרי השקיעה"`)
    == "1 Tishrei 5787 = 11 September 2026, after sunset"
  expect in_english(`"א׳ בתשרי ה׳ אלפים"`) == "1 Tishrei 5000 = 8 September 1239"
}

test "doubled marks with no quotes around them aren't CSV's quoting" {
  expect in_english(`י""ד א""ב תשפ""ד`) == "14 Av 5784 = 18 August 2024"
}

// The text as a CSV file quotes it.
fn in_csv_quotes(text: Str) -> Text { `"` + text.replace(`"`, `""`) + `"` }

// The reading, or else why there's none.
fn answer(text: Str) -> (Reading?, Problem?) {
  found = read(text) catch problem { return (none, problem) }
  (found, none)
}

// A line of a list may have a byte-order mark before it, and its line end after it.
fn expect_quotes_change_nothing(text: Str) {
  quoted = in_csv_quotes(text)
  for line in [quoted, "\u{feff} {quoted}\u{200f}\r\n", in_csv_quotes(quoted)] {
    expect (line, answer(line)) == (line, answer(text))
  }
}

test "CSV's quotes never change a jumbled entry's answer" {
  for text in jumbled_entries() { expect_quotes_change_nothing(text) }
}

test "CSV's quotes never change the answer, wherever the entry has marks of its own" {
  plain = each("יד אב תשפד", "ה אדר ב ה אלפים", "7 במאי 2027 אחר שקיעה", "-0500-01-07", "")
  symbols = plain.char_list()
  mark = each("", `"`, `""`, "'", "\u{05f4}")
  for at in 0..=symbols.size {
    marked = Text.from_chars(symbols[..at]) + mark + Text.from_chars(symbols[at..])
    for text in [marked, `"` + marked + `"`] { expect_quotes_change_nothing(text) }
  }
}

test "CSV's quotes don't count toward an entry's 200 symbols" {
  longest = "1 Av 5787 " + `" `.repeat(193)
  expect answer(longest).0 is not none
  expect_quotes_change_nothing(longest + each("", `"`))
}
