// The names of both calendars' months: the one that's written, and the many that are read.

import time
import ./calendar { Month }
import ./numerals { geresh, gershayim }
import ./words as splitting { Word }

must not panic

pub table in_english(month: Month) -> Str {
  :tishrei  => "Tishrei"
  :cheshvan => "Cheshvan"
  :kislev   => "Kislev"
  :tevet    => "Tevet"
  :shevat   => "Shevat"
  :adar     => "Adar"
  :adar_1   => "Adar I"
  :adar_2   => "Adar II"
  :nisan    => "Nisan"
  :iyar     => "Iyar"
  :sivan    => "Sivan"
  :tammuz   => "Tammuz"
  :av       => "Av"
  :elul     => "Elul"
}

pub table in_hebrew(month: Month) -> Str {
  :tishrei  => "תשרי"
  :cheshvan => "חשוון"
  :kislev   => "כסלו"
  :tevet    => "טבת"
  :shevat   => "שבט"
  :adar     => "אדר"
  :adar_1   => "אדר א׳"
  :adar_2   => "אדר ב׳"
  :nisan    => "ניסן"
  :iyar     => "אייר"
  :sivan    => "סיוון"
  :tammuz   => "תמוז"
  :av       => "אב"
  :elul     => "אלול"
}

pub const civil_in_hebrew: [Str; 12] = [
  "ינואר", "פברואר", "מרץ", "אפריל", "מאי", "יוני",
  "יולי", "אוגוסט", "ספטמבר", "אוקטובר", "נובמבר", "דצמבר",
]

pub type AnyMonth = hebrew(Month) | civil(time.Month)

// Finds the month that these words name, with nothing left over. Spellings are listed and never
// guessed at, since Nisan and Sivan, or Adar I and Adar II, are only a slip apart.
pub fn named(words: [Word]) -> AnyMonth? {
  if words.any(word => is_marked_as_something_else(word.text)) { return none }
  if words.size > 1 and words[1..].any(word => word.follows_of) { return none }
  name = numerals.without_marks(words.map(word => word.text[..]).join(" "))
  last = try words.last()

  // In Hebrew, "in" or "of" is a letter joined to the name.
  spelled(name, last.text) else spelled(try after_any(name, ["ב", "ל"]), last.text)
}

const alef_bet = "א{gershayim}ב"

// A geresh inside a word ends a numeral, which may be a day. Gershayim can be just an ornament, but
// the letters of Av with them may stand for Adar Bet.
fn is_marked_as_something_else(word: Str) -> Bool {
  word.trim_suffix(gershayim).trim_suffix(geresh).contains(geresh) or word.contains(alef_bet)
}

// The name has lost its marks, but its last word still has them.
fn spelled(name: Str, last_word: Str) -> AnyMonth? {
  if abbreviated(name) is some(month) and is_marked_as_abbreviation(last_word) {
    return :hebrew(month)
  }

  if hebrew_month(name) is some(month) { :hebrew(month) } else { :civil(try civil_month(name)) }
}

// Gershayim come before the last letter. A closing quotation mark may follow it.
fn is_marked_as_abbreviation(word: Str) -> Bool {
  symbols = word.char_list()
  last_letter = symbols.find_last_where(symbol => symbol is 'א'..='ת') else return false
  Text.from_chars(symbols[..last_letter]).ends_with(gershayim)
}

// These are short for Adar Rishon, Adar Alef, Adar Sheni, Adar Bet and Menachem Av.
table abbreviated(letters: Str) -> Month? {
  "אדר" or "אדא" => :adar_1
  "אדש" or "אדב" => :adar_2
  "מנא"          => :av
  else           => none
}

fn hebrew_month(name: Str) -> Month? {
  if after_any(name, ["adar", "ador", "אדר"]) is some(rest) { return which_adar(rest) }
  if after_any(name, ["first"]) == "adar" { return :adar_1 }
  if after_any(name, ["second", "ve", "v", "we"]) == "adar" { return :adar_2 }

  // Two months have longer names, Marcheshvan and Menachem Av.
  if after_any(name, ["mar", "מר"]) is some(rest) and by_spelling(rest) == :cheshvan {
    return :cheshvan
  }

  if after_any(name, ["menachem", "menahem", "מנחם"]) is some(rest) and by_spelling(rest) == :av {
    return :av
  }

  by_spelling(name)
}

// Returns the rest of the name after one of the prefixes, which may be a word by itself.
fn after_any(name: Str, prefixes: [Str]) -> Text? {
  for prefix in prefixes {
    if name.strip_prefix(prefix) is some(rest) { return rest.trim_prefix(" ") }
  }

  none
}

table which_adar(suffix: Str) -> Month? {
  ""                         => :adar
  "i" or "1" or "a" or "alef" or "aleph" or "rishon" => :adar_1
  "א" or "ראשון" or "הראשון" => :adar_1
  "ii" or "2" or "b" or "bet" or "beth" or "beit" or "beis" or "bais" or "sheni" or "sheini" => :adar_2
  "ב" or "שני" or "השני"     => :adar_2
  else                       => none
}

table by_spelling(name: Str) -> Month? {
  "tishrei" or "tishri" or "tishrey" or "tishre" or "tishrai" or "תשרי" => :tishrei
  "cheshvan" or "heshvan" or "kheshvan" or "cheshvon" or "heshvon" => :cheshvan
  "cheshwan" or "heshwan" or "חשון" or "חשוון" => :cheshvan
  "kislev" or "kislew" or "kisleiv" or "chislev" or "כסלו" or "כסליו" => :kislev
  "tevet" or "teves" or "teveth" or "tebet" or "tebeth" or "teives" or "טבת" => :tevet
  "shevat" or "shvat" or "sh vat" or "shebat" or "shevot" or "שבט" => :shevat
  "ואדר"                                       => :adar_2
  "nisan" or "nissan" or "nison" or "nisson" or "ניסן" => :nisan
  "iyar" or "iyyar" or "iyor" or "אייר" or "איר" => :iyar
  "sivan" or "siwan" or "sivon" or "סיון" or "סיוון" => :sivan
  "tammuz" or "tamuz" or "tammus" or "tamus" or "תמוז" => :tammuz
  "av" or "ab" or "ov" or "אב"                 => :av
  "elul" or "ellul" or "אלול"                  => :elul
  else                                         => none
}

table civil_month(name: Str) -> time.Month? {
  "january" or "jan" or "ינואר"              => 1
  "february" or "feb" or "פברואר"            => 2
  "march" or "mar" or "מרץ" or "מרס"         => 3
  "april" or "apr" or "אפריל"                => 4
  "may" or "מאי"                             => 5
  "june" or "jun" or "יוני"                  => 6
  "july" or "jul" or "יולי"                  => 7
  "august" or "aug" or "אוגוסט"              => 8
  "september" or "sep" or "sept" or "ספטמבר" => 9
  "october" or "oct" or "אוקטובר"            => 10
  "november" or "nov" or "נובמבר"            => 11
  "december" or "dec" or "דצמבר"             => 12
  else                                       => none
}
