// Hebrew letter numerals, such as ט"ו for 15 and ה׳תשפ"ז for 5787.

import ./calendar { Year }

must not panic

// A geresh follows a single letter or the thousands, and gershayim come before the last of several.
pub const geresh = "׳"
pub const gershayim = "\u{05f4}"

type Number = Int where 1 <= it <= 999

table Letter | symbol: Char | value: Number {
  alef       | 'א'          | 1
  bet        | 'ב'          | 2
  gimel      | 'ג'          | 3
  dalet      | 'ד'          | 4
  he         | 'ה'          | 5
  vav        | 'ו'          | 6
  zayin      | 'ז'          | 7
  het        | 'ח'          | 8
  tet        | 'ט'          | 9
  yod        | 'י'          | 10
  kaf        | 'כ'          | 20
  lamed      | 'ל'          | 30
  mem        | 'מ'          | 40
  nun        | 'נ'          | 50
  samekh     | 'ס'          | 60
  ayin       | 'ע'          | 70
  pe         | 'פ'          | 80
  tsadi      | 'צ'          | 90
  qof        | 'ק'          | 100
  resh       | 'ר'          | 200
  shin       | 'ש'          | 300
  tav        | 'ת'          | 400
}

// Returns a number's letters, largest first.
fn spell(number: Number) -> List<Letter> {
  claim result.size >= 1 and result.sum(letter => letter.value) == number
  claim if number % 100 == 15 { result.last_items(2) == [Letter.tet, :vav] }
  claim if number % 100 == 16 { result.last_items(2) == [Letter.tet, :zayin] }

  // Ten with five or six would spell a name of God.
  claim not (result.has(:yod) and (result.has(:he) or result.has(:vav)))

  // The last letter is 400, so it's repeated for the higher hundreds.
  var letters = List.filled(number / 400, Letter.tav)
  hundreds = number % 400 / 100
  if hundreds > 0 { letters.push(Letter.all[Int(Letter.qof) + hundreds - 1]) }

  rest = number % 100
  (tens, units) = (rest / 10, rest % 10)
  if rest == 15 { return letters + [Letter.tet, :vav] }
  if rest == 16 { return letters + [Letter.tet, :zayin] }
  if tens > 0 { letters.push(Letter.all[Int(Letter.yod) + tens - 1]) }
  if units > 0 { letters.push(Letter.all[units - 1]) }
  letters
}

pub fn write(number: Number) -> Text {
  letters = spell(number)
  var text = ""
  for at, letter in letters {
    if at > 0 and at == letters.size - 1 { text.add(gershayim) }
    text.push_char(letter.symbol)
  }

  if letters.size == 1 { text.add(geresh) }
  text
}

// Returns the year without its thousands, if that's read back as the same year. A reader supplies
// only 5000, and refuses a year below 100.
pub fn without_thousands(year: Year) -> Number? {
  if 5100 <= year <= 5999 { year - 5000 } else { none }
}

// Writes a year as plaques and notices do, or in full where that would be mistaken.
pub fn write_year(year: Year) -> Text {
  if without_thousands(year) is some(short) { return write(short) }

  thousands = write(year / 1000)
  if year % 1000 == 0 { "{thousands} אלפים" } else { thousands + write(year % 1000) }
}

// Spellings that are in use besides the regular ones. Most reorder the letters, to make a good word
// or avoid a bad one. Any other order is refused, since nearly any word would pass for a number.
table irregular(letters: Str) -> Number? {
  "חי"           => 18
  "תער" or "עתר" => 670
  "תערב"         => 672
  "עדרת"         => 674
  "עזרת"         => 677
  "עטרת"         => 679
  "פרת"          => 680
  "תרחצ"         => 698
  "תשדמ"         => 744
  else           => none
}

table without_final_form(symbol: Char) -> Char {
  'ך'  => 'כ'
  'ם'  => 'מ'
  'ן'  => 'נ'
  'ף'  => 'פ'
  'ץ'  => 'צ'
  else => symbol
}

pub fn has_marks(word: Str) -> Bool { word.contains(geresh) or word.contains(gershayim) }

pub fn without_marks(word: Str) -> Text { word.replace(geresh, "").replace(gershayim, "") }

// Reads a numeral below 1000, with or without its marks.
pub fn read(word: Str) -> Number? {
  // Fifteen and sixteen are understood as ten plus five and ten plus six too.
  customary = without_marks(word).replace("יה", "טו").replace("יו", "טז")
  symbols = customary.char_list().map(without_final_form)
  if irregular(Text.from_chars(symbols)) is some(number) { return number }

  var total: Int = 0
  for symbol in symbols {
    letter = try Letter.all.first_where(each => each.symbol == symbol)
    total = try Number.of(total + letter.value)
  }

  number = try Number.of(total)
  if spell(number).map(letter => letter.symbol) == symbols { number } else { none }
}

fn read_thousands(word: Str) -> Int? {
  number = try read(word)
  if number <= 9 { number * 1000 } else { none }
}

// Reads a year as it's written, so that it's below 1000 if the thousands were left out.
pub fn read_year(words: [Text]) -> Int? {
  match words {
    [word] => read_one_word_year(word)
    [thousands, "אלפים"] => read_thousands(thousands)
    [thousands, rest] | [thousands, "אלפים", rest] =>
      (try read_thousands(thousands)) + (try read(rest))
    else => none
  }
}

fn read_one_word_year(word: Str) -> Int? {
  if word.cut_text(geresh) is (first, some(rest))
      and read_thousands(first) is some(thousands)
      and read(rest) is some(number) {
    return thousands + number
  }

  // The letter for 5000 often has no geresh. It can't be a unit if hundreds come after it.
  if word.strip_prefix("ה") is some(rest) and read(rest) is some(number) and number >= 100 {
    return 5000 + number
  }

  try read(word)
}
