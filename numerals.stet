// Hebrew letter numerals, such as ט"ו for 15 and ה׳תשפ"ז for 5787.

import ./calendar { Year }

must not panic

// A geresh follows a single letter or the thousands, and gershayim come before the last of several.
pub const geresh = "׳"
pub const gershayim = "\u{05f4}"

type Number = Int where 1 <= it <= 999

table Letter | symbol: Char | value: Number {
  alef       | 'א'          | 1
  bet        | 'ב'          | 2
  gimel      | 'ג'          | 3
  dalet      | 'ד'          | 4
  he         | 'ה'          | 5
  vav        | 'ו'          | 6
  zayin      | 'ז'          | 7
  het        | 'ח'          | 8
  tet        | 'ט'          | 9
  yod        | 'י'          | 10
  kaf        | 'כ'          | 20
  lamed      | 'ל'          | 30
  mem        | 'מ'          | 40
  nun        | 'נ'          | 50
  samekh     | 'ס'          | 60
  ayin       | 'ע'          | 70
  pe         | 'פ'          | 80
  tsadi      | 'צ'          | 90
  qof        | 'ק'          | 100
  resh       | 'ר'          | 200
  shin       | 'ש'          | 300
  tav        | 'ת'          | 400
}

// Returns a number's letters, largest first.
fn spell(number: Number) -> List<Letter> {
  claim result.size >= 1 and result.sum(letter => letter.value) == number
  claim if number % 100 == 15 { result.last_items(2) == [Letter.tet, :vav] }
  claim if number % 100 == 16 { result.last_items(2) == [Letter.tet, :zayin] }

  // Ten with five or six would spell a name of God.
  claim not (result.has(:yod) and (result.has(:he) or result.has(:vav)))

  // The last letter is 400, so it's repeated for the higher hundreds.
  var letters = List.filled(number / 400, Letter.tav)
  hundreds = number % 400 / 100
  if hundreds > 0 { letters.push(Letter.all[Int(Letter.qof) + hundreds - 1]) }

  rest = number % 100
  (tens, units) = (rest / 10, rest % 10)
  if rest == 15 { return letters + [Letter.tet, :vav] }
  if rest == 16 { return letters + [Letter.tet, :zayin] }
  if tens > 0 { letters.push(Letter.all[Int(Letter.yod) + tens - 1]) }
  if units > 0 { letters.push(Letter.all[units - 1]) }
  letters
}

pub fn write(number: Number) -> Text {
  letters = spell(number)
  var text = ""
  for at, letter in letters {
    if at > 0 and at == letters.size - 1 { text.add(gershayim) }
    text.push_char(letter.symbol)
  }

  if letters.size == 1 { text.add(geresh) }
  text
}

// The thousands are always written, so that the year can't be mistaken.
pub fn write_year(year: Year) -> Text {
  thousands = write(year / 1000)
  if year % 1000 == 0 { "{thousands} אלפים" } else { thousands + write(year % 1000) }
}
