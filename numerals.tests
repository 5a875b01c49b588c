import ./hebdate
import ./helpers { typeset }

test write {
  1   => "א׳"
  10  => "י׳"
  14  => typeset(`י"ד`)
  15  => typeset(`ט"ו`)
  16  => typeset(`ט"ז`)
  17  => typeset(`י"ז`)
  29  => typeset(`כ"ט`)
  30  => "ל׳"
  115 => typeset(`קט"ו`)
  500 => typeset(`ת"ק`)
  999 => typeset(`תתקצ"ט`)
}

test write_year {
  5787 => typeset(`תשפ"ז`)
  5715 => typeset(`תשט"ו`)
  5716 => typeset(`תשט"ז`)
  5780 => typeset(`תש"פ`)
  5700 => typeset(`ת"ש`)
  5400 => "ת׳"
  5100 => "ק׳"
  5999 => typeset(`תתקצ"ט`)
  // Without their thousands, these wouldn't read back.
  4965 => typeset(`ד׳תתקס"ה`)
  5000 => "ה׳ אלפים"
  5005 => "ה׳ה׳"
  5099 => typeset(`ה׳צ"ט`)
  6000 => "ו׳ אלפים"
  6787 => typeset(`ו׳תשפ"ז`)
}

test "every numeral has the letters of its hundreds, tens and units" {
  hundreds = ["", "ק", "ר", "ש", "ת", "תק", "תר", "תש", "תת", "תתק"]
  tens = ["", "י", "כ", "ל", "מ", "נ", "ס", "ע", "פ", "צ"]
  units = ["", "א", "ב", "ג", "ד", "ה", "ו", "ז", "ח", "ט"]
  for number in 1..=999 {
    plain = "{hundreds[number / 100]}{tens[number / 10 % 10]}{units[number % 10]}"
    customary = plain.replace("יה", "טו").replace("יו", "טז")
    expect write(number).replace(geresh, "").replace(gershayim, "") == customary
  }
}

test read {
  "טו"             => 15
  "ל׳"             => 30
  typeset(`י"ה`)   => 15
  typeset(`ח"י`)   => 18
  typeset(`תש"ן`)  => 750
  typeset(`תשד"מ`) => 744
  typeset(`תרח"ץ`) => 698
  ""               => none
  "׳"              => none
  "שנת"            => none  // The word for "year of" has the letters of 750.
  "יי"             => none
  "תתר"            => none
  "15"             => none
}

fn year_in(text: Str) -> Int? { read_year(typeset(text).words().map(word => "{word}")) }

test year_in {
  `תשפ"ז`          => 787
  `ה׳תשפ"ז`        => 5787
  `התשפ"ז`         => 5787
  `התש"ה`          => 5705
  `תש"ה`           => 705
  `תשפ׳ז`          => 787
  `ה׳ תשפ"ז`       => 5787
  `ה׳ אלפים תשפ"ז` => 5787
  `ד׳תתקס"ה`       => 4965
  `ה׳`             => 5
  `תש פז`          => none
  `הפז`            => none
  ""               => none
}

test "every numeral and every year reads back" {
  for number in 1..=999 { expect read(write(number)) == number }
  for year in calendar.first_year..=calendar.last_year {
    expect hebdate.read("1 Av {write_year(year)}").shape.year == year
  }
}

test "a reordered year has the value of its letters" {
  word = each("תער", "עתר", "תערב", "עדרת", "עזרת", "עטרת", "פרת", "תרחצ", "תשדמ")
  expect read(word)
    == word.char_list().sum(symbol => Letter.all.filter(letter => letter.symbol == symbol)[0].value)
}

test "a year may end in a final letter" {
  expect ["תשך", "תשם", "תשן", "תשף", "תשץ"]
      .filter_map(word => read(word))
      .map(number => Int(number))
    == [720, 740, 750, 780, 790]
}

test "a five with no geresh is the thousands just when hundreds follow it" {
  for number in 1..=999 {
    expect year_in("ה{without_marks(write(number))}")
      == if number >= 100 { 5000 + number } else { none }
  }
}
