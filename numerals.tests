import ./helpers { typeset }

test write {
  1   => "א׳"
  10  => "י׳"
  14  => typeset(`י"ד`)
  15  => typeset(`ט"ו`)
  16  => typeset(`ט"ז`)
  17  => typeset(`י"ז`)
  29  => typeset(`כ"ט`)
  30  => "ל׳"
  115 => typeset(`קט"ו`)
  500 => typeset(`ת"ק`)
  999 => typeset(`תתקצ"ט`)
}

test write_year {
  5787 => typeset(`ה׳תשפ"ז`)
  5715 => typeset(`ה׳תשט"ו`)
  5716 => typeset(`ה׳תשט"ז`)
  5780 => typeset(`ה׳תש"פ`)
  4965 => typeset(`ד׳תתקס"ה`)
  5005 => "ה׳ה׳"
  6000 => "ו׳ אלפים"
}

test "every numeral has the letters of its hundreds, tens and units" {
  hundreds = ["", "ק", "ר", "ש", "ת", "תק", "תר", "תש", "תת", "תתק"]
  tens = ["", "י", "כ", "ל", "מ", "נ", "ס", "ע", "פ", "צ"]
  units = ["", "א", "ב", "ג", "ד", "ה", "ו", "ז", "ח", "ט"]
  for number in 1..=999 {
    plain = "{hundreds[number / 100]}{tens[number / 10 % 10]}{units[number % 10]}"
    customary = plain.replace("יה", "טו").replace("יו", "טז")
    expect write(number).replace(geresh, "").replace(gershayim, "") == customary
  }
}
