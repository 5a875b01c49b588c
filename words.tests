import ./helpers { typeset }

fn joined(text: Str) -> Text? { split(text).map(words => words.join("|")) }

test joined {
  " 15th of NISAN,5787\r\n" => "15|th|of|nisan|5787"
  "2027-01-07"              => "2027|01|07"
  "Sh'vat Ḥeshvan"          => "shvat|heshvan"
  `"3 May '85"`             => "3|may|85"
  `ט"ו ה'תשפ''ז`            => typeset(`ט"ו|ה׳תשפ"ז`)
  "ט\u{201d}ו א\u{2019}"    => typeset(`ט"ו|א׳`)
  "\u{200f}בְּנִיסָן\u{200e}"   => "בניסן"
  "מר\u{05be}חשון"          => "מר|חשון"
  ""                        => ""
  "15 Nisan 5787?"          => none
  "15\u{0}Nisan"            => none
}

test "an entry may have 200 symbols, and any amount of padding" {
  piece = each("a", "1", "א", "a ", "בְּ", "1     -")
  expect split(piece.repeat(200)) is not none
  expect split(piece.repeat(201)) is none
}
