import ./helpers { gap_of, typeset }

fn joined(text: Str) -> Text? {
  split(text).map(words => words.map(word => word.text).join("|"))
}

test joined {
  " 15th of NISAN,5787\r\n" => "15|th|of|nisan|5787"
  "ḥeshvan ṭevet"           => "heshvan|tevet"
  "2027-01-07"              => "2027|01|07"
  "Sh'vat Ḥeshvan"          => "shvat|heshvan"
  `"3 May '85"`             => "3|may|85"
  `ט"ו ה'תשפ''ז`            => typeset(`ט"ו|ה׳תשפ"ז`)
  "ט\u{201d}ו א\u{2019}"    => typeset(`ט"ו|א׳`)
  "\u{200f}בְּנִיסָן\u{200e}"   => "בניסן"
  "מר\u{05be}חשון"          => "מר|חשון"
  ""                        => ""
  "15 Nisan 5787?"          => none
  "15\u{0}Nisan"            => none
}

test "an entry may have 200 symbols, and any amount of padding" {
  piece = each("a", "1", "א", "a ", "בְּ", "1     -")
  expect split(piece.repeat(200)) is not none
  expect split(piece.repeat(201)) is none
}

fn after_dash_or_slash(text: Str) -> Text? {
  (try split(text)).filter(word => word.gap.has_dash_or_slash()).map(word => word.text).join("|")
}

test after_dash_or_slash {
  "1-2"              => "2"
  "Adar 12th / 13th" => "13"
  "Adar-1 2-5784"    => "1|5784"
  "Adar 1 2 5784-"   => ""
  ""                 => ""
}

fn last_gap(text: Str) -> Gap? { (try split(text)).last()?.gap }

test "a word has just the gap before it" {
  expect last_gap("1, 2nd") == Gap()
  expect last_gap("1-2 3") == gap_of([:space])
  expect last_gap("1 2\u{200f}/3") == gap_of([:slash])
  expect last_gap(`1"2`) == gap_of([:quote])
  expect last_gap("1 - (2)") == gap_of([:space, :dash, :space, :open_bracket])
  expect last_gap("(1.),2") == gap_of([:full_stop, :close_bracket, :comma])
}

test "a mark is in the gap only if it ends its word" {
  expect last_gap(each("a'1", "א'1", `א"1`)) == gap_of([:word_mark])
  expect last_gap(each("a'b1", "א'ב1", `א"ב1`)) == Gap()
}

fn has_minus(text: Str) -> Bool? { last_gap(text).map(gap => gap.ends_with_space_and_dash()) }

test "a minus sign is a dash that has a space before it and nothing after it" {
  expect has_minus(each("-1", "1 -2", "1 - -2", "\u{feff}-\u{200e}1")) == true
  expect has_minus(each("1-2", "1 - 2", "1 --2", "1 (-2)", "1 /2", "-1st")) == false
}

// Every character that does the same as a sample one, between two Hebrew letters.
fn acting_like(sample: Str) -> Text {
  wanted = joined("א{sample}ב")
  var found = ""
  for code in 0..=0xffff {
    symbol = Char.of(u32(code)) else continue
    if joined("א{symbol}ב") == wanted { found.push_char(symbol) }
  }

  found
}

test "just these characters are marks, separators, or passed over" {
  expect acting_like("'") == "'`\u{05f3}\u{2018}\u{2019}"
  expect acting_like(`"`) == "\"\u{05f4}\u{201c}\u{201d}"
  expect acting_like(" ") == "\t\n\r (),-./\u{00a0}\u{05be}\u{2010}\u{2011}\u{2012}\u{2013}\u{2014}"

  points =
    "\u{0323}\u{05b0}\u{05b1}\u{05b2}\u{05b3}\u{05b4}\u{05b5}\u{05b6}\u{05b7}\u{05b8}\u{05b9}"
      + "\u{05ba}\u{05bb}\u{05bc}\u{05bd}\u{05bf}\u{05c1}\u{05c2}\u{05c7}"
  directions =
    "\u{200e}\u{200f}\u{202a}\u{202b}\u{202c}\u{202d}\u{202e}" + "\u{2066}\u{2067}\u{2068}\u{2069}"
  expect acting_like("") == points + directions + "\u{feff}"
}
