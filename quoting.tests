fn plain(text: Str) -> Text { Text.from_chars(unquoted(text).list()) }

test plain {
  `"א""ב"`                => `א"ב`
  `"""א""""ב"""`          => `א"ב`
  "\u{feff} \"1 Av\"\r\n" => "1 Av"
  `""`                    => ""
  // These aren't in CSV's quotes.
  `א""ב`                  => `א""ב`
  `"א"ב"`                 => `"א"ב"`
  `"1 Av",`               => `"1 Av",`
  `"`                     => `"`
}
