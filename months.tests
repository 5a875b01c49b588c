import ./words

fn month_in(text: Str) -> AnyMonth? { named(try words.split(text)) }

test month_in {
  "TISHRI"      => :hebrew(:tishrei)
  "Mar-Ḥeshvan" => :hebrew(:cheshvan)
  "במרחשון"     => :hebrew(:cheshvan)
  "Ṭebeth"      => :hebrew(:tevet)
  "Teves"       => :hebrew(:tevet)
  "Sh'vat"      => :hebrew(:shevat)
  "Adar Aleph"  => :hebrew(:adar_1)
  "לאדר ראשון"  => :hebrew(:adar_1)
  "Ve-Adar"     => :hebrew(:adar_2)
  "Adar 2"      => :hebrew(:adar_2)
  "Menachem Av" => :hebrew(:av)
  "Mar."        => :civil(3)
  "March"       => :civil(3)
  "Adar III"    => none
  "Mar Kislev"  => none
  "Nivan"       => none
  ""            => none
}

test "each name that's written is read as its own month" {
  for month in Month.all {
    expect month_in(in_english(month)) == :hebrew(month)
    expect month_in("ב{in_hebrew(month)}") == :hebrew(month)
  }

  for month in 1..=12 {
    expect month_in(time.month_names[month - 1]) == :civil(month)
    expect month_in(time.month_names[month - 1][..3]) == :civil(month)
    expect month_in("ב{civil_in_hebrew[month - 1]}") == :civil(month)
  }
}
