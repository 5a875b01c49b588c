import ./months

fn listed(year: Year, month: Month, day: Day) -> Text {
  found = in_year(year, month, day)
  dates = found.dates.map(date => "{date.day} {months.in_english(date.month)} {date.year}")
  "{dates.join(", ")}: {found.choice.name}"
}

// 5787 and 5790 are leap years. Cheshvan is short in 5786, and Kislev is short in 5790.
test listed {
  5787, :tevet, 3     => "3 Tevet 5787: only_day"
  5788, :shevat, 30   => "30 Shevat 5788: only_day"
  5787, :adar, 14     => "14 Adar I 5787, 14 Adar II 5787: two_adars"
  5787, :adar, 29     => "29 Adar I 5787, 29 Adar II 5787: two_adars"
  5787, :adar_1, 14   => "14 Adar I 5787: only_day"
  5787, :adar_2, 14   => "14 Adar II 5787: only_day"
  5788, :adar, 14     => "14 Adar 5788: only_day"
  5788, :adar_1, 29   => "29 Adar 5788: only_day"
  5788, :adar_2, 14   => "14 Adar 5788: only_day"
  5786, :cheshvan, 29 => "29 Cheshvan 5786: only_day"
  5786, :cheshvan, 30 => "29 Cheshvan 5786, 1 Kislev 5786: no_thirtieth"
  5787, :cheshvan, 30 => "30 Cheshvan 5787: only_day"
  5790, :kislev, 30   => "29 Kislev 5790, 1 Tevet 5790: no_thirtieth"
  5787, :kislev, 30   => "30 Kislev 5787: only_day"
  5788, :adar_1, 30   => "30 Shevat 5788, 29 Adar 5788, 1 Nisan 5788: no_thirtieth"
  5787, :adar_1, 30   => "30 Adar I 5787: only_day"
}
