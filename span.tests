import ./hebdate { civil_span, explain_span, year_span }

fn on(year: Int, month: Int, day: Int) -> SpanEnd { SpanEnd { year, month, day } }

test "a year runs from one new year to the eve of the next" {
  expect year_span(5787) == civil_span(on(2026, 9, 12), on(2027, 10, 1))
  expect year_span(4000).first.civil().text() == "0239-09-16"
  expect year_span(6999).last.civil().text() == "3239-09-19"
}

test "a year has to be in full and in range" {
  year = each(Int.min_value(), -5787, 0, 787, 2027, 3999, 7000, Int.max_value())
  expect year_span(year) fails :year_out_of_range
}

test "a span may be one day, or the whole range" {
  day = civil_span(on(2026, 12, 13), on(2026, 12, 13))
  for number in 2..=4 {
    expect day.holds(HebrewDate { year: 5787, month: :tevet, day: number }) == (number == 3)
  }

  whole = civil_span(on(239, 9, 16), on(3239, 9, 19))
  expect whole.first == year_span(4000).first and whole.last == year_span(6999).last
}

test "either end has to be a real date" {
  end = each(
    on(2027, 2, 29),
    on(2100, 2, 29),
    on(2027, 4, 31),
    on(2027, 0, 1),
    on(2027, 13, 1),
    on(2027, 1, 0),
    on(2027, Int.max_value(), Int.min_value()),
  )
  expect civil_span(end, on(3000, 1, 1)) fails :no_such_date
  expect civil_span(on(1000, 1, 1), end) fails :no_such_date
}

test "either end has to be in range" {
  end = each(on(239, 9, 15), on(3239, 9, 20), on(5787, 1, 1), on(-1, 1, 1), on(20_270, 1, 1))
  expect civil_span(end, on(3000, 1, 1)) fails :end_out_of_range
  expect civil_span(on(1000, 1, 1), end) fails :end_out_of_range
}

test "a span can't end before it begins" {
  expect civil_span(on(2027, 3, 2), on(2027, 3, 1)) fails :ends_before_start
}

test explain_span {
  :year_out_of_range => "the year has to be given in full, from 4000 to 6999"
  :end_out_of_range  => "a span's ends have to be from 0239-09-16 to 3239-09-19"
  :no_such_date      => "an end of the span isn't a real date"
  :ends_before_start => "the span ends before it begins"
}
