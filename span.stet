// The days to search for anniversaries: a Hebrew year, or from one civil date to another.

import time
import ./calendar { HebrewDate, Year }

must not panic

// Why a year or a span was refused. It's no fault of any entry.
pub table SpanProblem | message: Str {
  year_out_of_range   | "the year has to be given in full, from 4000 to 6999"
  end_out_of_range    | "a span's ends have to be from 0239-09-16 to 3239-09-19"
  no_such_date        | "an end of the span isn't a real date"
  ends_before_start   | "the span ends before it begins"
}

// A Gregorian date as the caller gives it. It needn't be real, so a slip is refused and doesn't
// stop the caller.
pub data SpanEnd { year: Int, month: Int, day: Int }

// A run of days that includes both ends. In C it owns no memory, and isn't freed.
pub type Span { pub readonly first: HebrewDate, pub readonly last: HebrewDate }

pub fn Span.holds(self, date: HebrewDate) -> Bool {
  claim result == not (date.is_before(@first) or @last.is_before(date))

  proof calendar.numbers_keep_order(date, @first)
  proof calendar.numbers_keep_order(@last, date)
  @first.day_number() <= date.day_number() <= @last.day_number()
}

// The number of the day, if it's a real date in the years that the library covers.
pub spec fn SpanEnd.day_number(self) -> Int? {
  number = (try time.Date.of(@year, @month, @day)).day_number()
  if calendar.first_day <= number <= calendar.last_day { number } else { none }
}

pub fn of_year(number: Int) -> Span {
  year = Year.of(number) else fail SpanProblem.year_out_of_range
  Span {
    first: HebrewDate { year, month: :tishrei, day: 1 },
    last: HebrewDate { year, month: :elul, day: 29 },
  }
}

pub fn between(from: SpanEnd, to: SpanEnd) -> Span {
  first = by_daylight(from)
  last = by_daylight(to)
  if last.day_number() < first.day_number() { fail SpanProblem.ends_before_start }
  Span { first, last }
}

fn by_daylight(end: SpanEnd) -> HebrewDate {
  if time.Year.of(end.year) is none { fail SpanProblem.end_out_of_range }
  civil = time.Date.of(end.year, end.month, end.day) else fail SpanProblem.no_such_date
  HebrewDate.from_civil(civil, false) else fail SpanProblem.end_out_of_range
}
