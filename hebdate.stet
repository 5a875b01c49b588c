// Reads and writes Hebrew calendar dates, for a program in C.

import ./anniversary { Anniversary }
import ./calendar { HebrewDate, Year, YearShape }
import ./entry { Order }
import ./problem { Problem }
import ./reading { Reading }
import ./span as spans { Span, SpanEnd, SpanProblem }

must not panic

// Reads one entry, which is a single date in UTF-8. It takes bytes and not text, so that an old
// list in another encoding is refused and doesn't stop the caller. In C, free the result's `ok`
// with hebdate_drop_Reading.
export fn read(bytes: [u8], order: Order = :unknown) -> Reading fails Problem {
  claim terminates
  claim if succeeds {
    every day in result.days { day.is_one_day() }
  }

  claim if succeeds {
    result.is_consistent() and result.is_one_day_or_either_adar()
  }

  // Whatever date is found in the text, it's accepted exactly if it's real, and it's what comes
  // back.
  claim if bytes.utf8() is some(utf8) and entry.parse(utf8, order) returns found {
    succeeds == reading.is_real(found) and if succeeds { result.is_of(found) }
  } else {
    fails
  }

  text = bytes.utf8() else fail Problem.not_utf8
  match entry.parse(text, order) {
    :hebrew(written) => reading.of_hebrew(written)
    :civil(written) => reading.of_civil(written)
  }
}

// Says in English why an entry was refused. The text is static, and isn't freed.
export fn explain(problem: Problem) -> Str { problem.message }

// Returns a year's month lengths and whether it has a leap month, or none if it's out of range.
export fn year_shape(year: Int) -> YearShape? {
  claim (result is not none) == (4000 <= year <= 6999)
  claim if result is some(shape) { shape.is_of(year) }

  calendar.shape(try Year.of(year))
}

// Returns all the days of a Hebrew year, which is given in full.
export fn year_span(year: Int) -> Span fails SpanProblem {
  claim succeeds == (4000 <= year <= 6999)
  claim if succeeds {
    every date: HebrewDate { result.holds(date) == (date.year == year) }
  }

  spans.of_year(year)
}

// Returns the days that have their daylight from one civil date to another, including both.
export fn civil_span(from: SpanEnd, to: SpanEnd) -> Span fails SpanProblem {
  claim if from.day_number() is some(first) and to.day_number() is some(last) and first <= last {
    succeeds and every date: HebrewDate {
      result.holds(date) == (first <= date.civil().day_number() <= last)
    }
  } else {
    fails
  }

  spans.between(from, to)
}

// Says in English why a year or a span was refused. The text is static, and isn't freed.
export fn explain_span(problem: SpanProblem) -> Str { problem.message }

// Lists an entry's anniversaries in date order, within a span that `year_span` or `civil_span`
// gave. The entry is read, or refused, just as `read` does it, and the list may be empty. In C,
// free the result's `ok` with hebdate_drop_AnniversaryList.
export fn anniversaries(bytes: [u8], order: Order, span: Span) -> List<Anniversary> fails Problem {
  claim terminates
  claim if read(bytes, order) returns original {
    succeeds
      and anniversary.are_right(result, original, span)
      and every date: HebrewDate { not anniversary.is_missed(date, result, original, span) }
  }

  claim if read(bytes, order) fails problem { fails reason and reason == problem }

  anniversary.in_span(read(bytes, order), span)
}
