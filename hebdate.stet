// Reads and writes Hebrew calendar dates, for a program in C.

import ./calendar { Year, YearShape }
import ./entry { Order }
import ./problem { Problem }
import ./reading { Reading }

must not panic

// Reads one entry, which is a single date in UTF-8. It takes bytes and not text, so that an old
// list in another encoding is refused and doesn't stop the caller. In C, free the result's `ok`
// with hebdate_drop_Reading.
export fn read(bytes: [u8], order: Order = :unknown) -> Reading fails Problem {
  claim terminates
  claim if succeeds {
    1 <= result.days.size <= 2 and every day in result.days { day.is_one_day() }
  }

  text = bytes.utf8() else fail Problem.not_utf8
  match entry.parse(text, order) {
    :hebrew(written) => reading.of_hebrew(written)
    :civil(written) => reading.of_civil(written)
  }
}

// Says in English why an entry was refused. The text is static, and isn't freed.
export fn explain(problem: Problem) -> Str { problem.message }

// Returns a year's month lengths and whether it has a leap month, or none if it's out of range.
export fn year_shape(year: Int) -> YearShape? { calendar.shape(try Year.of(year)) }
