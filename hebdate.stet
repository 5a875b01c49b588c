// Reads and writes Hebrew calendar dates, for a program in C.

import ./calendar { Year, YearShape }

// Returns a year's month lengths and whether it has a leap month, or none if it's out of range.
export fn year_shape(year: Int) -> YearShape? { calendar.shape(try Year.of(year)) }
