// The days of a year on which a date's anniversary may be kept. Where customs differ it gives them
// all, and leaves the choice to the rabbi.

import ./calendar { Day, HebrewDate, Month, Year }

must not panic

// Whether a year has just one day for an anniversary, or else why it has several.
pub type Choice = only_day | two_adars | no_thirtieth

// The dates are in order.
pub data Candidates { dates: List<HebrewDate>, choice: Choice }

// The month is `adar` both for the Adar of a one-Adar year, and for an entry that may mean either.
pub fn in_year(year: Year, month: Month, day: Day) -> Candidates {
  // Some year has this date.
  require day < 30 or month is not :tevet | :adar | :adar_2 | :iyar | :tammuz | :elul

  is_leap = calendar.is_leap(year)
  if month == :adar and is_leap {
    return Candidates {
      dates: [HebrewDate { year, month: :adar_1, day }, HebrewDate { year, month: :adar_2, day }],
      choice: :two_adars,
    }
  }

  same_month = if month is :adar_1 | :adar_2 and not is_leap { Month.adar } else { month }
  match HebrewDate.of(year, same_month, day) {
    some(date) => Candidates { dates: [date], choice: :only_day }
    none => Candidates { dates: in_place_of_thirtieth(year, same_month), choice: :no_thirtieth }
  }
}

fn in_place_of_thirtieth(year: Year, month: Month) -> List<HebrewDate> {
  require month is :cheshvan | :kislev | :adar, calendar.month_length(year, month) == 29

  last = HebrewDate { year, month, day: 29 }
  match month {
    :cheshvan => [last, HebrewDate { year, month: :kislev, day: 1 }]
    :kislev => [last, HebrewDate { year, month: :tevet, day: 1 }]
    else => [
      HebrewDate { year, month: :shevat, day: 30 },
      last,
      HebrewDate { year, month: :nisan, day: 1 },
    ]
  }
}
