// The days of a year on which a date's anniversary may be kept. Where customs differ it gives them
// all, and leaves the choice to the rabbi.

import ./calendar { Day, HebrewDate, Month, Year }

must not panic

// Whether a year has just one day for an anniversary, or else why it has several.
pub type Choice = only_day | two_adars | no_thirtieth

// The dates are in order.
pub data Candidates { dates: List<HebrewDate>, choice: Choice }

// The date is on that day of that month. Where either has just one Adar, it's the same as both.
pub spec fn is_same_day(month: Month, day: Int, date: HebrewDate) -> Bool {
  date.day == day
    and (date.month == month
      or (month == :adar and date.month is :adar_1 | :adar_2)
      or (date.month == :adar and month is :adar_1 | :adar_2))
}

// That day is a thirtieth that the date's year lacks, and some keep it on the date instead.
pub spec fn stands_in(month: Month, day: Int, date: HebrewDate) -> Bool {
  day == 30 and calendar.month_length(date.year, month) < 30 and match month {
    :cheshvan => (date.month, date.day) is (:cheshvan, 29) | (:kislev, 1)
    :kislev => (date.month, date.day) is (:kislev, 29) | (:tevet, 1)
    :adar_1 => (date.month, date.day) is (:shevat, 30) | (:adar, 29) | (:nisan, 1)
    else => false
  }
}

pub spec fn is_candidate(month: Month, day: Int, date: HebrewDate) -> Bool {
  is_same_day(month, day, date) or stands_in(month, day, date)
}

// The month is `adar` both for the Adar of a one-Adar year, and for an entry that may mean either.
pub fn in_year(year: Year, month: Month, day: Day) -> Candidates {
  // Some year has this date.
  require day < 30 or month is not :tevet | :adar | :adar_2 | :iyar | :tammuz | :elul

  claim every date: HebrewDate {
    result.dates.has(date) == (date.year == year and is_candidate(month, day, date))
  }

  claim 1 <= result.dates.size <= 3
  claim every i in 1..result.dates.size { result.dates[i - 1].is_before(result.dates[i]) }
  claim (result.choice == :only_day) == (result.dates.size == 1)
  claim every date in result.dates {
    (result.choice == :no_thirtieth) == stands_in(month, day, date)
  }

  is_leap = calendar.is_leap(year)
  if month == :adar and is_leap {
    return Candidates {
      dates: [HebrewDate { year, month: :adar_1, day }, HebrewDate { year, month: :adar_2, day }],
      choice: :two_adars,
    }
  }

  same_month = if month is :adar_1 | :adar_2 and not is_leap { Month.adar } else { month }
  match HebrewDate.of(year, same_month, day) {
    some(date) => Candidates { dates: [date], choice: :only_day }
    none => Candidates { dates: in_place_of_thirtieth(year, same_month), choice: :no_thirtieth }
  }
}

fn in_place_of_thirtieth(year: Year, month: Month) -> List<HebrewDate> {
  require month is :cheshvan | :kislev | :adar, calendar.month_length(year, month) == 29

  last = HebrewDate { year, month, day: 29 }
  match month {
    :cheshvan => [last, HebrewDate { year, month: :kislev, day: 1 }]
    :kislev => [last, HebrewDate { year, month: :tevet, day: 1 }]
    else => [
      HebrewDate { year, month: :shevat, day: 30 },
      last,
      HebrewDate { year, month: :nisan, day: 1 },
    ]
  }
}
