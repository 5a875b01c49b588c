// Why an entry was refused, with a message for the person who keeps the list.
pub table Problem       | message: Str {
  not_utf8              | "the entry isn't UTF-8 text"
  unreadable            | "the entry isn't a date in a known form"
  unknown_month         | "the month's name isn't known"
  incomplete            | "a date needs a day, a month and a year"
  short_year            | "the year is too short to tell its century"
  ambiguous_order       | "either number could be the month"
  out_of_range          | "the date isn't in the Hebrew years 4000 to 6999 (civil 239 to 3239)"
  not_leap_year         | "that year has only one Adar"
  no_such_day           | "that year has no such date"
  sunset_on_hebrew_date | "only a civil date can be marked as after sunset"
}
