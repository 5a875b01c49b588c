# Notes

## Rules that must always hold
1. The Hebrew date and the civil date that I get back are the same day.
2. I never get a date that its year doesn't have, such as 30 Kislev in a short year. It's refused,
   and not moved to a day nearby.
3. If I write only "Adar" in a leap year, I get both possible months, and nobody chooses for me.
4. A civil date that I mark as after sunset gives the next Hebrew day.
5. Fifteen and sixteen are always written as nine plus six and nine plus seven, in days and in years.
6. The wording that I get back can be read in again, and gives the same date.
7. No entry, however garbled, stops the office program.
