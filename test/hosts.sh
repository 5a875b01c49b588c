#!/bin/sh
set -e
# Builds the library for C, and runs the caller's tests. It runs in the package's folder.
# Each function whose name begins with test_ is a case, and is named as it starts.

byte_order_mark=$(printf '\357\273\277')

build() {
  stet build --lib c hebdate.stet -o dist/c
  for program in datelist tests; do
    cc -O2 -Wall -Wextra -Werror -iquote dist/c "hosts/c/$program.c" dist/c/libhebdate.a -pthread \
      -o "dist/$program"
  done
}

# Runs a command, and keeps what it prints in dist/output.txt for the checks below.
expect_status() {
  wanted=$1
  shift
  status=0
  "$@" > dist/output.txt || status=$?
  [ "$status" = "$wanted" ] || { echo "$* ended with $status, not $wanted" >&2; exit 1; }
}

# Expects standard input to be just these rows, with a tab for each " | ".
compare_rows() {
  for row in "$@"; do printf '%s\n' "$row"; done | sed "s/ | /$(printf '\t')/g" > dist/rows.expected
  diff dist/rows.expected -
}

# Expects the last command to have printed just these rows.
expect_rows() { compare_rows "$@" < dist/output.txt; }
expect_no_rows() { compare_rows < dist/output.txt; }

# The same, for just the line number, the English dates, the weekday, the years and the note.
expect_short_rows() { cut -f 1,2,4,6,9,10 dist/output.txt | compare_rows "$@"; }

datelist_saving_message() { dist/datelist "$@" 2> dist/message.txt; }

# Bad options get a message and no rows, whatever the list.
expect_bad_options() {
  for list in /dev/null hosts/c/sample.txt; do
    expect_status 2 datelist_saving_message "$@" < $list
    expect_no_rows
    grep -q datelist dist/message.txt
  done
}

test_the_library_works_from_c() {
  dist/tests
}

test_the_sample_list_is_converted() {
  expect_status 1 dist/datelist < hosts/c/sample.txt
  diff hosts/c/sample.expected dist/output.txt
}

test_a_date_is_printed_in_both_calendars_and_languages() {
  echo 15 Nisan 5787 | expect_status 0 dist/datelist
  expect_rows '1 | 15 Nisan 5787 | ט״ו בניסן תשפ״ז | 22 April 2027 | 22 באפריל 2027'
}

test_a_date_in_numbers_follows_the_order_given() {
  echo 3/4/1985 | expect_status 0 dist/datelist --day-first
  grep -q '12 Nisan 5745' dist/output.txt
  echo 3/4/1985 | expect_status 0 dist/datelist --month-first
  grep -q '11 Adar 5745' dist/output.txt
}

# A list from Windows may begin with a byte-order mark, and then a blank line.
test_a_blank_line_after_a_byte_order_mark_is_skipped() {
  printf '%s\r\n15 Nisan 5787\n' "$byte_order_mark" | expect_status 0 dist/datelist
  [ "$(cut -f 1,2 dist/output.txt)" = "$(printf '2\t15 Nisan 5787')" ]
}

# Whatever a list begins with, the mark changes neither its rows nor its status.
test_a_byte_order_mark_changes_nothing() {
  for first in '' ' ' '\t \r' '1 Av 5787' '1 Av' '-0500-01-07' '\000' '\357\273'; do
    for rest in '' '\n' '\r\n\n15 Nisan 5787\n' '\n30 Kislev 5784\n'; do
      printf -- "$first$rest" > dist/plain.txt
      printf -- "$byte_order_mark$first$rest" > dist/marked.txt
      plain_status=0
      dist/datelist < dist/plain.txt > dist/plain.expected || plain_status=$?
      expect_status $plain_status dist/datelist < dist/marked.txt
      diff dist/plain.expected dist/output.txt
    done
  done
}

test_an_anniversary_has_every_column() {
  printf '3 Tevet 5741\nDec 10, 1980 after sunset\n' | expect_status 0 dist/datelist --year 5787
  expect_rows \
    '1 | 3 Tevet 5787 | ג׳ בטבת תשפ״ז | 13 December 2026 | 13 בדצמבר 2026 | Sunday | 12 December 2026, after sunset | 12 בדצמבר 2026, אחרי השקיעה | 46 | only day' \
    '2 | 4 Tevet 5787 | ד׳ בטבת תשפ״ז | 14 December 2026 | 14 בדצמבר 2026 | Monday | 13 December 2026, after sunset | 13 בדצמבר 2026, אחרי השקיעה | 46 | only day'
}

# The list has blank lines, a refused entry and an entry with no anniversary yet.
test_rows_keep_their_order_and_line_numbers() {
  printf '%s\n14 Adar 5784\n30 Kislev 5784\n\n1 Av 5787\n30 Cheshvan 5785\n' "$byte_order_mark" |
    expect_status 1 dist/datelist --year 5787
  expect_short_rows \
    '2 | 14 Adar I 5787 | 21 February 2027 | Sunday | 3 | 1 of 2, two Adars' \
    '2 | 14 Adar II 5787 | 23 March 2027 | Tuesday | 3 | 2 of 2, two Adars' \
    '3 | refused: that year has no such date' \
    '6 | 30 Cheshvan 5787 | 10 November 2026 | Tuesday | 2 | only day'
}

# An entry that may be in either Adar is refused, and isn't given the anniversary of one.
test_a_doubtful_adar_gets_no_anniversary() {
  printf '%s\n' 'We, Adar 12, 5784' 'We-Adar 12, 5784' | expect_status 1 dist/datelist --year 5787
  expect_short_rows \
    "1 | refused: the entry isn't a date in a known form" \
    '2 | 12 Adar II 5787 | 21 March 2027 | Sunday | 3 | only day'
}

test_an_entry_in_a_later_year_gets_no_row_and_no_refusal() {
  echo 15 Nisan 5887 | expect_status 0 dist/datelist --year 5787
  expect_no_rows
}

test_a_sunset_mark_counts_inside_csv_quotes() {
  echo '"Dec 10, 1980, after sunset"' | expect_status 0 dist/datelist --year 5787
  expect_rows \
    '1 | 4 Tevet 5787 | ד׳ בטבת תשפ״ז | 14 December 2026 | 14 בדצמבר 2026 | Monday | 13 December 2026, after sunset | 13 בדצמבר 2026, אחרי השקיעה | 46 | only day'
}

test_a_missing_thirtieth_gives_each_candidate() {
  echo 30 Adar 5784 | expect_status 0 dist/datelist --year 5788
  expect_short_rows \
    '1 | 30 Shevat 5788 | 27 February 2028 | Sunday | 4 | 1 of 3, no thirtieth' \
    '1 | 29 Adar 5788 | 27 March 2028 | Monday | 4 | 2 of 3, no thirtieth' \
    '1 | 1 Nisan 5788 | 28 March 2028 | Tuesday | 4 | 3 of 3, no thirtieth'
}

test_a_civil_span_gives_only_its_own_days() {
  echo 14 Adar 5785 | expect_status 0 dist/datelist --from 2027-03-01 --to 2027-03-31
  expect_short_rows '1 | 14 Adar II 5787 | 23 March 2027 | Tuesday | 2 | 2 of 2, two Adars'
  echo 10 Tevet 5741 | expect_status 0 dist/datelist --from 2027-01-01 --to 2027-12-31
  expect_no_rows
}

test_each_weekday_has_its_name() {
  printf '%s Tevet 5741\n' 3 4 5 6 7 8 9 | expect_status 0 dist/datelist --year 5787
  [ "$(cut -f 6 dist/output.txt | tr '\n' ' ')" = 'Sunday Monday Tuesday Wednesday Thursday Friday Saturday ' ]
}

test_the_order_applies_to_anniversaries_wherever_its_option_is() {
  for options in '--year 5742 --day-first' '--day-first --year 5742' \
    '--to 1981-12-29 --day-first --from 1981-12-29'; do
    echo 10/12/1980 | expect_status 0 dist/datelist $options
    expect_short_rows '1 | 3 Tevet 5742 | 29 December 1981 | Tuesday | 1 | only day'
  done
  echo 12/10/1980 | expect_status 0 dist/datelist --year 5742 --month-first
  expect_short_rows '1 | 3 Tevet 5742 | 29 December 1981 | Tuesday | 1 | only day'
}

test_a_span_may_cover_the_whole_range() {
  echo 1 Tishrei 4000 | expect_status 0 dist/datelist --from 0239-09-16 --to 3239-09-19
  [ "$(wc -l < dist/output.txt)" -eq 2999 ]
}

test_an_unknown_option_is_refused() {
  expect_status 2 dist/datelist --sideways < /dev/null
}

# The last two years are 5787 more than 2^32 and 2^64.
test_a_bad_year_is_refused() {
  for year in 787 3999 7000 5787x '' ' 5787' +5787 -5787 5787.0 4294973083 18446744073709557403; do
    expect_bad_options --year "$year"
  done
}

test_a_bad_end_of_a_span_is_refused() {
  for end in 2027-02-29 2027-13-01 0239-09-15 3239-09-20 '' 2027 2027-03 2027-3-1 239-09-16 2027/03/01 \
    2027-03-01x 2027-03-011 2027-+3-01 ' 2027-03-01'; do
    expect_bad_options --from "$end" --to 3239-09-19
    expect_bad_options --from 0239-09-16 --to "$end"
  done
  expect_bad_options --from 2027-02-29 --to 2027-03-31
  expect_bad_options --from 3239-01-01 --to 3239-09-20
}

test_missing_repeated_or_clashing_options_are_refused() {
  march='--from 2027-03-01 --to 2027-03-31'
  for options in '--from 2027-03-01' '--to 2027-03-31' --year '--from 2027-03-01 --to' \
    '--year --day-first' "--year 5787 $march" '--year 5787 --to 2027-03-31' '--year 5787 --year 5787' \
    "$march --from 2027-03-01" "$march --to 2027-03-31" '--year 5787 --day-first --day-first' \
    '--day-first --month-first' '--year 5787 5788'; do
    expect_bad_options $options
  done
}

test_a_backward_span_is_refused_with_its_reason() {
  expect_bad_options --from 2027-03-02 --to 2027-03-01
  [ "$(cat dist/message.txt)" = 'datelist: the span ends before it begins' ]
}

build
cases=$(grep -o '^test_[a-z0-9_]*' "$0")
for name in $cases; do
  echo "$name"
  "$name"
done
