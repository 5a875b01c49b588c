// Tests the library as a C program sees it: its structs, every day that it covers, and bad input.
#undef NDEBUG
#define _DEFAULT_SOURCE
#include <assert.h>
#include <pthread.h>
#include <stdio.h>
#include <stdlib.h>
#include <string.h>
#include <time.h>
#include "hebdate.h"
#include "plain_wording.h"

static hebdate_ReadingOrProblem read_bytes(const char *data, size_t size) {
  hebdate_Bytes bytes = {.data = (const uint8_t *)data, .size = size};
  return hebdate_read(bytes, hebdate_Order_unknown);
}

static hebdate_Reading accepted(const char *data, size_t size) {
  hebdate_ReadingOrProblem result = read_bytes(data, size);
  if (result.kind != hebdate_ReadingOrProblem_ok) {
    fprintf(stderr, "refused: %.*s\n", (int)size, data);
    exit(1);
  }
  return result.ok;
}

static void expect_refused(const char *data, size_t size, hebdate_Problem problem) {
  hebdate_ReadingOrProblem result = read_bytes(data, size);
  assert(result.kind == hebdate_ReadingOrProblem_failed && result.failed == problem);
  assert(hebdate_explain(result.failed).size > 0);
}

static void test_fields(void) {
  const char *entry = "14 Adar 784";
  hebdate_Reading reading = accepted(entry, strlen(entry));
  assert(reading.is_thousands_supplied && reading.days.size == 2);
  assert(reading.days.data[0].hebrew.month == hebdate_Month_adar_1);
  assert(reading.days.data[1].hebrew.month == hebdate_Month_adar_2);
  hebdate_Date purim = reading.days.data[1].civil;
  assert(purim.year == 2024 && purim.month == 3 && purim.day == 24);
  assert(reading.shape.year == 5784 && reading.shape.is_leap && reading.shape.length == 383);
  hebdate_drop_Reading(&reading);

  hebdate_YearShapeOrNone shape = hebdate_year_shape(5784);
  assert(shape.is_some && shape.value.month_lengths.data[hebdate_Month_kislev] == 29);
  assert(shape.value.month_lengths.data[hebdate_Month_adar] == 0);
  assert(!hebdate_year_shape(hebdate_last_year + 1).is_some);
}

static bool is_same_date(hebdate_HebrewDate a, hebdate_HebrewDate b) {
  return a.year == b.year && a.month == b.month && a.day == b.day;
}

// Expects a wording to be just this text, and to be read back as its date, in CSV's quotes too.
static void expect_wording(hebdate_Text text, const char *wanted, hebdate_HebrewDate date,
                           bool lacks_thousands) {
  if (text.size != strlen(wanted) || memcmp(text.data, wanted, text.size) != 0) {
    fprintf(stderr, "worded as %.*s, not %s\n", (int)text.size, text.data, wanted);
    exit(1);
  }

  // No wording has a quotation mark of its own to double.
  char quoted[200];
  int size = snprintf(quoted, sizeof quoted, "\"%s\"", wanted);
  assert(size < (int)sizeof quoted && !strchr(wanted, '"'));

  hebdate_Reading readings[] = {accepted(text.data, text.size), accepted(quoted, (size_t)size)};
  for (hebdate_Reading *reading = readings; reading < readings + 2; reading++) {
    assert(reading->days.size == 1 && is_same_date(reading->days.data[0].hebrew, date));
    assert(reading->is_thousands_supplied == lacks_thousands && reading->shape.year == date.year);
    hebdate_drop_Reading(reading);
  }
}

static void expect_hebrew_wording(const hebdate_Dates *dates) {
  PlainWording plain = plain_hebrew_wording(dates->hebrew);
  expect_wording(dates->hebrew_wording.english, plain.english, dates->hebrew, false);
  expect_wording(dates->hebrew_wording.hebrew, plain.hebrew, dates->hebrew,
                 is_written_short(dates->hebrew.year));
}

static void expect_civil_wording(const hebdate_Dates *dates) {
  PlainWording plain = plain_civil_wording(dates->civil, dates->is_after_sunset);
  expect_wording(dates->civil_wording.english, plain.english, dates->hebrew, false);
  expect_wording(dates->civil_wording.hebrew, plain.hebrew, dates->hebrew, false);
}

// Reads the date that the C library's civil calendar gives for a day since 1970.
static hebdate_Reading read_day(time_t day, bool is_after_sunset) {
  time_t noon = day * 86400 + 43200;
  struct tm civil;
  assert(gmtime_r(&noon, &civil));
  int year = civil.tm_year + 1900, month = civil.tm_mon + 1;
  char entry[60];
  int size = snprintf(entry, sizeof entry, "%04d-%02d-%02d%s", year, month, civil.tm_mday,
                      is_after_sunset ? " after sunset" : "");

  hebdate_Reading reading = accepted(entry, (size_t)size);
  assert(reading.days.size == 1 && reading.days.data[0].is_after_sunset == is_after_sunset);
  hebdate_Date found = reading.days.data[0].civil;
  assert(found.year == year && found.month == month && found.day == civil.tm_mday);
  return reading;
}

// The FNV-1a hash of every day's date, as in "1 Tishrei 40002 Tishrei 4000...". It was taken from
// ICU 78's Hebrew calendar, with Tishri, Heshvan and Tamuz respelled, and not from this library.
static const uint64_t icu_hash = 0x21e01194e851684e;

static uint64_t add_to_hash(uint64_t hash, hebdate_Text text) {
  for (size_t i = 0; i < text.size; i++) hash = (hash ^ (uint8_t)text.data[i]) * 0x100000001b3;
  return hash;
}

// These are 1 Tishrei 4000 and 29 Elul 6999.
enum { FIRST_DAY = -631977, LAST_DAY = 463754, THREADS = 4 };

// Checks the wordings of one thread's share of the days, and of the evenings that begin them.
static void *expect_wordings_from(void *start) {
  for (time_t day = *(const time_t *)start; day <= LAST_DAY; day += THREADS) {
    hebdate_Reading daytime = read_day(day, false), evening = read_day(day - 1, true);
    const hebdate_Dates *dates = &daytime.days.data[0];
    assert(is_same_date(evening.days.data[0].hebrew, dates->hebrew));
    expect_hebrew_wording(dates);
    expect_civil_wording(dates);
    expect_civil_wording(&evening.days.data[0]);
    hebdate_drop_Reading(&daytime);
    hebdate_drop_Reading(&evening);
  }

  return NULL;
}

static void test_every_day(void) {
  pthread_t threads[THREADS];
  time_t starts[THREADS];
  for (int i = 0; i < THREADS; i++) {
    starts[i] = FIRST_DAY + i;
    assert(pthread_create(&threads[i], NULL, expect_wordings_from, &starts[i]) == 0);
  }

  uint64_t hash = 0xcbf29ce484222325;
  for (time_t day = FIRST_DAY; day <= LAST_DAY; day++) {
    hebdate_Reading daytime = read_day(day, false);
    hash = add_to_hash(hash, daytime.days.data[0].hebrew_wording.english);
    hebdate_drop_Reading(&daytime);
  }

  for (int i = 0; i < THREADS; i++) assert(pthread_join(threads[i], NULL) == 0);
  assert(hash == icu_hash);
}

// Reads an entry of a start, a million repeats of a piece, and an end. The call has to return with
// the library's memory held to 64 KB, and leave none of it behind. Returns the problem, or ACCEPTED.
enum { ACCEPTED = -1 };
static int read_long(const char *start, const char *piece, const char *end) {
  enum { REPEATS = 1000000 };
  char *entry = malloc(strlen(start) + strlen(piece) * REPEATS + strlen(end) + 1);
  assert(entry);
  char *at = stpcpy(entry, start);
  for (int i = 0; i < REPEATS; i++) at = stpcpy(at, piece);
  strcpy(at, end);

  hebdate_Heap heap = {.limit = 64 * 1024};
  hebdate_ReadingOrProblem result;
  assert(hebdate_TRY(&heap, result = read_bytes(entry, strlen(entry))) == hebdate_RETURNED);
  bool is_accepted = result.kind == hebdate_ReadingOrProblem_ok;
  if (is_accepted) assert(hebdate_TRY(&heap, hebdate_drop_Reading(&result.ok)) == hebdate_RETURNED);
  assert(heap.size == 0);
  free(entry);
  return is_accepted ? ACCEPTED : result.failed;
}

static void test_bad_input(void) {
  expect_refused(NULL, 0, hebdate_Problem_incomplete);
  expect_refused("\xe8\xe5 \xe0\xe1", 5, hebdate_Problem_not_utf8);
  expect_refused("1 Av 5787\0", 10, hebdate_Problem_unreadable);
}

static void test_long_entries(void) {
  assert(read_long("1 Av ", "9", "") == hebdate_Problem_unreadable);
  assert(read_long("1 Av ", "ת", "") == hebdate_Problem_unreadable);
  assert(read_long("1 Av ת", "'", "") == hebdate_Problem_unreadable);
  assert(read_long("1 Av ת", "\"", "") == hebdate_Problem_unreadable);
  assert(read_long("", "Adar 1 ", "") == hebdate_Problem_unreadable);
  assert(read_long("", "a a a a ", "") == hebdate_Problem_unreadable);
  assert(read_long("", "a1", "") == hebdate_Problem_unreadable);
  assert(read_long("", " ", "") == hebdate_Problem_incomplete);
  assert(read_long("", "a ", "\xe8") == hebdate_Problem_not_utf8);

  // Padding takes no memory, so there can be any amount of it.
  assert(read_long("14 Adar", " ", "5784") == ACCEPTED);
  assert(read_long("14 Adar 5784", "\u200f", "") == ACCEPTED);

  // Nor does taking off CSV's quotes.
  assert(read_long("\"14 Adar", " ", "5784\"") == ACCEPTED);
  assert(read_long("\"1 Av ת", "\"\"", "\"") == hebdate_Problem_unreadable);
}

// Expects an anniversary's dates and weekday to agree with the C library's calendar, and all six of
// its wordings to read back as its Hebrew date. Returns its day since 1970.
static time_t expect_one_day(const hebdate_Anniversary *day) {
  struct tm civil = {.tm_year = (int)day->civil.year - 1900, .tm_mon = (int)day->civil.month - 1,
                     .tm_mday = (int)day->civil.day};
  time_t number = timegm(&civil) / 86400;
  assert(day->weekday == civil.tm_wday);

  hebdate_Dates daytime = {.hebrew = day->hebrew, .civil = day->civil,
                           .hebrew_wording = day->hebrew_wording, .civil_wording = day->civil_wording};
  hebdate_Dates evening = {.hebrew = day->hebrew, .civil = day->evening, .is_after_sunset = true,
                           .civil_wording = day->evening_wording};
  expect_hebrew_wording(&daytime);
  expect_civil_wording(&daytime);
  expect_civil_wording(&evening);
  return number;
}

// Goes through an entry's anniversaries in the whole range. They have to be in order, with all the
// candidates of each later year, and leave no memory behind.
static void expect_every_year(const char *entry, int64_t entry_year) {
  hebdate_SpanEnd from = {.year = 239, .month = 9, .day = 16}, to = {.year = 3239, .month = 9, .day = 19};
  hebdate_SpanOrSpanProblem span = hebdate_civil_span(&from, &to);
  assert(span.kind == hebdate_SpanOrSpanProblem_ok);

  hebdate_Heap heap = {0};
  hebdate_Bytes bytes = {.data = (const uint8_t *)entry, .size = strlen(entry)};
  hebdate_AnniversaryListOrProblem result;
  assert(hebdate_TRY(&heap, result = hebdate_anniversaries(bytes, hebdate_Order_unknown, &span.ok)) ==
         hebdate_RETURNED);
  assert(result.kind == hebdate_AnniversaryListOrProblem_ok);

  size_t at = 0;
  time_t previous = FIRST_DAY;
  for (int64_t year = entry_year + 1; year <= hebdate_last_year; year++) {
    int64_t count = 0;
    while (at + count < result.ok.size && result.ok.data[at + count].hebrew.year == year) count++;
    assert(count > 0);
    for (int64_t place = 1; place <= count; place++) {
      const hebdate_Anniversary *day = &result.ok.data[at++];
      assert(day->years == year - entry_year && day->place == place && day->count == count);
      assert((day->choice == hebdate_Choice_only_day) == (count == 1));
      time_t number = expect_one_day(day);
      assert(number > previous);
      previous = number;
    }
  }

  assert(at == result.ok.size);
  assert(hebdate_TRY(&heap, hebdate_drop_AnniversaryList(&result.ok)) == hebdate_RETURNED);
  assert(heap.size == 0);
}

static void test_anniversaries(void) {
  expect_every_year("1 Tishrei 4000", 4000);
  expect_every_year("29 Elul 4000", 4000);
  expect_every_year("14 Adar 4000", 4000);
  expect_every_year("14 Adar 4001", 4001);
  expect_every_year("30 Adar I 4001", 4001);
  expect_every_year("30 Cheshvan 4000", 4000);
  expect_every_year("30 Kislev 4000", 4000);
}

int main(void) {
  test_fields();
  test_every_day();
  test_bad_input();
  test_long_entries();
  test_anniversaries();
}
