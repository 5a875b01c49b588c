// Tests the library as a C program sees it: its structs, every day that it covers, and bad input.
#undef NDEBUG
#define _DEFAULT_SOURCE
#include <assert.h>
#include <stdio.h>
#include <stdlib.h>
#include <string.h>
#include <time.h>
#include "hebdate.h"

static hebdate_ReadingOrProblem read_bytes(const char *data, size_t size) {
  hebdate_Bytes bytes = {.data = (const uint8_t *)data, .size = size};
  return hebdate_read(bytes, hebdate_Order_unknown);
}

static hebdate_Reading accepted(const char *data, size_t size) {
  hebdate_ReadingOrProblem result = read_bytes(data, size);
  if (result.kind != hebdate_ReadingOrProblem_ok) {
    fprintf(stderr, "refused: %.*s\n", (int)size, data);
    exit(1);
  }
  return result.ok;
}

static void expect_refused(const char *data, size_t size, hebdate_Problem problem) {
  hebdate_ReadingOrProblem result = read_bytes(data, size);
  assert(result.kind == hebdate_ReadingOrProblem_failed && result.failed == problem);
  assert(hebdate_explain(result.failed).size > 0);
}

static void test_fields(void) {
  const char *entry = "14 Adar 784";
  hebdate_Reading reading = accepted(entry, strlen(entry));
  assert(reading.is_thousands_supplied && reading.days.size == 2);
  assert(reading.days.data[0].hebrew.month == hebdate_Month_adar_1);
  assert(reading.days.data[1].hebrew.month == hebdate_Month_adar_2);
  hebdate_Date purim = reading.days.data[1].civil;
  assert(purim.year == 2024 && purim.month == 3 && purim.day == 24);
  assert(reading.shape.year == 5784 && reading.shape.is_leap && reading.shape.length == 383);
  hebdate_drop_Reading(&reading);

  hebdate_YearShapeOrNone shape = hebdate_year_shape(5784);
  assert(shape.is_some && shape.value.month_lengths.data[hebdate_Month_kislev] == 29);
  assert(shape.value.month_lengths.data[hebdate_Month_adar] == 0);
  assert(!hebdate_year_shape(hebdate_last_year + 1).is_some);
}

static void expect_reads_as(hebdate_Text text, hebdate_HebrewDate date) {
  hebdate_Reading reading = accepted(text.data, text.size);
  assert(reading.days.size == 1);
  hebdate_HebrewDate found = reading.days.data[0].hebrew;
  assert(found.year == date.year && found.month == date.month && found.day == date.day);
  hebdate_drop_Reading(&reading);
}

// The FNV-1a hash of every day's date, as in "1 Tishrei 40002 Tishrei 4000...". It was taken from
// ICU 78's Hebrew calendar, with Tishri, Heshvan and Tamuz respelled, and not from this library.
static const uint64_t icu_hash = 0x21e01194e851684e;

static uint64_t add_to_hash(uint64_t hash, hebdate_Text text) {
  for (size_t i = 0; i < text.size; i++) hash = (hash ^ (uint8_t)text.data[i]) * 0x100000001b3;
  return hash;
}

// Goes through every day from 1 Tishrei 4000 to 29 Elul 6999, by the C library's civil calendar.
static void test_every_day(void) {
  uint64_t hash = 0xcbf29ce484222325;
  for (time_t day = -631977; day <= 463754; day++) {
    time_t noon = day * 86400 + 43200;
    struct tm civil;
    assert(gmtime_r(&noon, &civil));
    char entry[40];
    int size = snprintf(entry, sizeof entry, "%04d-%02d-%02d", civil.tm_year + 1900,
                        civil.tm_mon + 1, civil.tm_mday);

    hebdate_Reading reading = accepted(entry, (size_t)size);
    const hebdate_Dates *dates = &reading.days.data[0];
    hash = add_to_hash(hash, dates->hebrew_wording.english);
    expect_reads_as(dates->hebrew_wording.english, dates->hebrew);
    expect_reads_as(dates->hebrew_wording.hebrew, dates->hebrew);
    expect_reads_as(dates->civil_wording.english, dates->hebrew);
    expect_reads_as(dates->civil_wording.hebrew, dates->hebrew);
    hebdate_drop_Reading(&reading);
  }

  assert(hash == icu_hash);
}

// Expects an entry of a start and a million repeats of a piece to be refused.
static void expect_long_refused(const char *start, const char *piece, hebdate_Problem problem) {
  enum { REPEATS = 1000000 };
  char *entry = malloc(strlen(start) + strlen(piece) * REPEATS + 1);
  assert(entry);
  char *end = stpcpy(entry, start);
  for (int i = 0; i < REPEATS; i++) end = stpcpy(end, piece);
  expect_refused(entry, (size_t)(end - entry), problem);
  free(entry);
}

static void test_bad_input(void) {
  expect_refused(NULL, 0, hebdate_Problem_incomplete);
  expect_refused("\xe8\xe5 \xe0\xe1", 5, hebdate_Problem_not_utf8);
  expect_refused("1 Av 5787\0", 10, hebdate_Problem_unreadable);
  expect_long_refused("1 Av ", "9", hebdate_Problem_unreadable);
  expect_long_refused("1 Av ", "ת", hebdate_Problem_unreadable);
  expect_long_refused("", "Adar 1 ", hebdate_Problem_unreadable);
  expect_long_refused("", " ", hebdate_Problem_incomplete);
}

int main(void) {
  test_fields();
  test_every_day();
  test_bad_input();
}
