// Reads a list with one date on each line, and prints each in both calendars and both languages.
// Given a Hebrew year or a span of civil dates, it prints each entry's anniversaries there instead.
// Exits with 1 if an entry was refused, and with 2 if it couldn't run.
#define _POSIX_C_SOURCE 200809L
#include <inttypes.h>
#include <stdio.h>
#include <stdlib.h>
#include <string.h>
#include "hebdate.h"

static void print_wording(const hebdate_Wording *wording) {
  printf("%.*s\t%.*s", (int)wording->english.size, wording->english.data,
         (int)wording->hebrew.size, wording->hebrew.data);
}

static void print_refusal(long line_number, hebdate_Problem problem) {
  hebdate_Str why = hebdate_explain(problem);
  printf("%ld\trefused: %.*s\n", line_number, (int)why.size, why.data);
}

// Prints a row for each day that the entry may mean. Returns false if it's refused.
static bool print_entry(long line_number, hebdate_Bytes entry, hebdate_Order order) {
  hebdate_ReadingOrProblem result = hebdate_read(entry, order);
  if (result.kind == hebdate_ReadingOrProblem_failed) {
    print_refusal(line_number, result.failed);
    return false;
  }

  hebdate_DatesList days = result.ok.days;
  for (size_t i = 0; i < days.size; i++) {
    printf("%ld%s\t", line_number, days.size == 1 ? "" : i == 0 ? " either" : " or");
    print_wording(&days.data[i].hebrew_wording);
    putchar('\t');
    print_wording(&days.data[i].civil_wording);
    putchar('\n');
  }

  hebdate_drop_Reading(&result.ok);
  return true;
}

static void print_anniversary(long line_number, const hebdate_Anniversary *day) {
  static const char *weekdays[] = {"Sunday",   "Monday", "Tuesday", "Wednesday",
                                   "Thursday", "Friday", "Saturday"};
  printf("%ld\t", line_number);
  print_wording(&day->hebrew_wording);
  putchar('\t');
  print_wording(&day->civil_wording);
  printf("\t%s\t", weekdays[day->weekday]);
  print_wording(&day->evening_wording);
  printf("\t%" PRId64 "\t", day->years);
  if (day->choice == hebdate_Choice_only_day) {
    puts("only day");
  } else {
    printf("%" PRId64 " of %" PRId64 ", %s\n", day->place, day->count,
           day->choice == hebdate_Choice_two_adars ? "two Adars" : "no thirtieth");
  }
}

// Prints a row for each of the entry's anniversaries in the span. Returns false if it's refused.
static bool print_anniversaries(long line_number, hebdate_Bytes entry, hebdate_Order order,
                                const hebdate_Span *span) {
  hebdate_AnniversaryListOrProblem result = hebdate_anniversaries(entry, order, span);
  if (result.kind == hebdate_AnniversaryListOrProblem_failed) {
    print_refusal(line_number, result.failed);
    return false;
  }

  for (size_t i = 0; i < result.ok.size; i++) print_anniversary(line_number, &result.ok.data[i]);
  hebdate_drop_AnniversaryList(&result.ok);
  return true;
}

// The first line may have a byte-order mark, which is no part of the list.
static bool is_blank(long line_number, const char *line, size_t size) {
  size_t start = line_number == 1 && strncmp(line, "\xef\xbb\xbf", 3) == 0 ? 3 : 0;
  return start + strspn(line + start, " \t\r\n") == size;
}

static _Noreturn void exit_with_usage(void) {
  fputs("usage: datelist [--day-first | --month-first]\n"
        "                [--year YEAR | --from YYYY-MM-DD --to YYYY-MM-DD] < LIST\n", stderr);
  exit(2);
}

// An option that wasn't given is NULL.
typedef struct { hebdate_Order order; const char *year, *from, *to; } Options;

static Options parse_options(int argc, char **argv) {
  Options options = {.order = hebdate_Order_unknown};
  for (int i = 1; i < argc; i++) {
    bool has_order = options.order != hebdate_Order_unknown, has_value = i + 1 < argc;
    if (strcmp(argv[i], "--day-first") == 0 && !has_order) {
      options.order = hebdate_Order_day_first;
    } else if (strcmp(argv[i], "--month-first") == 0 && !has_order) {
      options.order = hebdate_Order_month_first;
    } else if (strcmp(argv[i], "--year") == 0 && !options.year && has_value) {
      options.year = argv[++i];
    } else if (strcmp(argv[i], "--from") == 0 && !options.from && has_value) {
      options.from = argv[++i];
    } else if (strcmp(argv[i], "--to") == 0 && !options.to && has_value) {
      options.to = argv[++i];
    } else {
      exit_with_usage();
    }
  }

  if (!options.from != !options.to || (options.year && options.from)) exit_with_usage();
  return options;
}

static size_t leading_digits(const char *text) { return strspn(text, "0123456789"); }

// Too many digits give the largest number, which the library refuses.
static int64_t parse_year(const char *text) {
  if (text[0] == '\0' || text[leading_digits(text)] != '\0') exit_with_usage();
  return strtoll(text, NULL, 10);
}

static hebdate_SpanEnd parse_end(const char *text) {
  bool is_well_formed = leading_digits(text) == 4 && text[4] == '-' &&
                        leading_digits(text + 5) == 2 && text[7] == '-' &&
                        leading_digits(text + 8) == 2 && text[10] == '\0';
  if (!is_well_formed) exit_with_usage();
  return (hebdate_SpanEnd){.year = atoi(text), .month = atoi(text + 5), .day = atoi(text + 8)};
}

// Returns the year or the span that the options ask for, or exits if it's malformed or refused.
static hebdate_Span requested_span(Options options) {
  hebdate_SpanOrSpanProblem result;
  if (options.year) {
    result = hebdate_year_span(parse_year(options.year));
  } else {
    hebdate_SpanEnd from = parse_end(options.from), to = parse_end(options.to);
    result = hebdate_civil_span(&from, &to);
  }

  if (result.kind == hebdate_SpanOrSpanProblem_failed) {
    hebdate_Str why = hebdate_explain_span(result.failed);
    fprintf(stderr, "datelist: %.*s\n", (int)why.size, why.data);
    exit(2);
  }
  return result.ok;
}

int main(int argc, char **argv) {
  Options options = parse_options(argc, argv);
  bool has_span = options.year || options.from;
  hebdate_Span span;
  if (has_span) span = requested_span(options);

  int status = 0;
  char *line = NULL;
  size_t capacity = 0;
  ssize_t size;
  for (long line_number = 1; (size = getline(&line, &capacity, stdin)) >= 0; line_number++) {
    if (is_blank(line_number, line, (size_t)size)) continue;
    hebdate_Bytes entry = {.data = (const uint8_t *)line, .size = (size_t)size};
    bool is_accepted = has_span ? print_anniversaries(line_number, entry, options.order, &span)
                                : print_entry(line_number, entry, options.order);
    if (!is_accepted) status = 1;
  }

  if (!feof(stdin) || fflush(stdout) != 0 || ferror(stdout)) {
    perror("datelist");
    status = 2;
  }

  free(line);
  return status;
}
