// Reads a list with one date on each line, and prints each in both calendars and both languages.
// Exits with 1 if an entry was refused, and with 2 if it couldn't run.
#define _POSIX_C_SOURCE 200809L
#include <stdio.h>
#include <stdlib.h>
#include <string.h>
#include "hebdate.h"

static void print_wording(const hebdate_Wording *wording) {
  printf("%.*s\t%.*s", (int)wording->english.size, wording->english.data,
         (int)wording->hebrew.size, wording->hebrew.data);
}

// Prints a row for each day that the entry may mean. Returns false if it's refused.
static bool print_entry(long line_number, hebdate_Bytes entry, hebdate_Order order) {
  hebdate_ReadingOrProblem result = hebdate_read(entry, order);
  if (result.kind == hebdate_ReadingOrProblem_failed) {
    hebdate_Str why = hebdate_explain(result.failed);
    printf("%ld\trefused: %.*s\n", line_number, (int)why.size, why.data);
    return false;
  }

  hebdate_DatesList days = result.ok.days;
  for (size_t i = 0; i < days.size; i++) {
    printf("%ld%s\t", line_number, days.size == 1 ? "" : i == 0 ? " either" : " or");
    print_wording(&days.data[i].hebrew_wording);
    putchar('\t');
    print_wording(&days.data[i].civil_wording);
    putchar('\n');
  }

  hebdate_drop_Reading(&result.ok);
  return true;
}

// The first line may have a byte-order mark, which is no part of the list.
static bool is_blank(long line_number, const char *line, size_t size) {
  size_t start = line_number == 1 && strncmp(line, "\xef\xbb\xbf", 3) == 0 ? 3 : 0;
  return start + strspn(line + start, " \t\r\n") == size;
}

int main(int argc, char **argv) {
  hebdate_Order order = hebdate_Order_unknown;
  if (argc == 2 && strcmp(argv[1], "--day-first") == 0) {
    order = hebdate_Order_day_first;
  } else if (argc == 2 && strcmp(argv[1], "--month-first") == 0) {
    order = hebdate_Order_month_first;
  } else if (argc != 1) {
    fputs("usage: datelist [--day-first | --month-first] < LIST\n", stderr);
    return 2;
  }

  int status = 0;
  char *line = NULL;
  size_t capacity = 0;
  ssize_t size;
  for (long line_number = 1; (size = getline(&line, &capacity, stdin)) >= 0; line_number++) {
    if (is_blank(line_number, line, (size_t)size)) continue;
    hebdate_Bytes entry = {.data = (const uint8_t *)line, .size = (size_t)size};
    if (!print_entry(line_number, entry, order)) status = 1;
  }

  if (!feof(stdin) || fflush(stdout) != 0 || ferror(stdout)) {
    perror("datelist");
    status = 2;
  }

  free(line);
  return status;
}
