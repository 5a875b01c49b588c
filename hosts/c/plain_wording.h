// How each date should be worded, for tests.c to compare with. It shares nothing with the library.
#include <stdio.h>
#include <string.h>
#include "hebdate.h"

#define GERESH "\u05f3"
#define GERSHAYIM "\u05f4"

typedef struct { char english[100], hebrew[100]; } PlainWording;
typedef struct { char text[20]; } PlainNumeral;
typedef struct { const char *english, *hebrew; } MonthName;

static const MonthName hebrew_months[] = {
  [hebdate_Month_tishrei] = {"Tishrei", "בתשרי"},
  [hebdate_Month_cheshvan] = {"Cheshvan", "בחשוון"},
  [hebdate_Month_kislev] = {"Kislev", "בכסלו"},
  [hebdate_Month_tevet] = {"Tevet", "בטבת"},
  [hebdate_Month_shevat] = {"Shevat", "בשבט"},
  [hebdate_Month_adar] = {"Adar", "באדר"},
  [hebdate_Month_adar_1] = {"Adar I", "באדר א" GERESH},
  [hebdate_Month_adar_2] = {"Adar II", "באדר ב" GERESH},
  [hebdate_Month_nisan] = {"Nisan", "בניסן"},
  [hebdate_Month_iyar] = {"Iyar", "באייר"},
  [hebdate_Month_sivan] = {"Sivan", "בסיוון"},
  [hebdate_Month_tammuz] = {"Tammuz", "בתמוז"},
  [hebdate_Month_av] = {"Av", "באב"},
  [hebdate_Month_elul] = {"Elul", "באלול"},
};

static const MonthName civil_months[] = {
  {"January", "בינואר"},
  {"February", "בפברואר"},
  {"March", "במרץ"},
  {"April", "באפריל"},
  {"May", "במאי"},
  {"June", "ביוני"},
  {"July", "ביולי"},
  {"August", "באוגוסט"},
  {"September", "בספטמבר"},
  {"October", "באוקטובר"},
  {"November", "בנובמבר"},
  {"December", "בדצמבר"},
};

// Takes a number from 1 to 999.
static PlainNumeral plain_numeral(int number) {
  static const char *hundreds[] = {"", "ק", "ר", "ש", "ת", "תק", "תר", "תש", "תת", "תתק"};
  static const char *tens[] = {"", "י", "כ", "ל", "מ", "נ", "ס", "ע", "פ", "צ"};
  static const char *units[] = {"", "א", "ב", "ג", "ד", "ה", "ו", "ז", "ח", "ט"};
  int rest = number % 100;
  bool is_nine_plus = rest == 15 || rest == 16;

  PlainNumeral numeral;
  char *end = stpcpy(numeral.text, hundreds[number / 100]);
  end = stpcpy(end, is_nine_plus ? units[9] : tens[rest / 10]);
  end = stpcpy(end, is_nine_plus ? units[rest - 9] : units[rest % 10]);

  // Each letter and each mark is two bytes.
  if (end == numeral.text + 2) {
    strcpy(end, GERESH);
  } else {
    memmove(end, end - 2, 3);
    memcpy(end - 2, GERSHAYIM, 2);
  }
  return numeral;
}

// Only a year in the 5000s that has hundreds can be read back without its thousands.
static bool is_written_short(int64_t year) { return year / 1000 == 5 && year % 1000 >= 100; }

static PlainWording plain_hebrew_wording(hebdate_HebrewDate date) {
  int day = (int)date.day, year = (int)date.year;
  MonthName month = hebrew_months[date.month];
  PlainWording wording;
  snprintf(wording.english, sizeof wording.english, "%d %s %d", day, month.english, year);
  snprintf(wording.hebrew, sizeof wording.hebrew, "%s %s %s%s", plain_numeral(day).text,
           month.hebrew, is_written_short(year) ? "" : plain_numeral(year / 1000).text,
           year % 1000 == 0 ? " אלפים" : plain_numeral(year % 1000).text);
  return wording;
}

static PlainWording plain_civil_wording(hebdate_Date date, bool is_after_sunset) {
  int day = (int)date.day, year = (int)date.year;
  MonthName month = civil_months[date.month - 1];
  PlainWording wording;
  snprintf(wording.english, sizeof wording.english, "%d %s %04d%s", day, month.english, year,
           is_after_sunset ? ", after sunset" : "");
  snprintf(wording.hebrew, sizeof wording.hebrew, "%d %s %04d%s", day, month.hebrew, year,
           is_after_sunset ? ", אחרי השקיעה" : "");
  return wording;
}
