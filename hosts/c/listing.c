// Prints a listing of exposure by country, sector and buyer.
//
//     listing WIDTH HEIGHT < rows.tsv
//
// Standard input stands in for a database cursor. Each line is a row, with tabs between its country,
// sector, buyer, description, amount in cents, and any footnotes. Pages are separated by form feeds.
#define _POSIX_C_SOURCE 200809L
#include <errno.h>
#include <stdio.h>
#include <stdlib.h>
#include <string.h>
#include "paginator.h"

enum { COUNTRY, SECTOR, BUYER, DESCRIPTION, CENTS, FOOTNOTES };

static paginator_Bytes bytes(const char *text) {
  return (paginator_Bytes){(const uint8_t *)text, strlen(text)};
}

static bool parse_number(const char *text, long long low, long long high, long long *number) {
  char *end;
  errno = 0;
  *number = strtoll(text, &end, 10);
  return errno == 0 && end != text && *end == '\0' && low <= *number && *number <= high;
}

// Writes the pages, and frees them.
static void write_pages(paginator_PageList pages) {
  for (size_t i = 0; i < pages.size; i++) {
    if (pages.data[i].number > 1) putchar('\f');
    fwrite(pages.data[i].text.data, 1, pages.data[i].text.size, stdout);
  }
  paginator_drop_PageList(&pages);
}

static void explain_layout(paginator_BadLayout problem) {
  if (problem.kind == paginator_BadLayout_too_narrow) {
    fprintf(stderr, "listing: a page needs at least %lld columns\n", (long long)problem.too_narrow);
  } else if (problem.kind == paginator_BadLayout_too_short) {
    fprintf(stderr, "listing: a page needs at least %lld lines\n", (long long)problem.too_short);
  } else {
    fprintf(stderr, "listing: a title isn't UTF-8\n");
  }
}

static const char *explain_row(paginator_BadRow problem) {
  switch (problem.kind) {
    case paginator_BadRow_wrong_group_count: return "it doesn't have a name for each level";
    case paginator_BadRow_not_utf8: return "its text isn't UTF-8";
    case paginator_BadRow_names_too_long: return "its headings leave no room for it on a page";
    case paginator_BadRow_total_too_large: return "it would make a total too large";
    case paginator_BadRow_wrong_amount_count: return "it doesn't have an entry for each column";
    case paginator_BadRow_amount_too_wide: return "its amount is too wide";
  }
  abort();
}

// Pushes one line of input, and returns NULL, or else what's wrong with it.
static const char *push_line(paginator_Report *report, char *line, size_t size) {
  if (size > 0 && line[size - 1] == '\n') line[--size] = '\0';
  if (size > 0 && line[size - 1] == '\r') line[--size] = '\0';
  if (strlen(line) != size) return "it has a zero byte";

  size_t count = 1;
  for (size_t i = 0; i < size; i++) count += line[i] == '\t';
  if (count < FOOTNOTES) return "it has fewer than five fields";

  paginator_Bytes *fields = calloc(count, sizeof *fields);
  if (!fields) return "there isn't enough memory for it";
  for (size_t i = 0; i < count; i++) {
    line[strcspn(line, "\t")] = '\0';
    fields[i] = bytes(line);
    line += fields[i].size + 1;
  }

  const char *problem = NULL;
  long long cents;
  if (parse_number((const char *)fields[CENTS].data, INT64_MIN, INT64_MAX, &cents)) {
    paginator_Row row = {
      .groups = {fields, BUYER + 1},
      .description = fields[DESCRIPTION],
      .amounts = {&(paginator_Decimal2OrNone){.is_some = true, .value = cents}, 1},
      .footnotes = {fields + FOOTNOTES, count - FOOTNOTES},
    };
    paginator_PageListOrBadRow pushed = paginator_Report_push(report, &row);
    if (pushed.kind == paginator_PageListOrBadRow_ok) write_pages(pushed.ok);
    else problem = explain_row(pushed.failed);
  } else {
    problem = "its amount isn't a whole number of cents that fits in 64 bits";
  }

  free(fields);
  return problem;
}

// Stops at the first bad row, since a listing without it would have the wrong totals.
static bool push_input(paginator_Report *report) {
  char *line = NULL;
  size_t capacity = 0;
  ssize_t size;
  long long number = 0;
  const char *problem = NULL;
  while (!problem && !ferror(stdout) && (size = getline(&line, &capacity, stdin)) >= 0) {
    number++;
    problem = push_line(report, line, (size_t)size);
  }

  if (problem) fprintf(stderr, "listing: can't print row %lld: %s\n", number, problem);
  else if (!ferror(stdout) && !feof(stdin)) perror("listing: can't read the rows");
  free(line);
  return !problem && feof(stdin);
}

int main(int argc, char **argv) {
  long long width, height;
  if (argc != 3 || !parse_number(argv[1], 0, UINT16_MAX, &width)
      || !parse_number(argv[2], 0, UINT16_MAX, &height)) {
    fprintf(stderr, "usage: listing WIDTH HEIGHT < rows.tsv, where each size is at most 65535\n");
    return 2;
  }

  paginator_Bytes levels[] = {bytes("Country"), bytes("Sector"), bytes("Buyer")};
  paginator_Layout layout = {
    .title = bytes("Exposure by country, sector and buyer"),
    .width = (uint16_t)width,
    .height = (uint16_t)height,
    .levels = {levels, sizeof levels / sizeof *levels},
    .description_title = bytes("Transaction"),
    .columns = {&(paginator_AmountColumn){bytes("Exposure (EUR)"), 26, true}, 1},
  };
  paginator_ReportOrBadLayout report = paginator_Report_new(&layout);
  if (report.kind == paginator_ReportOrBadLayout_failed) {
    explain_layout(report.failed);
    return 2;
  }

  bool is_complete = push_input(&report.ok);
  if (is_complete) write_pages(paginator_Report_finish((paginator_ReportTaken){&report.ok}));
  else paginator_drop_Report(&report.ok);

  if (fflush(stdout) != 0 || ferror(stdout)) {
    fprintf(stderr, "listing: can't write the pages\n");
    return 1;
  }
  return is_complete ? 0 : 1;
}
