// Prints a listing of exposure by country, sector and buyer.
//
//     listing WIDTH HEIGHT [--totalled WIDTH TITLE | --not-totalled WIDTH TITLE]... < rows.tsv
//
// Standard input stands in for a database cursor. Each line is a row, with tabs between its country,
// sector, buyer, description, amount in cents, and any footnotes. Pages are separated by form feeds.
//
// Each option sets a column of amounts, from left to right. A row then has a field for each in place of
// its one amount, and an empty field means that it has none there.
#define _POSIX_C_SOURCE 200809L
#include <errno.h>
#include <stdio.h>
#include <stdlib.h>
#include <string.h>
#include "paginator.h"

enum { COUNTRY, SECTOR, BUYER, DESCRIPTION, AMOUNTS };

typedef struct {
  paginator_AmountColumn *data;
  size_t size;
  bool are_set;  // Otherwise there's just the usual one, in which every row needs an amount.
} Columns;

// What's wrong with a row, or NULL if nothing is, and the column that's at fault, if one is.
typedef struct {
  const char *reason;
  const paginator_AmountColumn *column;
} Problem;

static paginator_Bytes bytes(const char *text) {
  return (paginator_Bytes){(const uint8_t *)text, strlen(text)};
}

static bool parse_number(const char *text, long long low, long long high, long long *number) {
  char *end;
  errno = 0;
  *number = strtoll(text, &end, 10);
  return errno == 0 && end != text && *end == '\0' && low <= *number && *number <= high;
}

// Reads three arguments: an option, a width and a title. The library checks the width.
static bool parse_column(char **args, paginator_AmountColumn *column) {
  long long width;
  bool is_totalled = strcmp(args[0], "--totalled") == 0;
  if (!is_totalled && strcmp(args[0], "--not-totalled") != 0) return false;
  if (!parse_number(args[1], INT64_MIN, INT64_MAX, &width)) return false;
  *column = (paginator_AmountColumn){.title = bytes(args[2]), .width = width, .is_totalled = is_totalled};
  return true;
}

// Writes the pages, and frees them.
static void write_pages(paginator_PageList pages) {
  for (size_t i = 0; i < pages.size; i++) {
    if (pages.data[i].number > 1) putchar('\f');
    fwrite(pages.data[i].text.data, 1, pages.data[i].text.size, stdout);
  }
  paginator_drop_PageList(&pages);
}

static void explain_layout(paginator_BadLayout problem) {
  if (problem.kind == paginator_BadLayout_too_narrow) {
    fprintf(stderr, "listing: a page needs at least %lld columns\n", (long long)problem.too_narrow);
  } else if (problem.kind == paginator_BadLayout_too_short) {
    fprintf(stderr, "listing: a page needs at least %lld lines\n", (long long)problem.too_short);
  } else if (problem.kind == paginator_BadLayout_bad_columns) {
    fprintf(stderr, "listing: each column has to be 4 to 26 wide, and at least one has to be totalled\n");
  } else {
    fprintf(stderr, "listing: a title isn't UTF-8\n");
  }
}

static Problem explain_row(paginator_BadRow problem, Columns columns) {
  switch (problem.kind) {
    case paginator_BadRow_wrong_group_count: return (Problem){.reason = "it doesn't have a name for each level"};
    case paginator_BadRow_not_utf8: return (Problem){.reason = "its text isn't UTF-8"};
    case paginator_BadRow_names_too_long: return (Problem){.reason = "its headings leave no room for it on a page"};
    case paginator_BadRow_wrong_amount_count: return (Problem){.reason = "it doesn't have an entry for each column"};
    case paginator_BadRow_amount_too_wide:
      return (Problem){"its amount is too wide", &columns.data[problem.amount_too_wide]};
    case paginator_BadRow_total_too_large:
      return (Problem){"it would make a total too large", &columns.data[problem.total_too_large]};
  }
  abort();
}

// Reads a field for each column into `amounts`.
static Problem parse_amounts(const paginator_Bytes *fields, Columns columns, paginator_Decimal2OrNone *amounts) {
  for (size_t i = 0; i < columns.size; i++) {
    long long cents = 0;
    bool is_none = columns.are_set && fields[i].size == 0;
    if (!is_none && !parse_number((const char *)fields[i].data, INT64_MIN, INT64_MAX, &cents)) {
      return (Problem){"its amount isn't a whole number of cents that fits in 64 bits", &columns.data[i]};
    }
    amounts[i] = (paginator_Decimal2OrNone){.is_some = !is_none, .value = cents};
  }
  return (Problem){0};
}

// Pushes one line of input, which has at least a byte.
static Problem push_line(paginator_Report *report, Columns columns, char *line, size_t size) {
  bool is_finished = line[size - 1] == '\n';
  if (is_finished) {
    line[--size] = '\0';
    if (size > 0 && line[size - 1] == '\r') line[--size] = '\0';
  }
  if (memchr(line, '\r', size)) return (Problem){.reason = "it has a carriage return that isn't part of a CR LF"};
  if (!is_finished) return (Problem){.reason = "it has no line feed, so the input may be cut short"};
  if (strlen(line) != size) return (Problem){.reason = "it has a zero byte"};

  size_t count = 1, first_footnote = AMOUNTS + columns.size;
  for (size_t i = 0; i < size; i++) count += line[i] == '\t';
  if (count <= AMOUNTS) return (Problem){.reason = "it has fewer than five fields"};
  if (count < first_footnote) return (Problem){.reason = "it doesn't have a field for each column"};

  paginator_Bytes *fields = calloc(count, sizeof *fields);
  paginator_Decimal2OrNone *amounts = malloc(columns.size * sizeof *amounts);
  Problem problem = {.reason = "there isn't enough memory for it"};
  if (fields && amounts) {
    for (size_t i = 0; i < count; i++) {
      line[strcspn(line, "\t")] = '\0';
      fields[i] = bytes(line);
      line += fields[i].size + 1;
    }
    problem = parse_amounts(fields + AMOUNTS, columns, amounts);
  }

  if (!problem.reason) {
    paginator_Row row = {
      .groups = {fields, BUYER + 1},
      .description = fields[DESCRIPTION],
      .amounts = {amounts, columns.size},
      .footnotes = {fields + first_footnote, count - first_footnote},
    };
    paginator_PageListOrBadRow pushed = paginator_Report_push(report, &row);
    if (pushed.kind == paginator_PageListOrBadRow_ok) write_pages(pushed.ok);
    else problem = explain_row(pushed.failed, columns);
  }

  free(amounts);
  free(fields);
  return problem;
}

static void report_problem(long long number, Problem problem, Columns columns) {
  fprintf(stderr, "listing: can't print row %lld: %s", number, problem.reason);
  if (problem.column && columns.are_set) {
    fprintf(stderr, " (column %td, %s)", problem.column - columns.data + 1, (const char *)problem.column->title.data);
  }
  fputc('\n', stderr);
}

// Returns the size of the byte order mark that `text` begins with, or 0 if it has none.
static ssize_t byte_order_mark_size(const char *text) { return strncmp(text, "\xef\xbb\xbf", 3) == 0 ? 3 : 0; }

// Stops at the first bad row, since a listing without it would have the wrong totals.
static bool push_input(paginator_Report *report, Columns columns) {
  char *line = NULL;
  size_t capacity = 0;
  ssize_t size;
  long long number = 0;
  Problem problem = {0};
  while (!problem.reason && !ferror(stdout) && (size = getline(&line, &capacity, stdin)) >= 0) {
    number++;
    ssize_t skipped = number == 1 ? byte_order_mark_size(line) : 0;
    if (size > skipped) problem = push_line(report, columns, line + skipped, (size_t)(size - skipped));
  }

  if (problem.reason) report_problem(number, problem, columns);
  else if (!ferror(stdout) && !feof(stdin)) perror("listing: can't read the rows");
  free(line);
  return !problem.reason && feof(stdin);
}

// Returns the exit status.
static int print_listing(uint16_t width, uint16_t height, Columns columns) {
  paginator_Bytes levels[] = {bytes("Country"), bytes("Sector"), bytes("Buyer")};
  paginator_Layout layout = {
    .title = bytes("Exposure by country, sector and buyer"),
    .width = width,
    .height = height,
    .levels = {levels, sizeof levels / sizeof *levels},
    .description_title = bytes("Transaction"),
    .columns = {columns.data, columns.size},
  };
  paginator_ReportOrBadLayout report = paginator_Report_new(&layout);
  if (report.kind == paginator_ReportOrBadLayout_failed) {
    explain_layout(report.failed);
    return 2;
  }

  bool is_complete = push_input(&report.ok, columns);
  if (is_complete) write_pages(paginator_Report_finish((paginator_ReportTaken){&report.ok}));
  else paginator_drop_Report(&report.ok);

  if (fflush(stdout) != 0 || ferror(stdout)) {
    fprintf(stderr, "listing: can't write the pages\n");
    return 1;
  }
  return is_complete ? 0 : 1;
}

static int usage(void) {
  fprintf(stderr,
          "usage: listing WIDTH HEIGHT [COLUMN]... < rows.tsv, where each size is at most 65535\n"
          "A COLUMN is --totalled WIDTH TITLE, or --not-totalled WIDTH TITLE\n");
  return 2;
}

int main(int argc, char **argv) {
  long long width, height;
  if (argc < 3 || argc % 3 != 0 || !parse_number(argv[1], 0, UINT16_MAX, &width)
      || !parse_number(argv[2], 0, UINT16_MAX, &height)) {
    return usage();
  }

  if (argc == 3) {
    paginator_AmountColumn usual = {.title = bytes("Exposure (EUR)"), .width = 26, .is_totalled = true};
    return print_listing((uint16_t)width, (uint16_t)height, (Columns){.data = &usual, .size = 1});
  }

  Columns columns = {.size = (size_t)(argc - 3) / 3, .are_set = true};
  columns.data = calloc(columns.size, sizeof *columns.data);
  if (!columns.data) {
    perror("listing: can't set the columns");
    return 1;
  }

  size_t parsed = 0;
  while (parsed < columns.size && parse_column(argv + 3 + 3 * parsed, &columns.data[parsed])) parsed++;
  int status = parsed == columns.size ? print_listing((uint16_t)width, (uint16_t)height, columns) : usage();
  free(columns.data);
  return status;
}
