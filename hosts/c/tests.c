// Tests what only a caller in C can see: who owns memory, and how much of it a long report takes.
#include <stdio.h>
#include <stdlib.h>
#include <string.h>
#include "paginator.h"

#define EXPECT(condition) \
  do { \
    if (!(condition)) { \
      fprintf(stderr, "tests.c:%d: failed: %s\n", __LINE__, #condition); \
      exit(1); \
    } \
  } while (0)

// An allocator that counts the library's bytes. Each block's size is kept in front of it.
typedef union {
  size_t size;
  max_align_t alignment;
} Prefix;

static size_t bytes_in_use, most_bytes_in_use;

static void *resize(void *block, size_t size) {
  Prefix *prefix = block ? (Prefix *)block - 1 : NULL;
  bytes_in_use += size - (prefix ? prefix->size : 0);
  if (bytes_in_use > most_bytes_in_use) most_bytes_in_use = bytes_in_use;
  prefix = realloc(prefix, sizeof *prefix + size);
  EXPECT(prefix);
  prefix->size = size;
  return prefix + 1;
}

static void *allocate(size_t size) { return resize(NULL, size); }
static void *allocate_zeros(size_t size) { return memset(allocate(size), 0, size); }

static void release(void *block) {
  if (!block) return;
  Prefix *prefix = (Prefix *)block - 1;
  bytes_in_use -= prefix->size;
  free(prefix);
}

static paginator_Bytes bytes(const char *text) {
  return (paginator_Bytes){(const uint8_t *)text, strlen(text)};
}

static paginator_Report new_report(uint16_t height) {
  paginator_Bytes levels[] = {bytes("Country"), bytes("Buyer")};
  paginator_AmountColumn column = {.width = 26, .is_totalled = true};
  paginator_Layout layout = {.width = 80, .height = height, .levels = {levels, 2}, .columns = {&column, 1}};
  paginator_ReportOrBadLayout made = paginator_Report_new(&layout);
  EXPECT(made.kind == paginator_ReportOrBadLayout_ok);
  return made.ok;
}

static paginator_PageListOrBadRow push(paginator_Report *report, const char *country, const char *buyer,
                                       const char *description, int64_t cents, const char *footnote) {
  paginator_Bytes groups[] = {bytes(country), bytes(buyer)}, note = bytes(footnote);
  paginator_Decimal2OrNone amount = {.is_some = true, .value = cents};
  paginator_Row row = {{groups, 2}, bytes(description), {&amount, 1}, {&note, 1}};
  return paginator_Report_push(report, &row);
}

static bool contains(paginator_Text text, const char *part) {
  for (size_t at = 0; at + strlen(part) <= text.size; at++) {
    if (memcmp(text.data + at, part, strlen(part)) == 0) return true;
  }
  return false;
}

static void test_buffers_may_be_reused(void) {
  paginator_Report report = new_report(60);
  char buffer[] = "Peru";
  EXPECT(push(&report, buffer, buffer, buffer, 150, buffer).kind == paginator_PageListOrBadRow_ok);
  strcpy(buffer, "????");

  paginator_PageList pages = paginator_Report_finish((paginator_ReportTaken){&report});
  EXPECT(pages.size == 1 && pages.data[0].carried_forward.data[0] == 150);
  EXPECT(contains(pages.data[0].text, "Peru [1]") && !contains(pages.data[0].text, "?"));
  paginator_drop_PageList(&pages);
}

static void test_bad_rows_are_refused_and_a_report_may_be_abandoned(void) {
  paginator_Report report = new_report(60);
  EXPECT(push(&report, "Peru", "Acme", "Pumps", INT64_MAX, "").kind == paginator_PageListOrBadRow_ok);

  paginator_PageListOrBadRow latin1 = push(&report, "C\xf4te", "Acme", "Pumps", 0, "");
  EXPECT(latin1.kind == paginator_PageListOrBadRow_failed && latin1.failed.kind == paginator_BadRow_not_utf8);
  paginator_PageListOrBadRow large = push(&report, "Togo", "Acme", "Pumps", 1, "");
  EXPECT(large.kind == paginator_PageListOrBadRow_failed && large.failed.kind == paginator_BadRow_total_too_large);
  paginator_PageListOrBadRow empty = paginator_Report_push(&report, &(paginator_Row){0});
  EXPECT(empty.kind == paginator_PageListOrBadRow_failed && empty.failed.kind == paginator_BadRow_wrong_group_count);

  paginator_drop_Report(&report);
}

static void test_a_page_has_a_total_for_each_column(void) {
  paginator_AmountColumn columns[] = {{bytes("Rate"), 6, false}, {bytes("A"), 6, true}, {bytes("B"), 6, true}};
  paginator_Layout layout = {.width = 50, .height = 8, .columns = {columns, 3}};
  paginator_ReportOrBadLayout made = paginator_Report_new(&layout);
  EXPECT(made.kind == paginator_ReportOrBadLayout_ok);
  memset(columns, 0, sizeof columns);

  // The value in an entry that has none is ignored.
  paginator_Decimal2OrNone amounts[] = {{true, 9500}, {false, INT64_MAX}, {true, 99999}};
  paginator_Row row = {.amounts = {amounts, 3}};
  EXPECT(paginator_Report_push(&made.ok, &row).kind == paginator_PageListOrBadRow_ok);
  paginator_PageListOrBadRow again = paginator_Report_push(&made.ok, &row);
  EXPECT(again.kind == paginator_PageListOrBadRow_failed && again.failed.kind == paginator_BadRow_total_too_large);
  EXPECT(again.failed.total_too_large == 2);

  paginator_PageList pages = paginator_Report_finish((paginator_ReportTaken){&made.ok});
  EXPECT(pages.size == 1 && pages.data[0].brought_forward.size == 3 && pages.data[0].carried_forward.size == 3);
  const int64_t *carried = pages.data[0].carried_forward.data;
  EXPECT(carried[0] == 0 && carried[1] == 0 && carried[2] == 99999);
  paginator_drop_PageList(&pages);
}

typedef struct {
  int64_t number, carried_forward;
} LastPage;

// Checks that the pages go on from `last`, makes that the last of them, and frees them.
static void check_pages(paginator_PageList pages, LastPage *last) {
  for (size_t i = 0; i < pages.size; i++) {
    paginator_Page page = pages.data[i];
    size_t lines = 0;
    for (size_t at = 0; at < page.text.size; at++) lines += page.text.data[at] == '\n';
    EXPECT(lines == 60 && page.number == last->number + 1 && page.brought_forward.data[0] == last->carried_forward);
    last->number = page.number;
    last->carried_forward = page.carried_forward.data[0];
  }
  paginator_drop_PageList(&pages);
}

// Half of the rows are one buyer's, so that holding a whole group would show.
static void test_a_million_rows_take_little_memory(void) {
  enum { ROWS = 1000000 };
  paginator_Report report = new_report(60);
  LastPage last = {0};
  int64_t total = 0;
  for (int64_t i = 0; i < ROWS; i++) {
    char country[32], buyer[32];
    long long key = i < ROWS / 2 ? 0 : i;
    snprintf(country, sizeof country, "%lld", key / 5000);
    snprintf(buyer, sizeof buyer, "%lld", key / 7);
    const char *description = i % 5 ? "Pumps" : "Two ore crushers with spare parts, installation and training";
    int64_t cents = i * 7919 % 100000003 - 1000000;
    total += cents;

    paginator_PageListOrBadRow pushed = push(&report, country, buyer, description, cents, i % 11 ? "" : "a\nb\nc");
    EXPECT(pushed.kind == paginator_PageListOrBadRow_ok);
    check_pages(pushed.ok, &last);
  }

  check_pages(paginator_Report_finish((paginator_ReportTaken){&report}), &last);
  EXPECT(last.carried_forward == total);
  printf("%lld pages took at most %zu bytes\n", (long long)last.number, most_bytes_in_use);
  EXPECT(0 < most_bytes_in_use && most_bytes_in_use < 100000);
}

// Half of a tall page is one footnote, so that a copy of it for each row would show.
static void test_rows_that_share_a_footnote_hold_it_once(void) {
  enum { HEIGHT = 2000 };
  char note[HEIGHT + 1] = "";
  for (int line = 0; line < HEIGHT / 2; line++) strcat(note, "a\n");
  paginator_Report report = new_report(HEIGHT);
  most_bytes_in_use = 0;
  for (int i = 0; i < HEIGHT / 4; i++) {
    paginator_PageListOrBadRow pushed = push(&report, "Peru", "Acme", "Pumps", 1, note);
    EXPECT(pushed.kind == paginator_PageListOrBadRow_ok && pushed.ok.size == 0);
  }

  paginator_PageList pages = paginator_Report_finish((paginator_ReportTaken){&report});
  EXPECT(pages.size == 1 && contains(pages.data[0].text, "[1] a") && !contains(pages.data[0].text, "[2]"));
  paginator_drop_PageList(&pages);
  EXPECT(most_bytes_in_use < 1000000);
}

// Any later row could end a page whose footnote runs on, so waiting for the last of them would show.
static void test_rows_under_a_footnote_that_runs_on_take_little_memory(void) {
  enum { ROWS = 100000, LINES = 70 };
  char note[2 * LINES + 1] = "";
  for (int line = 0; line < LINES; line++) strcat(note, "a\n");
  paginator_Report report = new_report(60);
  LastPage last = {0};
  most_bytes_in_use = 0;
  for (int i = 0; i < ROWS; i++) {
    paginator_PageListOrBadRow pushed = push(&report, "Peru", "Acme", "Pumps", 1, note);
    EXPECT(pushed.kind == paginator_PageListOrBadRow_ok);
    check_pages(pushed.ok, &last);
    EXPECT(i - last.carried_forward < 60);
  }

  check_pages(paginator_Report_finish((paginator_ReportTaken){&report}), &last);
  EXPECT(last.carried_forward == ROWS && last.number < ROWS / 10);
  EXPECT(most_bytes_in_use < 100000);
}

int main(void) {
  static const paginator_Allocator counting = {allocate, allocate_zeros, resize, release};
  paginator_use_allocator(&counting);

  test_buffers_may_be_reused();
  test_bad_rows_are_refused_and_a_report_may_be_abandoned();
  test_a_page_has_a_total_for_each_column();
  test_a_million_rows_take_little_memory();
  test_rows_that_share_a_footnote_hold_it_once();
  test_rows_under_a_footnote_that_runs_on_take_little_memory();
  EXPECT(bytes_in_use == 0);
}
