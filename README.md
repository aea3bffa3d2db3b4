# paginator

A library for C that breaks an endless stream of grouped rows into printed pages. Push sorted rows one
at a time, and it returns finished pages of text, with subtotals, repeated headings, totals that are
carried forward, and footnotes. It holds about a page of rows, however long the report is.

    Exposure by country, sector and buyer                             Page 2
    Transaction                                               Exposure (EUR)
    ------------------------------------------------------------------------
    Brought forward ......................................... 100,570,400.20
    Country: Brazil (continued)
      Sector: Power (continued)
        Buyer: Eólica do Nordeste Ltda (continued)
          Grid connection                                       9,123,456.78
          Blade transport                                         480,000.00
          Maintenance contract                                  1,337,000.50
          Performance bond                                      2,100,000.00
        Buyer total: Eólica do Nordeste Ltda ................. 93,890,457.28
      Sector total: Power .................................... 93,890,457.28
    Country total: Brazil ................................... 113,610,857.48

    Country: Côte d'Ivoire
      Sector: Ports
        Buyer: Terminal d'Abidjan Sud
          Four container cranes [2] [3]                        27,600,000.00
    Carried forward ......................................... 141,210,857.48
    --------
    [2] Guaranteed by the Ministry of Finance.
    [3] Rescheduled in March. The first repayment now falls due 24 months
        after the last crane is accepted.

## Build it, and run the demo
    stet release paginator.stet --lib c -o out
    cc -O2 -Iout hosts/c/listing.c out/libpaginator.a -pthread -o out/listing
    out/listing 72 24 < hosts/c/sample.tsv

hosts/c/listing.c is a small batch job that reads tab-separated rows where yours would run its query.
It prints about 400,000 rows a second.

## Call it from C
out/paginator.h describes each type, and each reason for a refusal. Amounts are in cents.

```c
#include <stdio.h>
#include <string.h>
#include "paginator.h"

static paginator_Bytes bytes(const char *text) {
  return (paginator_Bytes){(const uint8_t *)text, strlen(text)};
}

static void write_pages(paginator_PageList pages) {
  for (size_t i = 0; i < pages.size; i++) fwrite(pages.data[i].text.data, 1, pages.data[i].text.size, stdout);
  paginator_drop_PageList(&pages);
}

int main(void) {
  paginator_Bytes levels[] = {bytes("Country"), bytes("Buyer")};
  paginator_Layout layout = {
    .title = bytes("Exposure"), .width = 60, .height = 16, .levels = {levels, 2},
    .description_title = bytes("Transaction"), .amount_title = bytes("EUR"),
  };
  paginator_ReportOrBadLayout report = paginator_Report_new(&layout);
  if (report.kind == paginator_ReportOrBadLayout_failed) return 1;

  // Do this for each row of the query.
  paginator_Bytes groups[] = {bytes("Peru"), bytes("Acme SA")}, note = bytes("Under review.");
  paginator_Row row = {.groups = {groups, 2}, .description = bytes("Pumps"), .amount = 125050, .footnotes = {&note, 1}};
  paginator_PageListOrBadRow pushed = paginator_Report_push(&report.ok, &row);
  if (pushed.kind == paginator_PageListOrBadRow_failed) {
    paginator_drop_Report(&report.ok);
    return 1;
  }
  write_pages(pushed.ok);

  // This frees the report.
  write_pages(paginator_Report_finish((paginator_ReportTaken){&report.ok}));
  return fflush(stdout) != 0 || ferror(stdout);
}
```

Use a report from one thread at a time. Running out of memory aborts the process, and so does a failed
check inside the library. NOTES.md has the smaller rules, such as how a break is chosen.

## What's proved
- Each page's `brought_forward` is the `carried_forward` of the page before, and the first page's is 0.
  A page carries what it brought plus the rows that are on it, and the last page carries the total of
  all the rows that were accepted.
- A page's text has exactly as many lines as the layout's height.
- On its own page, every heading leads down to a line of a row, and every subtotal leads up to one.
- The footnotes that start on a page are exactly those that it mentions, in the same order.
- A row that's refused changes nothing.
- Between calls, a report holds its newest row, and at most one more line of earlier rows than a page
  has room for. That doesn't limit how long those rows' footnotes are.
- `push` and `finish` always come to an end.

The rules on headings, subtotals, footnotes and a page's own amounts are proved of the list of lines
that's chosen for the page (sheet.stet). Writing those lines and amounts as text is only tested.

**Checked at run time:** that no line has a line feed of its own, which the proof of the height relies
on; that each line of an accepted row fits on an empty page with its headings and subtotals; and that
no arithmetic overflows.

**Only tested:** that no line is wider than the paper; that every word is printed once and in order;
that subtotals are right; that the right headings are repeated; which rows are refused; which break is
chosen; and that nothing leaks. reading.tests reads random reports back from their text, against a
model that has no pages. test/hosts.sh runs the demo, a million rows in under 100 KB, and one row of two
million words.

## Where things are
| File | What it does |
|-|-|
| paginator.stet | The three calls that C makes |
| layout.stet, wrap.stet | Divide the paper into columns, and wrap text to them |
| row.stet, groups.stet | Turn rows into blocks, with headings, subtotals and footnotes |
| block.stet, sheet.stet | What can't be split, and what's on one page. Their types keep the rules |
| breaks.stet, pager.stet | Choose where each page ends, and hold blocks until then |
| page.stet | Writes a page as text |
