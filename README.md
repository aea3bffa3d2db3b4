# paginator

This is a library that C programs call to print long listings, such as an insurer's exposure by country,
sector and buyer. You push sorted rows one at a time, and it returns finished pages of text. It adds
subtotals, repeats the headings of groups that continue, carries totals from page to page, and makes
room for footnotes. It holds about a page of rows, however long the report is.

## Print a listing
The library comes with a small caller, hosts/c/listing.c, which reads rows from standard input where
your program would run its query. Build both from this folder:

    stet release paginator.stet --lib c -o out
    cc -O2 -Iout hosts/c/listing.c out/libpaginator.a -pthread -o out/listing

Each line of input has a country, a sector, a buyer, a description, an amount in cents and any
footnotes, with tabs between them. This prints four rows on paper that's 68 wide and 16 tall:

    {
      printf 'Chile\tPower\tAcme\tPumps\t125050\tUnder review.\n'
      printf 'Chile\tPower\tAcme\tPipes\t40000\tUnder review.\n'
      printf 'Chile\tPower\tAcme\tCranes\t9900000\n'
      printf 'Chile\tPower\tAcme\tLess: share reinsured\t-2500000\n'
    } | out/listing 68 16

It gives two pages, with a form feed between them:

    Exposure by country, sector and buyer                         Page 1
    Transaction                                           Exposure (EUR)
    --------------------------------------------------------------------

    Country: Chile
      Sector: Power
        Buyer: Acme
          Pumps [1]                                             1,250.50
          Pipes [1]                                               400.00
    Carried forward ........................................... 1,650.50




    --------
    [1] Under review.
    Exposure by country, sector and buyer                         Page 2
    Transaction                                           Exposure (EUR)
    --------------------------------------------------------------------
    Brought forward ........................................... 1,650.50
    Country: Chile (continued)
      Sector: Power (continued)
        Buyer: Acme (continued)
          Cranes                                               99,000.00
          Less: share reinsured                               -25,000.00
        Buyer total: Acme .................................... 75,650.50
      Sector total: Power .................................... 75,650.50
    Country total: Chile ..................................... 75,650.50

    Report total ............................................. 75,650.50

For a longer listing, run `out/listing 72 24 < hosts/c/sample.tsv`. The small caller prints about
400,000 rows a second.

### Several amounts
To print amounts side by side, set the columns from left to right, each with its width and title. A line
then has a field for each column in place of its one amount, and an empty field means none.

    printf 'Peru\tPorts\tCallao SA\tCranes\t200000000\t\t9500\n' \
      | out/listing 72 15 --totalled 12 Limit --totalled 10 Overdue --not-totalled 7 "Cover %"

That prints:

    Exposure by country, sector and buyer                             Page 1
    Transaction                                   Limit     Overdue  Cover %
    ------------------------------------------------------------------------

    Country: Peru
      Sector: Ports
        Buyer: Callao SA
          Cranes                           2,000,000.00           -    95.00
        Buyer total: Callao SA ........... 2,000,000.00        0.00
      Sector total: Ports ................ 2,000,000.00        0.00
    Country total: Peru .................. 2,000,000.00        0.00

    Report total ......................... 2,000,000.00        0.00

### Bad input
Every line, including the last, must end with a line feed, or with a carriage return and a line feed. It
can't have a carriage return anywhere else. At a row that it can't print, the small caller names the row
on standard error, prints no report total, and exits with 1. Empty input is a report with no rows. One
byte order mark is skipped at the very start of the input, and anywhere else it's text.

Two kinds of damage can't be seen in the input, and may give a wrong total with an exit status of 0:
- **A file that's cut exactly at a line's end** passes as whole.
- **A tab inside a field** shifts the later fields, so part of a description can be taken for the amount,
  and the amount for a footnote.

## Call it from C
The build writes out/paginator.h, which describes each type and each reason for a refusal. Amounts are in
cents. This program prints a report of one row:

```c
#include <stdio.h>
#include <string.h>
#include "paginator.h"

static paginator_Bytes bytes(const char *text) {
  return (paginator_Bytes){(const uint8_t *)text, strlen(text)};
}

static void write_pages(paginator_PageList pages) {
  for (size_t i = 0; i < pages.size; i++) fwrite(pages.data[i].text.data, 1, pages.data[i].text.size, stdout);
  paginator_drop_PageList(&pages);
}

int main(void) {
  paginator_Bytes levels[] = {bytes("Country"), bytes("Buyer")};
  paginator_AmountColumn columns[] = {
    {.title = bytes("Drawn"), .width = 14, .is_totalled = true},
    {.title = bytes("Cover %"), .width = 7, .is_totalled = false},
  };
  paginator_Layout layout = {
    .title = bytes("Exposure"), .width = 60, .height = 16, .levels = {levels, 2},
    .description_title = bytes("Transaction"), .columns = {columns, 2},
  };
  paginator_ReportOrBadLayout report = paginator_Report_new(&layout);
  if (report.kind == paginator_ReportOrBadLayout_failed) return 1;

  // Do this for each row of the query.
  paginator_Bytes groups[] = {bytes("Peru"), bytes("Acme SA")}, note = bytes("Under review.");
  paginator_Decimal2OrNone amounts[] = {{.is_some = true, .value = 125050}, {.is_some = false}};
  paginator_Row row = {
    .groups = {groups, 2}, .description = bytes("Pumps"), .amounts = {amounts, 2}, .footnotes = {&note, 1},
  };
  paginator_PageListOrBadRow pushed = paginator_Report_push(&report.ok, &row);
  if (pushed.kind == paginator_PageListOrBadRow_failed) {
    paginator_drop_Report(&report.ok);
    return 1;
  }
  write_pages(pushed.ok);

  // This frees the report.
  write_pages(paginator_Report_finish((paginator_ReportTaken){&report.ok}));
  return fflush(stdout) != 0 || ferror(stdout);
}
```

NOTES.md has the smaller rules, such as how a break is chosen.

## Shared footnotes
When a row has a footnote with the same text as one on the row before, it gets that footnote's mark, and
the page has the text once. That lasts for as long as each next row has the text, even into another
group. If the rows go on to another page, that page has the footnote too, under the same number.

Rows that share a long footnote can fill the page above its first line, and the rest of it runs on to
the next. But that costs more than an ordinary break between rows, so **a footnote that just fits under
one row can still be printed for each row.**

## What to watch for
- **Make a totalled column wide enough for its totals.** A column is 4 to 26 wide, counting the sign
  and commas, and 26 holds any amount. A row is refused if an amount or a running total wouldn't fit,
  even if a later row would bring the total back. The refusal gives the leftmost column at fault,
  counting from 0.
- **Sort the rows.** Rows that are out of order are accepted, and a group that comes back gets a second
  heading and a second subtotal.
- **Names are compared byte for byte.** "Acme" and "Acme " are two groups that print alike, each with
  part of the total, even if your database sorts them as equal. Footnotes are compared in the same way,
  so "Late." and "Late. " aren't shared.
- **Text that looks like a mark or a heading is printed as it's given.** "see [1]" in a description
  seems to mention a footnote, and a line feed in a name can start what looks like a heading.
- **Memory grows with the size of a single row,** including its footnotes, and the library sets no
  limit on that. On the smallest paper, one unbroken word can take 30 times its size or more.
- **A held page's memory grows too,** with the paper's size, its columns and its footnotes. A footnote is
  held as it was given, including any spaces that aren't printed.
- **Leave enough stack.** Calls need what `paginator_stet_stack` in paginator.h asks for, on top of your
  program's own. On a thread with 74 KB, one word that has to be cut aborts the process, though a short
  row works on 16 KB.
- **Running out of memory aborts the process,** and so does a failed check inside the library.
- **Use a report from one thread at a time.**

## What's proved, and what's only tested
These are proved for any layout and any rows, of text that has been wrapped into lines. proved.stet
states the main ones as a reader would check them.
- **Totals.** What one page carries forward, the next brings forward. That total, each subtotal and the
  report's total are the sums of their own rows, in each totalled column.
- **Size.** A page has exactly as many lines as the paper, and none is too wide. Each amount and total
  is whole, and ends at the right edge of its column.
- **Rows.** Each line of an accepted row is printed once and in order, under its own groups' headings.
  No page ends with a heading, and a subtotal is on the page where its group's last row ends.
- **Footnotes.** Each mark leads to the text that its row gave. That footnote starts once on each page
  that has the mark, and is printed in full.
- **Refusals.** A row is refused exactly when one of the reasons in NOTES.md is true of it. The reason
  that's given is true, and a refused row changes nothing.
- **Breaks.** Among the lines that are being held, a page ends at the cheapest break that fits, by the
  costs in NOTES.md.
- **Memory and time.** Between calls, a report holds its newest row, and at most a page and one line of
  earlier rows, along with their footnotes. `push` and `finish` never loop forever.

These are only tested:
- **Wrapping** keeps every word in order, leaves no line blank or with a control character, and doesn't
  divide a figure that fits a line. It also gives headings and subtotals their wording, and decides which
  footnotes are blank and which names are too long.
- **Width,** which the proofs take as the sum of a line's words and spaces, agrees with the `unicode`
  library's width for the whole line.
- **Breaks** are each priced as the right kind, enough rows are held to see the best one, and each mark
  goes on the right line. model.tests compares random reports with a slow paginator.
- **Layouts** are refused for the right reasons, and each column's title is above it.
- **Calls from C** leak nothing, and print a million rows in under 100 KB.
- **The small caller** reads its input as described above. test/hosts.sh cuts its samples at every byte.

Some things are checked as the library runs, and the proofs are about calls that pass those checks. No
count may overflow 64 bits, indexes and widths have to be in range, and what can't be cut has to fit a
line.

To check a change, run `stet prove --thorough`, and then `stet test --thorough --scripts`.

## Where things are
These files make the pages, in about the order that a row meets them. The tests of x.stet are in x.tests.

| File | What it does |
|-|-|
| paginator.stet | Has the three calls that C makes |
| layout.stet | Checks the layout, and words the titles and the groups' labels |
| grouper.stet | Takes each row through the three steps below |
| refusals.stet, row.stet | Decide whether a row is accepted, and wrap it and number its footnotes |
| groups.stet | Finds where groups begin and end, and keeps their totals |
| held.stet, block.stet | Turn a row into blocks, which no page break can split |
| pager.stet, breaks.stet | Hold blocks until a page is full, and choose where it ends |
| fill.stet, mentions.stet | Count how full a page would be, and which footnotes it has |
| sheet.stet, page.stet | Put blocks on a page, and write it as text |

These support them:

| File | What it does |
|-|-|
| amounts.stet, grid.stet | Write and add up amounts, and line them up in their columns |
| measure.stet, wrap.stet, cutting.stet | Measure text, wrap it, and cut words that are too long |
| contents.stet, showing.stet, proved.stet | Say what a report has to be. Only proofs use them |
| proofs/ | Has lemmas, and the proofs that took a long search |
| deals.tests, reading.tests, model.tests | Make random reports, read them back, and check their breaks |
| hosts/c/, test/hosts.sh | Have the small caller, its samples, and the tests that call from C |
