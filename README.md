# paginator

A library for C that breaks an endless stream of grouped rows into printed pages. Push sorted rows one
at a time, and it returns finished pages of text, with subtotals, repeated headings, totals that are
carried forward, and footnotes. A row can have several amounts, side by side. The library holds
about a page of rows, however long the report is.

    Exposure by country, sector and buyer                             Page 2
    Transaction                                               Exposure (EUR)
    ------------------------------------------------------------------------
    Brought forward ......................................... 100,570,400.20
    Country: Brazil (continued)
      Sector: Power (continued)
        Buyer: Eólica do Nordeste Ltda (continued)
          Grid connection                                       9,123,456.78
          Blade transport                                         480,000.00
          Maintenance contract                                  1,337,000.50
          Performance bond                                      2,100,000.00
        Buyer total: Eólica do Nordeste Ltda ................. 93,890,457.28
      Sector total: Power .................................... 93,890,457.28
    Country total: Brazil ................................... 113,610,857.48

    Country: Côte d'Ivoire
      Sector: Ports
        Buyer: Terminal d'Abidjan Sud
          Four container cranes [2] [3]                        27,600,000.00
    Carried forward ......................................... 141,210,857.48
    --------
    [2] Guaranteed by the Ministry of Finance.
    [3] Rescheduled in March. The first repayment now falls due 24 months
        after the last crane is accepted.

## Build it, and run the demo
    stet release paginator.stet --lib c -o out
    cc -O2 -Iout hosts/c/listing.c out/libpaginator.a -pthread -o out/listing
    out/listing 72 24 < hosts/c/sample.tsv

hosts/c/listing.c is a small batch job that reads tab-separated rows where yours would run its query.
It prints about 400,000 rows a second. Each line has a country, a sector, a buyer, a description, an
amount in cents, and any footnotes.

Every line, including the last, must end with a line feed, or with a carriage return and a line feed. It
can't have a carriage return anywhere else. At a row that it can't print, the job names the row on
standard error, prints no report total, and exits with 1. Empty input is a report with no rows. One
byte order mark is skipped at the very start of the input, and anywhere else it's text.

Two kinds of damage can't be seen in the input, and may give a wrong total with an exit status of 0:
- **A file that's cut exactly at a line's end** passes as whole.
- **A tab inside a field** shifts the later fields, so part of a description can be taken for the amount,
  and the amount for a footnote.

For several amounts, set the columns from left to right, each with its width and title. A line then has
a field for each in place of its one amount, and an empty field means none.

    out/listing 80 20 --totalled 12 Limit --totalled 12 Drawn --totalled 10 Overdue \
      --not-totalled 6 "Cover %" < hosts/c/columns.tsv

The first page is:

    Exposure by country, sector and buyer                                     Page 1
    Transaction                              Limit         Drawn     Overdue   Cover
                                                                                   %
    --------------------------------------------------------------------------------

    Country: Brazil
      Sector: Mining
        Buyer: Serra Azul SA
          Conveyor systems            2,000,000.00  1,825,000.00           -   95.00
          Two ore crushers with
            spare parts [1]             750,000.00    640,050.25   12,500.00   90.00
          Less: share reinsured        -550,000.00   -493,010.05           -       -
        Buyer total: Serra Azul SA .. 2,200,000.00  1,972,040.20   12,500.00
      Sector total: Mining .......... 2,200,000.00  1,972,040.20   12,500.00
    Country total: Brazil ........... 2,200,000.00  1,972,040.20   12,500.00

    Carried forward ................. 2,200,000.00  1,972,040.20   12,500.00

    --------
    [1] Cover is suspended for new drawings.

## Call it from C
out/paginator.h describes each type, and each reason for a refusal. Amounts are in cents.

```c
#include <stdio.h>
#include <string.h>
#include "paginator.h"

static paginator_Bytes bytes(const char *text) {
  return (paginator_Bytes){(const uint8_t *)text, strlen(text)};
}

static void write_pages(paginator_PageList pages) {
  for (size_t i = 0; i < pages.size; i++) fwrite(pages.data[i].text.data, 1, pages.data[i].text.size, stdout);
  paginator_drop_PageList(&pages);
}

int main(void) {
  paginator_Bytes levels[] = {bytes("Country"), bytes("Buyer")};
  paginator_AmountColumn columns[] = {
    {.title = bytes("Drawn"), .width = 14, .is_totalled = true},
    {.title = bytes("Cover %"), .width = 7, .is_totalled = false},
  };
  paginator_Layout layout = {
    .title = bytes("Exposure"), .width = 60, .height = 16, .levels = {levels, 2},
    .description_title = bytes("Transaction"), .columns = {columns, 2},
  };
  paginator_ReportOrBadLayout report = paginator_Report_new(&layout);
  if (report.kind == paginator_ReportOrBadLayout_failed) return 1;

  // Do this for each row of the query.
  paginator_Bytes groups[] = {bytes("Peru"), bytes("Acme SA")}, note = bytes("Under review.");
  paginator_Decimal2OrNone amounts[] = {{.is_some = true, .value = 125050}, {.is_some = false}};
  paginator_Row row = {
    .groups = {groups, 2}, .description = bytes("Pumps"), .amounts = {amounts, 2}, .footnotes = {&note, 1},
  };
  paginator_PageListOrBadRow pushed = paginator_Report_push(&report.ok, &row);
  if (pushed.kind == paginator_PageListOrBadRow_failed) {
    paginator_drop_Report(&report.ok);
    return 1;
  }
  write_pages(pushed.ok);

  // This frees the report.
  write_pages(paginator_Report_finish((paginator_ReportTaken){&report.ok}));
  return fflush(stdout) != 0 || ferror(stdout);
}
```

Use a report from one thread at a time. Running out of memory aborts the process, and so does a failed
check inside the library. NOTES.md has the smaller rules, such as how a break is chosen.

## Shared footnotes
When a row has a footnote with the same text as one on the row before, it gets that footnote's mark, and
the page has the text once. That lasts for as long as each next row has the text, even into another
group. There's nothing to switch on.

      Pumps [1]                                   1.00
      Pipes [1]                                   1.00
      Cranes [1] [2]                              1.00
    ...
    --------
    [1] Under review.
    [2] Paid.

If the rows go on to another page, that page has the footnote too, under the same number. So a footnote
still starts on every page that mentions it, even below its own end from the page before.

Rows that share a long footnote can fill the page above its first line, and the rest of it runs on to
the next. But that costs more than an ordinary break between rows, so **a footnote that just fits under
one row can still be printed for each row.**

## What to watch for
- **Make a totalled column wide enough for its totals.** A column is 4 to 26 wide, counting the sign
  and commas, and 26 holds any amount. A row is refused if an amount or a running total wouldn't fit,
  even if a later row would bring the total back. The refusal gives the leftmost column at fault,
  counting from 0.
- **Sort the rows.** Rows that are out of order are accepted, and a group that comes back gets a second
  heading and a second subtotal.
- **Names are compared byte for byte.** "Acme" and "Acme " are two groups that print alike, each with
  part of the total, even if your database sorts them as equal. So are footnotes: "Late." and "Late. "
  aren't shared.
- **Text that looks like a mark or a heading is printed as it's given.** "see [1]" in a description
  seems to mention a footnote, and a line feed in a name can start what looks like a heading.
- **Memory grows with the size of a single row,** including its footnotes, and the library sets no
  limit on that. One unbroken word can take some 60 times its size.

## What's proved
These hold for any layout and any rows. All but the last three are about the text that `push` and
`finish` return.
- **Totals,** in each totalled column by itself. What a page prints as carried forward, the next prints
  as brought forward, and it's what the page brought plus the amounts of its rows. A page's
  `brought_forward` and `carried_forward` fields have the same totals, and 0 for any other column. The
  report's total is that of all the accepted rows, and is printed once, on the page with the last row.
  Each subtotal is the total of its group, which is a run of rows with the same names.
- **Size.** A page has exactly as many lines as the layout's height, and none is wider than its width.
- **Figures in the columns.** Each is printed whole, with at least two spaces or the dots before it, and
  ends at the right edge of its own column. A row has "-" where it has no amount. A line of totals has a
  figure in each totalled column and nothing in the others, has dots only before the first, and ends at
  the last.
- **Rows.** Each line of each accepted row is printed once and in order, under the headings of its own
  groups on that page. The amounts are on the row's last line, which may have only marks beside them,
  and may be on a later page than the description.
- **Headings and subtotals.** No page ends with a heading: a line of a row always follows. A subtotal is
  on the same page as the last line of its group's last row.
- **Footnotes.** A footnote starts once on each page that has its mark, and on no other. They start in
  the order that the page first mentions them, and each is printed in full, however far it runs on. So
  a page may have the end of a shared footnote from the page before, and then start it again.
- **Marks.** A row has one mark for each different footnote that it gave, apart from blank ones. If the
  last accepted row had a footnote with the same bytes, the mark is that one's, and otherwise it's the
  next number. A row's marks rise, and a number stands for the same text throughout the report.
- **Refusals.** A row is refused if one of the reasons in NOTES.md is true of it, and only then. The
  reason that's given is true, and a column that it names is the leftmost with that fault. A refused
  row changes nothing. Each line of an accepted row fits on an empty page with its headings, subtotals
  and the start of its footnotes.
- **Breaks.** Among the lines that are being held, a page ends at the cheapest break that fits, by the
  costs in NOTES.md, and at the latest if there's a tie. A break fits if the page's footnotes are whole,
  or if just the last runs on, its first line fits, and the last line of a row there has its mark. A page
  that has the end of a footnote may have no rows.
- **Memory and time.** Between calls, a report holds its newest row, and at most a page and one line of
  earlier rows. Their footnotes are held too, and there's no limit on those. `push` and `finish` never
  loop forever, but how long they take isn't proved.

proved.stet states the main rules as a reader would check them. contents.stet says what a whole report
has to hold, and showing.stet what it means for a page's text to show that.

**Where the proofs stop,** and what's only tested:
- **Wrapping.** The rules above are about titles, names, descriptions and footnotes once they've been
  wrapped into lines. It's proved that those lines fit, and the rest is only tested (wrap.tests,
  layout.tests and reading.tests): that they have every word in order, that none is blank or has a
  control character, that a figure in text is never divided if it would fit on a line by itself, and that
  each heading and subtotal has the right wording and at least one line.
  Wrapping also decides which footnotes are left out as blank, and which names are too long for a page.
- **Width** is proved as the sum of a line's words and spaces. A word in ASCII takes a column for each
  byte, and any other what the `unicode` library says. That the sum is the library's width for the
  whole line is only tested (measure.tests). A figure's place is measured in the same way.
- **Breaks.** The rule is proved of `Pager.next_sheet`, which makes every page. Three things are only
  tested: what kind of break each one is (between groups, between rows and so on), that enough rows are
  held to see the best one, and which line a footnote's mark goes on. model.tests compares random
  reports with a slow paginator that has all of the rows in hand.
- **Reports that share nothing.** That sharing changes none of their bytes is only tested, on the
  samples and on 5,000 rows (test/hosts.sh).
- **Layouts.** Which layouts are refused, the size that a refusal asks for, and that each column's
  title is above it, are only tested.
- **Calls from C.** That nothing leaks is only tested. test/hosts.sh runs the demo, a million rows in
  under 100 KB, one row of two million words, two that share 200,000 footnotes, and as many columns as
  the widest paper takes.
- **The small caller** is in C, so it's only tested. test/hosts.sh cuts its samples at every byte, puts a
  carriage return at every byte of one, and tries a byte order mark before good lines and bad.

**Checked at run time,** where a failure aborts the process: that no count of lines, pages or footnotes
overflows 64 bits; that indexes and widths are in range, as when a long word is cut; and that no single
character is wider than a line, which a test tries for every character. The proofs are about calls that
pass these checks.

## Where things are
| File | What it does |
|-|-|
| paginator.stet | The three calls that C makes |
| amounts.stet, grid.stet | Write and add up amounts, and line them up in their columns |
| layout.stet, wrap.stet, cutting.stet, measure.stet | Divide the paper into columns, and measure and wrap text to them |
| row.stet, groups.stet, refusals.stet, held.stet, grouper.stet | Turn rows into blocks, with headings, subtotals and footnotes |
| block.stet, sheet.stet | What can't be split, and what's on one page. Their types keep the rules |
| mentions.stet | Picks out the footnotes that a page doesn't have yet |
| fill.stet, breaks.stet, pager.stet | Choose where each page ends, and hold blocks until then |
| page.stet | Writes a page as text |
| contents.stet, showing.stet, proved.stet | Say what a report has to be. Only proofs use them |
| proofs/ | Lemmas, and the proofs that took a long search |
