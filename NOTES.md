# Notes

## Rules that must always hold
1. In every totalled column, the amount carried forward from a page is the amount brought forward on
   the next, to the cent, and it's that column's total of the rows that have been printed so far. Each
   subtotal is the total of its group's rows in that column alone.
2. No page is taller or wider than the paper.
3. Every row is printed once, in full and in order. A row that's refused changes nothing.
4. Every row is under the headings of its own groups, on its own page. No page ends with a heading, and
   no subtotal is on a page without a row of its group above it.
5. Every mark leads to the very text that its row gave. That footnote starts once on each page that has
   the mark, under the same number, even below its own end from the page before. Footnotes are printed
   in full and in order.
6. Every amount and total is printed whole, and ends at the right edge of its own column. A figure in
   text that would fit on a line by itself is never divided between lines.
7. However long the report runs, the library holds only about a page of rows.
8. The small caller never prints a report total for input with a carriage return inside a line, or with
   an unfinished last line.

## Other rules
### The page
- A page's footnotes are at its foot, with any blank lines above them. The caller adds any form feeds.
- The first page brings nothing forward. The page with the last row has "Report total" in place of
  "Carried forward", and any later page has only the end of a footnote. A report with no rows is one
  page with 0.00 in each totalled column.
- The least width is 22, plus 2 for each level, plus each column's width and 2, and is never under 50.
  The paper's width and height are 16-bit numbers. The least height is for groups with blank names, so
  paper that's accepted may still be too short for a row whose names wrap.

### Amounts
- Amounts are written as -1,234.50. Where a row has none, "-" is printed and nothing is added.
- A row's amounts are on its last line, which may have only marks beside them. So a row that's split
  counts on the page where it ends.
- At least one column is totalled. Each has two spaces before it, and the last ends at the paper's right
  edge. Its title wraps to its width, is aligned right, and starts level with the description's title.
- A line of totals has a figure in each totalled column, and nothing in the others. Its dots stop one
  space before the first figure, and it ends at the last. A page's fields have 0 for the other columns.

### Refusals
- A row is refused if it doesn't have a name for each level and an entry for each column, if its text
  isn't UTF-8, or if its groups' headings and subtotals wouldn't fit on one page with a line of it, the
  blank line after them, and a footnote's rule and first line. Names are wrapped and never shortened,
  and a description or a footnote may be any length.
- README.md gives the other two reasons, which are an amount or a running total that doesn't fit its
  column. The running totals are the report's and those of the row's groups, and each has to fit in 64
  bits too. A total is only at fault if all of the row's amounts fit.

### Footnotes
- Footnotes are numbered through the whole report. A row shares them with the last row that was
  accepted, and its others get new numbers in the order given. A blank one is left out, and a text that
  a row gives twice counts once.
- Marks follow the description, in rising order. A mark gets a new line if it doesn't fit, or if the
  footnotes before it on that line, shared or not, take more than 10 lines, or more than a page can
  spare.
- A page's footnotes are in the order that it first mentions them. That's rising order, unless the page
  begins among a row's marks and the next row shares one from the page before.
- Only a page's last footnote may run on, and its first line has to fit. The page then ends with any
  line that has its mark, and the subtotals that belong under that line. Its end comes before any new
  row or footnote gets room on the next page, so a page may have nothing else.

### Breaks
- A page ends at the break that costs least, and the latest of those. The cost is the lines left blank,
  plus 0 between outermost groups, 1 between other groups, 3 between rows, 6 if that would part a
  group's first or last row from the rest, and 12 inside a row or a footnote. A page that has the end
  of a footnote may end above its first row, but no page is empty.
- A page whose footnote runs on is held until no later row could go on it, even if none shares it.

### Text
- The library's own words are in English.
- Text is as wide as it is on a terminal, so a Chinese character counts as two. A line feed starts a new
  line, lines with nothing to see are dropped, and runs of spaces and tabs become one space. A control
  character becomes a space if it's white space, and otherwise U+FFFD, and marks that change the
  direction of text are dropped.
- Descriptions, their title and subtotals' labels wrap in the width that the columns leave. A
  description wraps to the width of its later lines, which are indented 2 more than its first. The
  report's title wraps 28 short of the paper's width, whatever the columns are.
- A word that's too long for a line is cut. If that would divide a figure, the figure starts the next
  line instead, unless it's wider than its text wraps to. A figure is a longest run of the digits 0 to
  9, with any single commas or points between digits, and one "-" if that comes just before it.

### The small caller
- If no columns are set, it refuses an empty amount.
- If a line has several faults, it names a stray carriage return first, and then a missing line feed. So
  input that's cut between a carriage return and its line feed is refused for the former.
