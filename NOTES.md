# Notes

## Open questions
- **Should an empty amount mean none in the small caller's plain command too?** It does only when
  columns are set. The plain command was to stay as it is, so it still stops at an empty amount, which
  in an existing job is more likely a fault in the query than a row with no amount.

## Rules that must always hold
1. In every totalled column, the amount carried forward from a page is the amount brought forward on
   the next, to the cent, and it's that column's total of the rows that have been printed so far.
2. No page is taller or wider than the paper.
3. No page ends with a heading, and no subtotal is on a page without a row of its group above it.
4. A footnote starts on the page that mentions it.
5. Every row and footnote is printed once, in full and in order, and each subtotal is the total of
   its group's rows in that column alone. A row that's refused changes nothing, in any column.
6. Every row is under the headings of its own groups, on its own page.
7. However long the report runs, the library holds only about a page of rows.
8. Every figure is printed whole, and ends at the right edge of its own column.

## Other rules
- Every page is padded to exactly its height, with its footnotes at the foot. The caller adds any form
  feeds.
- The first page brings nothing forward. The page with the last row has "Report total" in place of
  "Carried forward", and any later page has only the end of a footnote. A report with no rows is one
  page with 0.00 in each totalled column.
- Amounts are written as -1,234.50, and the library's own words are in English. Where a row has none,
  "-" is printed and nothing is added.
- An amount column is 4 to 26 wide, and at least one is totalled. Each has two spaces before it, and
  the last ends at the paper's right edge. Its title wraps to its width, is aligned right, and starts
  level with the description's title.
- Descriptions, their title and subtotals' labels wrap in the width that the columns leave. The report's
  title wraps 28 short of the paper's width, whatever the columns are.
- A line of totals has a figure in each totalled column, and nothing in the others. Its dots stop one
  space before the first figure, and it ends at the last. A page's fields have 0 for the other columns.
- The least width is 22, plus 2 for each level, plus each column's width and 2, and is never under 50.
  The paper's width and height are 16-bit numbers. The least height is for groups with blank names, so
  paper that's accepted may still be too short for a row whose names wrap.
- A row is refused if it doesn't have a name for each level and an entry for each column, if its text
  isn't UTF-8, or if its groups' headings and subtotals wouldn't fit on one page with a line of it, the
  blank line after them, and a footnote's rule and first line. Names are wrapped and never shortened,
  and a description or a footnote may be any length.
- It's also refused if an amount is wider than its column. If they all fit, it's refused if in a
  totalled column the report's total so far, or one of its groups', would be too wide or overflow 64
  bits, even if a later row would bring it back. Both reasons give the leftmost column at fault,
  counting from 0.
- A row's amounts are on its last line, so a row that's split counts on the page where it ends.
- Footnotes are numbered through the whole report, and a blank one is left out. Their marks follow the
  description. A mark gets a new line if it doesn't fit, or if the footnotes before it on that line
  take more than 10 lines, or more than a page can spare.
- Only a page's last footnote may run on. Its end comes before any new row or footnote gets room on the
  next page, so a page may have nothing else.
- A page ends at the break that costs least, and the latest of those. The cost is the lines left blank,
  plus 0 between outermost groups, 1 between other groups, 3 between rows, 6 if that would part a
  group's first or last row from the rest, and 12 inside a row or a footnote. A page that has the end
  of a footnote may end above its first row, but no page is empty.
- Text is measured in a terminal's columns, so a Chinese character takes two. A line feed starts a new
  line, lines with nothing to see are dropped, and runs of spaces and tabs become one space. A word
  that's too long is cut. A control character becomes a space if it's white space, and otherwise
  U+FFFD, and marks that change the direction of text are dropped.
