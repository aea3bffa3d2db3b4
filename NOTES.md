# Notes

## Open questions
- **Should rows that are out of order be refused?** They aren't. The library doesn't know the
  database's collation, and can't remember every group of an endless stream. A group ends when a row
  has another name for it, so a name that comes back later gets a second heading and subtotal. Refusing
  would need the caller to say how names are ordered.
- **Should names that print the same be one group?** They're one only if their bytes are the same. So
  "Acme" and "Acme " get two headings that look alike, each with part of the total, even though a
  database may sort them as equal and mix their rows. The library could compare names as they're
  printed, but would then merge two buyers that the database keeps apart.
- **Should text that looks like the library's own be changed?** It's printed as it's given. So a
  description that says "see [1]" seems to mention a footnote that may be on another page, and a line
  feed in a name can start a line that looks like a heading. Such text could be refused or escaped.
- **Is one amount for each row enough?** SPEC.md speaks of "the amount carried forward", so a row has
  one amount, a report has one currency, and what's carried forward is the total of the whole report
  so far.

## Rules that must always hold
1. The amount carried forward from a page is the amount brought forward on the next, to the cent,
   and it's the total of the rows that have been printed so far.
2. No page is taller or wider than the paper.
3. No page ends with a heading, and no subtotal is on a page without a row of its group above it.
4. A footnote starts on the page that mentions it.
5. Every row and footnote is printed once, in full and in order, and each subtotal is the total of
   its group's rows. A row that's refused changes nothing.
6. Every row is under the headings of its own groups, on its own page.
7. However long the report runs, the library holds only about a page of rows.

## Other rules
- Every page is padded to exactly its height, with its footnotes at the foot. The caller adds any form
  feeds.
- The first page brings nothing forward. The page with the last row has "Report total" in place of
  "Carried forward", and any later page has only the end of a footnote. A report with no rows is one
  page with a total of 0.00.
- Amounts are written as -1,234.50, and the library's own words are in English.
- The amounts' column is 26 wide, which fits any 64-bit amount. So paper needs 50 columns, and 2 more
  for each level. Its width and height are 16-bit numbers. The least height is for groups with blank
  names, so paper that's accepted may still be too short for a row whose names wrap.
- A row is refused if it doesn't have a name for each level, if a running total would overflow 64 bits,
  if its text isn't UTF-8, or if its groups' headings and subtotals wouldn't fit on one page with a line
  of it, the blank line after them, and a footnote's rule and first line. Names are wrapped and never
  shortened, and a description or a footnote may be any length.
- A row's amount is on its last line, so a row that's split counts on the page where it ends.
- Footnotes are numbered through the whole report, and a blank one is left out. Their marks follow the
  description. A mark gets a new line if it doesn't fit, or if the footnotes before it on that line
  take more than 10 lines, or more than a page can spare.
- Only a page's last footnote may run on. Its end comes before any new row or footnote gets room on the
  next page, so a page may have nothing else.
- A page ends at the break that costs least, and the latest of those. The cost is the lines left blank,
  plus 0 between outermost groups, 1 between other groups, 3 between rows, 6 if that would part a
  group's first or last row from the rest, and 12 inside a row or a footnote. A page that has the end
  of a footnote may end above its first row, but no page is empty.
- Text is measured in a terminal's columns, so a Chinese character takes two. A line feed starts a new
  line, lines with nothing to see are dropped, and runs of spaces and tabs become one space. A word
  that's too long is cut. A control character becomes a space if it's white space, and otherwise
  U+FFFD, and marks that change the direction of text are dropped.
