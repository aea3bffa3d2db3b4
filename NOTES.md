# Notes

## Open questions
- **Should rows that are out of order be refused?** They aren't. The library doesn't know the
  database's collation, and can't remember every group of an endless stream. A group ends when a row
  has another name for it, so a name that comes back later gets a second heading and subtotal.
- **Is one amount for each row enough?** SPEC.md speaks of "the amount carried forward", so a row has
  one amount, a report has one currency, and what's carried forward is the total of the whole report
  so far.

## Rules that must always hold
1. The amount carried forward from a page is the amount brought forward on the next, to the cent,
   and it's the total of the rows that have been printed so far.
2. No page is taller or wider than the paper.
3. No page ends with a heading, and no subtotal is on a page without a row of its group above it.
4. A footnote starts on the page that mentions it.
5. Every row and footnote is printed once, in full and in order, and each subtotal is the total of
   its group's rows. A row that's refused changes nothing.
6. Every row is under the headings of its own groups, on its own page.
7. However long the report runs, the library holds only about a page of rows.
