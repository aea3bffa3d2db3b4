# Reviews

## 2027-01-07, of afb0517 (shared footnotes)
**No bug found.**

### What was tried
All of it went through the released C library, from callers that aren't committed.
- 4,000 random reports (106,000 pages), against a separate model of NOTES.md's rules. They had shared
  and run-on footnotes, 0 to 4 levels, several columns, refused rows, 64-bit limits, and the least
  paper. Every page, field and refusal was the same. Valgrind found nothing in 60 of them.
- 1,500 random reports that share nothing print the same bytes as the build before sharing. The ticket's
  seven cases and README.md's C example print what they should.
- Thai, Indic, Arabic, Korean and control characters line up by the C library's `wcswidth`.
- Words of 500,000 accents, flags or joined emoji, paper 65,535 wide or tall, 2,000 levels, and rows that
  share 300 footnotes. Nothing panicked or took ten seconds. A million rows took 3 s and 2 MB.

### For the owner to decide
NOTES.md or README.md allows each of these, but they could hurt a reader. The worst is first.
1. **A long shared footnote can still be printed for every row.** NOTES.md says so of one that's "taller
   than a page", but it's enough that it doesn't fit beside the headings and one row. Here 21 rows share
   15 lines, on paper of 24. That gives 24 pages and 21 copies, just as before sharing. On paper of 60,
   it takes 50 lines to get 21 copies.

       awk -v plain=0 -v lines=15 'BEGIN { for (i = 0; i < lines * 6; i++) note = note "guaranteed "
         for (i = 0; i < plain + 21; i++) print "Chile\tPower\tAcme\tDeal\t100\t" (i < plain ? "" : note)
       }' | out/listing 72 24

   No row is added to a page once its footnote runs on, even a row that shares it. SPEC.md doesn't need
   that, since the footnote only has to start there. Should such rows be allowed to fill the page?
2. **A page can have the end of a shared footnote, and then all of it again.** With `plain=7` and
   `lines=8` above, page 2 has "[1] continued", its last line, and then "[1]" in full. With `lines=13`,
   pages 2 to 7 all do. The ticket says that the text isn't printed again, so this belongs with
   NOTES.md's open question.
3. **An amount can begin a page without its description.** On the ticket's layout at 50 by 24, give four
   plain rows, then "Pumps" and "Pipes", each with the same 11-line footnote and "Paid.", then three more
   plain rows. Page 1 ends with "Pumps [1]" and no amount. Page 2 begins with just "[2]" and the amount,
   and its foot has [2] before [1].
4. **Names that look alike split a subtotal, with no warning.** "Chile" and "Chile " print as two groups
   named Chile. So does a file that begins with a byte order mark, in the small caller: its first row
   gets a country and subtotals of its own. The report's total is right.
5. **Text can pass for a mark or a heading.** "Pipes, see [1]" seems to mention another row's footnote.
   The footnote "Paid.\n[1] Waived." seems to give a second text for [1], and the name
   "Peru\nCountry: Cuba" puts its rows under a line that reads "Country: Cuba".
6. **The small caller accepts a file that's cut short.** A last line with no line feed, whose amount was
   cut to "12", prints as 0.12, and the exit status is 0.
7. **One row can take a lot of memory.** A description that's one word of 10 MB took 590 MB, and running
   out aborts the caller's process.
