# Reviews

## 2027-01-07, of afb0517 (shared footnotes)
**No bug found.**

### What was tried
All of it went through the released C library, from callers that aren't committed.
- 4,000 random reports (106,000 pages), against a separate model of NOTES.md's rules. They had shared
  and run-on footnotes, 0 to 4 levels, several columns, refused rows, 64-bit limits, and the least
  paper. Every page, field and refusal was the same. Valgrind found nothing in 60 of them.
- 1,500 random reports that share nothing print the same bytes as the build before sharing. The ticket's
  seven cases and README.md's C example print what they should.
- Thai, Indic, Arabic, Korean and control characters line up by the C library's `wcswidth`.
- Words of 500,000 accents, flags or joined emoji, paper 65,535 wide or tall, 2,000 levels, and rows that
  share 300 footnotes. Nothing panicked or took ten seconds. A million rows took 3 s and 2 MB.

### For the owner to decide
NOTES.md or README.md allows each of these, but they could hurt a reader. The worst is first.
1. **A long shared footnote can still be printed for every row.** NOTES.md says so of one that's "taller
   than a page", but it's enough that it doesn't fit beside the headings and one row. Here 21 rows share
   15 lines, on paper of 24. That gives 24 pages and 21 copies, just as before sharing. On paper of 60,
   it takes 50 lines to get 21 copies.

       awk -v plain=0 -v lines=15 'BEGIN { for (i = 0; i < lines * 6; i++) note = note "guaranteed "
         for (i = 0; i < plain + 21; i++) print "Chile\tPower\tAcme\tDeal\t100\t" (i < plain ? "" : note)
       }' | out/listing 72 24

   No row is added to a page once its footnote runs on, even a row that shares it. SPEC.md doesn't need
   that, since the footnote only has to start there. Should such rows be allowed to fill the page?
2. **A page can have the end of a shared footnote, and then all of it again.** With `plain=7` and
   `lines=8` above, page 2 has "[1] continued", its last line, and then "[1]" in full. With `lines=13`,
   pages 2 to 7 all do. The ticket says that the text isn't printed again, so this belongs with
   NOTES.md's open question.
3. **An amount can begin a page without its description.** On the ticket's layout at 50 by 24, give four
   plain rows, then "Pumps" and "Pipes", each with the same 11-line footnote and "Paid.", then three more
   plain rows. Page 1 ends with "Pumps [1]" and no amount. Page 2 begins with just "[2]" and the amount,
   and its foot has [2] before [1].
4. **Names that look alike split a subtotal, with no warning.** "Chile" and "Chile " print as two groups
   named Chile. So does a file that begins with a byte order mark, in the small caller: its first row
   gets a country and subtotals of its own. The report's total is right.
5. **Text can pass for a mark or a heading.** "Pipes, see [1]" seems to mention another row's footnote.
   The footnote "Paid.\n[1] Waived." seems to give a second text for [1], and the name
   "Peru\nCountry: Cuba" puts its rows under a line that reads "Country: Cuba".
6. **The small caller accepts a file that's cut short.** A last line with no line feed, whose amount was
   cut to "12", prints as 0.12, and the exit status is 0.
7. **One row can take a lot of memory.** A description that's one word of 10 MB took 590 MB, and running
   out aborts the caller's process.

## 2027-01-07, of bf0c703 (second review, of the same code)
**No bug found.**

### What was tried
All of it went through the released C library, from callers that aren't committed.
- Eight reports on eight threads, one report moved and handed from thread to thread, two interleaved,
  a fork halfway, and a coroutine's stack. All gave the same pages, and Helgrind found no race.
- Null pointers for empty text, zeroed structs, reports dropped after 0 to 299 rows, and
  `paginator_TRY` under 400 memory limits. Nothing leaked. The header also compiles as C99 and C++.
- 2,500 random listings (61,000 pages) with notes on countries, buyers and rows, read back from their
  text with no model of the breaks. Every total, heading and mark was right, and every footnote whole.
- Every Unicode character but NUL, tab, CR and LF, inside a description. They print as NOTES.md says,
  except that 128 private-use ones become U+FFFD. 146 rare signs, such as U+0600,
  are a column off by the C library's `wcswidth`.
- The small caller with CRLF, UTF-16, odd amounts, its own output, a full disk and closed streams. A
  million rows took 2 to 4 s, on paper 16 to 65,535 tall, with no, shared or unshared footnotes.

### For the owner to decide
The docs allow each of these, or don't rule it out. They add to the seven above, and the worst is first.

8. **The small caller takes any extra field as a footnote, so it can print a wrong total and exit with
   0.** If lines end with CR alone and the first has a footnote field, even an empty one, the later
   rows become its footnotes. This prints a total of 1.00, and not 3.50:

       printf 'Chile\tPower\tAcme\tPumps\t100\t\rChile\tPower\tAcme\tPipes\t250\t\r' | out/listing 72 24

   A tab in a description does the like: "Pumps, lot\t2" with 500000 cents prints as 0.02.
9. **On a thread with a 64 KB stack, one long word aborts the process.** Ordinary rows work even on
   16 KB, so a trial would pass. But on paper 50 wide with one column of 6, a description of 41 x's
   stops with "Depth at wrap.stet:115". 80 KB was enough. paginator.h asks for 73,728 bytes, and
   README.md doesn't mention the stack.
10. **A figure inside Chinese text can be cut in two,** since text with no spaces is one word. At 72 by
    24, the description "风力发电机组及其备件的担保金额为1,250,000.00欧元" ends its first line with "1,25",
    and begins the next with "0,000.00". A description's first line also wraps two short of the width
    that the columns leave, so there a 37-character reference is cut though 38 would fit.
11. **Sharing can make a report longer,** as when the shared footnote is about a page long. This takes 41
    pages, and took 32 before sharing. Rows after the first are split, with the amount on a later page
    than the description, as in 3 above. The random listings took 13% fewer pages in all, but 71 of the
    2,500 took more.

        awk 'BEGIN { for (i = 0; i < 120; i++) note = note "guaranteed "
          for (i = 1; i <= 21; i++) print "Chile\tPower\tAcme\tDeal\t100\tClaim " i ".\t" note
        }' | out/listing 72 24
