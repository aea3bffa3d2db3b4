// Breaks a stream of grouped rows into printed pages, with repeated headings, subtotals, totals
// that are carried forward, and footnotes.

import ./amounts { Money, adds_amounts, are_zero, total_at }
import ./contents { adds_row, are_numbered, is_report }
import ./grouper { Grouper }
import ./layout { BadLayout, Format, Layout, are_as_given }
import ./page { Page, is_page_of, print }
import ./pager { Draft, Pager }
import ./row { BadRow, Row }
import ./showing { sheet_fits }
import ./proofs/marks { next_row_is_numbered }
import ./proofs/widths { sheets_are_narrow_enough }

// A report that's being printed. It holds about a page of rows.
pub unique type Report {
  format: Format,
  grouper: Grouper,
  pager: Pager,
  // The drafts of the pages that have been returned.
  drafts: ProofOnly<List<Draft>> = proof_only([]),
}
  claim @pager.room == @format.room and identical(@grouper.format, @format)
  claim @pager.columns == @format.grid.columns
  // Every cent that was pushed is on a page, or is waiting for one.
  claim every index, column in @format.grid.columns {
    if column.is_totalled {
      total_at(@grouper.totals, index) == @pager.cents(index) + @grouper.held_cents(index)
    }
  }
  claim @pager.has_dealt(@grouper.blocks, @drafts)
  claim are_numbered(@grouper.entries, @format)

// The pages take the totals from `first` to `last`, and each brings forward what the one before
// carried.
spec fn carries(first: [Money], pages: [Page], last: [Money]) -> Bool {
  if pages.size == 0 { return first == last }
  pages[0].brought_forward == first
    and pages[pages.size - 1].carried_forward == last
    and every at in 1..pages.size { pages[at].brought_forward == pages[at - 1].carried_forward }
}

spec fn have_height(pages: [Page], height: Int) -> Bool {
  every page in pages { page.text.bytes.count_of('\n') == height }
}

// Each page's text shows its draft's sheet, whose type keeps the rules for a page.
spec fn are_pages_of(pages: [Page], drafts: [Draft], format: Format) -> Bool {
  pages.size == drafts.size and every at, page in pages { is_page_of(page, drafts[at], format) }
}

// Begins a report. End it with `finish`, or drop it to abandon it.
export fn Report.new(layout: Layout) -> Report fails BadLayout {
  claim if succeeds { result.format.height == layout.height }
  claim if succeeds {
    are_zero(result.pager.carried) and are_zero(result.grouper.totals)
  }

  claim if succeeds { are_as_given(result.format.grid.columns, layout.columns) }
  claim if succeeds { result.drafts.size == 0 and result.grouper.entries.size == 0 }
  claim if succeeds {
    result.format.grid.width == layout.width and result.format.levels.size == layout.levels.size
  }

  format = Format(layout)
  Report { pager: Pager(format.room, format.grid.columns), grouper: Grouper(format), format }
}

// Adds the next row, and returns the pages that are now finished, which is usually none. A row
// that's refused changes nothing, so the report can go on without it.
export fn Report.push(edit self, row: Row) -> List<Page> fails BadRow {
  claim terminates

  // A row is refused if it has a fault, and only then, and the reason that's given is true.
  claim if fails BadRow(fault) { (old @grouper).has_fault(row, fault) }
  claim if succeeds {
    every fault: BadRow { not (old @grouper).has_fault(row, fault) }
  }

  claim if fails { identical(self, old self) }
  claim identical(@format, old @format)
  claim if succeeds {
    adds_amounts(old @grouper.totals, row.amounts, @format.grid.columns, @grouper.totals)
  }

  claim if succeeds { carries(old @pager.carried, result, @pager.carried) }
  claim if succeeds { have_height(result, @format.height) }
  claim if succeeds {
    adds_row(old @grouper.entries, row, @format, @grouper.entries)
  }

  claim if succeeds {
    (old @drafts).is_prefix_of(@drafts)
      and are_pages_of(result, @drafts[old @drafts.size..], @format)
  }

  blocks = @grouper.push(row, @format)
  proof next_row_is_numbered(old @grouper.entries, row, @format, @grouper.entries)
  drafts = @pager.add(blocks)
  @drafts = proof_only(@drafts + drafts)
  proof sheets_are_narrow_enough(@drafts, @grouper.blocks, @format.grid)
  print_all(drafts, @format)
}

// Ends the report, and returns the rest of its pages. There's always at least one. This frees the
// report, so don't drop it afterward.
export fn Report.finish(take self) -> List<Page> {
  claim terminates
  claim result.size >= 1
  claim carries(old @pager.carried, result, old @grouper.totals)
  claim have_height(result, old @format.height)
  claim any rest: List<Draft> {
    are_pages_of(result, rest, old @format)
      and is_report(old @drafts + rest, old @grouper.entries, old @format)
  }

  Report { format, grouper, pager, .. } = take self
  blocks = grouper.finish()
  spec all_blocks = old @grouper.blocks + blocks
  rest = pager.finish(blocks)
  proof sheets_are_narrow_enough(old @drafts + rest, all_blocks, format.grid)
  prove every at, draft in rest {
    identical(draft, (old @drafts + rest)[old @drafts.size + at])
  }

  prove is_report(old @drafts + rest, old @grouper.entries, format)
  print_all(rest, format)
}

fn print_all(drafts: [Draft], format: Format) -> List<Page> {
  proved require every draft in drafts {
    draft.sheet.room == format.room
      and draft.sheet.columns == format.grid.columns
      and sheet_fits(draft.sheet, format.grid)
  }

  claim are_pages_of(result, drafts, format) and have_height(result, format.height)

  var pages = List<Page>()
  for draft in drafts { pages.push(print(draft, format)) }
  pages
}
