// Lemmas for the claims in backlogs.stet.
part of backlogs

// The pages would be enough even with this entry on a new one, so there's one to spare.
proof fn a_page_is_spare(backlogs: Backlogs, id: Int, entry: Entry) {
  spec line = backlogs.lines[id]

  require 0 <= id < backlogs.lines.size, backlogs.has_room()
  require line.entries.size == 0 or (line.first_offset + line.entries.size) % page_size == 0

  claim backlogs.spares.size > 0

  // This is the queue as it will be.
  longer = Line {
    entries: line.entries + [entry],
    pages: line.pages + [0],
    first_offset: line.first_offset,
  }

  // No page is empty, and each queue has at most two that aren't full.
  pages_are_well_filled(backlogs.lines.with_item_at(id, longer))
}

proof fn pages_are_well_filled(lines: [Line]) {
  spec pages = lines.sum(line => line.pages.size)
  spec entries = lines.sum(line => line.entries.size)

  require every line in lines { line.has_its_pages() }

  claim pages <= entries and pages * page_size <= entries + 2 * page_size * lines.size

  if lines.size > 0 { pages_are_well_filled(lines[1..]) }
}
