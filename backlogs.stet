// Queues of the frames that are waiting for room in a window.
//
// Each is a list of pages from one fixed supply. With a link for each frame, refilling a window
// from a large pool would wait for one cache miss after another.

must only panic explicitly

part proofs/backlogs

import ./pool { Entry, PoolSize, no_entry }

const page_size = 32

type Offset = Int where 0 <= it < page_size
type Page { entries: [Entry; page_size], next: u32 }

// The spare pages are linked by `next`, as a queue's are.
pub type Backlogs {
  pages: List<Page>,
  first_spare: u32,
  pub readonly lines: ProofOnly<List<Line>>,  // By the queue's id.
  pub readonly capacity: ProofOnly<Size>,     // The most entries that it may be given to hold.
  spares: ProofOnly<List<u32>>,               // The first spare page is last.
  users: ProofOnly<List<Int>>,                // For each page, its queue's id, or -1 if it's spare.
}
  claim @users.size == @pages.size and @pages.size < 1 << 32
  claim @first_spare == (@spares.last() else @pages.size)
  claim are_used_by(@spares, -1, @users)
  claim every i, page in @spares {
    @pages[page].next == if i == 0 { @pages.size } else { @spares[i - 1] }
  }
  claim every id, line in @lines { line.has_its_pages() and are_used_by(line.pages, id, @users) }
  claim every line in @lines { line.is_linked_in(@pages) }
  claim every line in @lines { line.is_stored_in(@pages) }
  claim @spares.size + @lines.sum(line => line.pages.size) == @pages.size
  claim @pages.size >= min(@capacity / page_size + 2 * @lines.size, @capacity)
  claim every method { @capacity == old @capacity }

// An empty queue has no pages, and then its other fields mean nothing.
pub type Queue {
  first_page: u32,
  last_page: u32,
  first_offset: Offset,
  pub readonly size: Size,
  pub readonly id: ProofOnly<Size>,
}

// Each queue that's in use needs its own id, below the `queue_count` of its Backlogs.
pub fn Queue.new(id: Size) -> Queue {
  Queue { first_page: 0, last_page: 0, first_offset: 0, size: 0, id: proof_only(id) }
}

// Has enough pages for any way of spreading that many frames over that many queues. Only a queue's
// first and last pages can be partly filled, and no page is empty.
pub fn Backlogs.new(frame_count: PoolSize, queue_count: Size) -> Backlogs {
  claim result.lines.size == queue_count and result.capacity == frame_count
  claim every line in result.lines { line.entries.size == 0 }

  page_count = min(frame_count / page_size + 2 * queue_count, frame_count)
  Backlogs {
    pages: List.filled_by(page_count, i => Page {
      entries: [no_entry; page_size],
      next: u32(i + 1),
    }),
    first_spare: 0,
    lines: proof_only(range_list(0, queue_count).map(_ => Line {})),
    capacity: proof_only(frame_count),
    spares: proof_only(range_list(0, page_count).map(i => u32(page_count - 1 - i))),
    users: proof_only(range_list(0, page_count).map(_ => -1)),
  }
}

internal fn Backlogs.push(edit self, edit queue: Queue, entry: Entry) {
  proved require @has(queue) and @has_room()
  claim @has(queue) and queue.id == old queue.id
  claim @lines[queue.id].entries == (old @lines)[queue.id].entries + [entry]
  claim only_changed(queue.id, old @lines, @lines)

  spec line = @lines[queue.id]
  spec var pages = line.pages
  offset = (queue.first_offset + queue.size) % page_size
  if queue.size == 0 or offset == 0 {
    proof a_page_is_spare(old self, queue.id, entry)
    page = @first_spare
    @first_spare = @pages[page].next
    if queue.size == 0 { queue.first_page = page } else { @pages[queue.last_page].next = page }
    queue.last_page = page
    spec pages = pages + [page]
    @spares = proof_only(@spares[..@spares.size - 1])
    @users = proof_only(@users.with_item_at(page, queue.id))
  }

  @pages[queue.last_page].entries[offset] = entry
  queue.size += 1
  spec longer = Line { entries: line.entries + [entry], pages, first_offset: queue.first_offset }
  @lines = proof_only(@lines.with_item_at(queue.id, longer))
}

internal fn Backlogs.pop(edit self, edit queue: Queue) -> Entry? {
  spec before = (old @lines)[old queue.id].entries
  proved require @has(queue)
  claim @has(queue) and queue.id == old queue.id
  claim result == before.first()
  claim queue.size == old queue.size - if result is none { 0 } else { 1 }
  claim @lines[queue.id].entries == before[min(1, before.size)..]
  claim only_changed(queue.id, old @lines, @lines)

  if queue.size == 0 { return none }
  spec var pages = @lines[queue.id].pages
  index = queue.first_page
  edit page = @pages[index]
  entry = page.entries[queue.first_offset]
  queue.first_offset = (queue.first_offset + 1) % page_size
  queue.size -= 1
  if queue.size == 0 or queue.first_offset == 0 {
    queue.first_page = replace(edit page.next, @first_spare)
    @first_spare = index
    spec pages = pages[1..]
    @spares = proof_only(@spares + [index])
    @users = proof_only(@users.with_item_at(index, -1))
  }

  spec shorter = Line { entries: before[1..], pages, first_offset: queue.first_offset }
  @lines = proof_only(@lines.with_item_at(queue.id, shorter))
  entry
}

// A queue as the proofs see it: its entries in order, and the pages that they're on.
pub spec data Line { entries: List<Entry> = [], pages: List<u32> = [], first_offset: Int = 0 }

// Whether this queue's fields agree with its line.
pub spec fn Backlogs.has(self, queue: Queue) -> Bool {
  line = @lines.get(queue.id) else return false
  queue.size == line.entries.size
    and if queue.size > 0 {
      queue.first_offset == line.first_offset
        and line.pages.first() == queue.first_page
        and line.pages.last() == queue.last_page
    }
}

pub spec fn Backlogs.has_room(self) -> Bool { @lines.sum(line => line.entries.size) < @capacity }

pub spec fn only_changed(id: Int, before: [Line], after: [Line]) -> Bool {
  after.size == before.size
    and every other in 0..after.size { other == id or after[other] == before[other] }
}

// Whether it has just as many pages as its entries need.
spec fn Line.has_its_pages(self) -> Bool {
  end = @first_offset + @entries.size
  0 <= @first_offset < page_size
    and @pages.size == if @entries.size == 0 { 0 } else { (end + page_size - 1) / page_size }
}

spec fn Line.is_linked_in(self, pages: [Page]) -> Bool {
  every i in 1..@pages.size {
    pages.get(@pages[i - 1]) is some(page) and page.next == @pages[i]
  }
}

spec fn Line.is_stored_in(self, pages: [Page]) -> Bool {
  every i, entry in @entries {
    at = @first_offset + i
    @pages.get(at.floor_div(page_size)) is some(index)
      and pages.get(index) is some(page)
      and page.entries[at.floor_mod(page_size)] == entry
  }
}

// Whether these are different pages, which all have this user.
spec fn are_used_by(pages: [u32], user: Int, users: [Int]) -> Bool {
  every j in 0..pages.size {
    users.get(pages[j]) == user and every i in 0..j { pages[i] != pages[j] }
  }
}
