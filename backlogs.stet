// Queues of the frames that are waiting for room in a window.
//
// Each is a list of pages from one fixed supply. With a link for each frame, refilling a window
// from a large pool would wait for one cache miss after another.
import ./pool { Entry, PoolSize, no_entry }

const page_size = 32

type Offset = Int where 0 <= it < page_size
type Page { entries: [Entry; page_size], next: u32 }

// The spare pages are linked by `next`, as a queue's are.
pub type Backlogs { pages: List<Page>, first_spare: u32 }

// An empty queue has no pages, and then its other fields mean nothing.
pub type Queue { first_page: u32, last_page: u32, first_offset: Offset, pub readonly size: Size }

pub fn Queue.new() -> Queue {
  Queue { first_page: 0, last_page: 0, first_offset: 0, size: 0 }
}

// Has enough pages for any way of spreading that many frames over that many queues. Only a queue's
// first and last pages can be partly filled, and no page is empty.
pub fn Backlogs.new(frame_count: PoolSize, queue_count: Size) -> Backlogs {
  page_count = min(frame_count / page_size + 2 * queue_count, frame_count)
  Backlogs {
    pages: List.filled_by(page_count, i => Page {
      entries: [no_entry; page_size],
      next: u32(i + 1),
    }),
    first_spare: 0,
  }
}

pub fn Backlogs.push(edit self, edit queue: Queue, entry: Entry) {
  offset = (queue.first_offset + queue.size) % page_size
  if queue.size == 0 or offset == 0 {
    page = @first_spare
    @first_spare = @pages[page].next
    if queue.size == 0 { queue.first_page = page } else { @pages[queue.last_page].next = page }
    queue.last_page = page
  }

  @pages[queue.last_page].entries[offset] = entry
  queue.size += 1
}

pub fn Backlogs.pop(edit self, edit queue: Queue) -> Entry? {
  if queue.size == 0 { return none }
  index = queue.first_page
  edit page = @pages[index]
  entry = page.entries[queue.first_offset]
  queue.first_offset = (queue.first_offset + 1) % page_size
  queue.size -= 1
  if queue.size == 0 or queue.first_offset == 0 {
    queue.first_page = replace(edit page.next, @first_spare)
    @first_spare = index
  }

  entry
}
