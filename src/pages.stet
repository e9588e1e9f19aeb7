// Cuts reports into pages, which they share wherever they're the same. So a report that's left
// unread costs little more than the rows that have since changed.
import xxh
import ./protocol

const min_page_size = 512
const max_page_size = 8192

pub type Page = Frozen<List<u8>>

// The list is frozen too, since the runtime spends memory on each frozen value that a connection
// holds.
pub type Pages = Frozen<List<Page>>

pub spec fn joined(pages: [Page]) -> [u8] { pages.flat_map(page => page.value) }

pub fn join(pages: [Page]) -> List<u8> {
  claim result == joined(pages)

  var bytes = List<u8>()
  bytes.reserve(pages.sum(page => page.value.size))
  for page in pages { bytes.extend(page.value) }

  bytes
}

// The pages of the latest report of one kind, by their hashes.
pub type Shelf { pages: Map<u64, Page> = Map() }

pub fn Shelf.new() -> Shelf { Shelf {} }

// Returns the report's pages, which then replace those on the shelf.
pub fn Shelf.share(edit self, report: [u8]) -> List<Page> {
  claim never panics
  claim joined(result) == report

  earlier = replace(edit @pages, Map())
  var pages = List<Page>(), start = 0
  while start < report.size {
    bytes = report[start..][..first_page_size(report[start..])]
    hash = xxh.xxh64(bytes)
    page = if earlier.get(hash) is some(same) and same.value == bytes {
      same
    } else {
      Frozen.of(copy bytes)
    }

    @pages[hash] = page
    pages.push(page)
    start += bytes.size
  }

  pages
}

// A page ends before a row whose identifier happens to pass a test, as about one in 31 does. So a
// row that's added or lengthened doesn't move the ends of all the later pages.
fn first_page_size(text: [u8]) -> Size {
  claim min(text.size, 1) <= result <= text.size

  most = min(text.size, max_page_size)
  var at = min_page_size
  while at < most and text[at..most].find('\n') is some(length) {
    at += length + 1
    if protocol.row_key(text[at..]) is some(key) and key % 31 == 0 { return at }
  }

  most
}
