// All the pages that `make` prints: the worksheets and then their keys, with form feeds between.
import parallel
import ./handout { Handout }
import ./misunderstandings { Misunderstanding }
import ./pages

const page_break = "\u{c}"

// Pages are laid out on all cores, a few to a job.
const pages_per_job = 5
const jobs_at_once = 32

// A worksheet of thirty steps is about this size.
const page_size = 6500

pub data Booklet { sheets: [Handout], targets: [Misunderstanding], has_keys: Bool }

// Passes on the pages in order, a few at a time.
pub fn Booklet.write<E>(self, write: fn([u8]) fails E) {
  page_count = if @has_keys { 2 * @sheets.size } else { @sheets.size }
  for first in 0..page_count by pages_per_job * jobs_at_once {
    jobs = min((page_count - first).ceil_div(pages_per_job), jobs_at_once)
    texts = parallel.filled_by(jobs, job => {
      start = first + job * pages_per_job
      @some_pages(start, min(start + pages_per_job, page_count))
    })

    for text in texts { write(text) }
  }
}

// The worksheets' pages are numbered from 0, and the keys' follow them.
fn Booklet.some_pages(self, first: Int, end: Int) -> List<u8> {
  var out = List<u8>()
  out.reserve(pages_per_job * page_size)
  for page in first..end {
    if page > 0 { out.extend(page_break) }
    if page < @sheets.size {
      pages.add_worksheet_page(edit out, @sheets[page])
    } else {
      pages.add_key_page(edit out, @sheets[page - @sheets.size].sheet, @targets)
    }
  }

  out
}
