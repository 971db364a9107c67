// A markbook's file, which holds the same lines that `mark` takes, and may be edited by hand.
import file_changes
import io
import ./desk { Desk, Event, Refusal }
import ./diagnosis { diagnose }
import ./markbook { Markbook }

// Why a book can't be read. The message names the book.
pub data BadBook { message: Text }

// Marks the book's lines again, as if they were being typed, so they get the marks that they had.
pub fn load(path: Path) -> Markbook {
  claim never uses files except [files.read]

  var book = Markbook.new(), desk = Desk.new(:book, needs_names: true)
  io.reader(path).each_line(line => {
    desk.take_line(line, event => keep_if_ended(edit book, event))
  }) catch e {
    fail BadBook {
      message: match e {
        Refusal(refusal) => "{path.display()}: {refusal.numbered_message()}"
        io.Error(error) => "{error}"
      },
    }
  }

  desk.finish_paper(event => keep_if_ended(edit book, event))
  book
}

inline fn keep_if_ended(edit book: Markbook, event: Event) {
  if event is :ended(ended) {
    book.add(ended.name, ended.sheet.code, ended.paper, diagnose(ended.paper))
  }
}

// Loads a book that papers will be added to, or creates it.
pub fn open(path: Path) -> Markbook {
  found = io.stat(path) catch e { fail BadBook { message: "{e}" } }

  // A pipe or a device can't keep papers, and reading one might never end.
  if found is some(stat) and stat.kind is not :file | :folder { fail io.error(path, :not_file) }
  book = if found is none { Markbook.new() } else { load(path) }

  // Saving it as it is shows whether it can be written, before anything has been typed. If it has
  // changed, someone else has just written it.
  seen = file_changes.snapshot(path)
  seen.replace_if_unchanged(path, seen.bytes else []) catch io.Error { reason: :changed, .. } {}
  book
}

// This replaces the whole file. If it wrote at the end, a power cut could leave the first rows of a
// paper there, which would read as a whole paper that's unfinished.
pub fn append(path: Path, papers: [u8]) {
  claim if succeeds { io.update returned _ }

  io.update(path, earlier => with_papers(earlier else [], papers))
}

fn with_papers(earlier: [u8], papers: [u8]) -> List<u8> {
  claim result == earlier + papers or result == earlier + ['\n'] + papers
  claim earlier.is_empty() or result[result.size - papers.size - 1] == '\n'

  var lines = copy earlier
  if lines.last() is some(last) and last != '\n' { lines.push('\n') }
  lines.extend(papers)
  lines
}
