// The `mark` command. It gives lines to a session in one of three ways:
//
//   - At a terminal, it prompts for each line and answers it at once.
//   - From a file or a pipe into a book, it takes lines in batches, and saves once for each batch.
//   - From a file or a pipe with no book, it marks pieces of the input on all cores.
//
// At a terminal, a mistyped line can be typed again. Elsewhere it ends the run, because skipping it
// would put each later row against the wrong step.
import cores
import io
import ./book_file
import ./class_tally { Tally }
import ./desk { Origin }
import ./failure { Failure, unreadable }
import ./feedback
import ./piece_reader { PieceReader }
import ./pieces { Marked }
import ./session { Session, instructions }

pub fn mark(file: Path?, book: Path?) {
  input = io.reader_or_stdin(file) catch e { fail unreadable(e) }
  if file is some(source) and book is some(path) { refuse_same_file(source, path) }

  tally = if file is none and Terminal.is_terminal(:input) {
    mark_as_typed(input, book)
  } else if book is some(path) {
    mark_in_batches(input, path)
  } else {
    mark_in_pieces(input)
  }

  print_class_summary(tally)
}

fn refuse_same_file(file: Path, book: Path) {
  is_same = io.is_same_file(file, book) catch e { fail unreadable(e) }
  if is_same {
    fail Failure { exit_code: 2, message: "{book.display()} is both the book and the file to mark" }
  }
}

fn new_session(origin: Origin, book: Path?) -> Session {
  if book is some(path) {
    Session.with_book(origin, book_file.open(path))
  } else {
    Session.new(origin)
  }
}

fn mark_as_typed(take given: io.Reader, book: Path?) -> Tally {
  var input = given, session = new_session(:terminal, book), output = List<u8>()
  io.print_error(instructions)
  while not session.desk.is_done {
    _ = Stderr.write(session.prompt())
    read = input.read_line() catch e { fail unreadable(e) }
    line = read else break

    var refused: Text? = none
    session.take_line(line, edit output) catch refusal { refused = refusal.message }
    save_and_print(edit session, edit output, book)
    if refused is some(message) { io.print_error(message) }
  }

  io.print_error("")
  finish(edit session, edit output, book)
}

// Each save rewrites the book, so lines that have already arrived are saved together, until they
// have made this much output.
const batch_size = 4 * 1024 * 1024

fn mark_in_batches(take given: io.Reader, book: Path) -> Tally {
  var input = given, session = new_session(:file_or_pipe, book), output = List<u8>()
  loop {
    read = input.read_line() catch e { fail unreadable(e) }
    line = read else break

    session.take_line(line, edit output) catch refusal {
      save_and_print(edit session, edit output, book)
      fail refusal
    }

    may_wait = input.size() is none and not input.buffered().has('\n')
    if may_wait or output.size >= batch_size { save_and_print(edit session, edit output, book) }
  }

  finish(edit session, edit output, book)
}

// Ends the last paper, and returns the closing tally.
fn finish(edit session: Session, edit output: List<u8>, book: Path?) -> Tally {
  session.finish_paper(edit output)
  save_and_print(edit session, edit output, book)

  // The book may have been edited meanwhile, or added to by another session.
  if book is some(path) { book_file.load(path).tally() } else { session.take_tally() }
}

// A summary tells the teacher that its paper is safe, so the save comes first.
fn save_and_print(edit session: Session, edit output: List<u8>, book: Path?) {
  claim before io.write_stdout(_) {
    any Session.take_unsaved(_) returned taken {
      book is none or taken.is_empty() or book_file.append(papers: taken) returned _
    }
  }

  papers = session.take_unsaved()
  if book is some(path) and not papers.is_empty() { book_file.append(path, papers) }
  io.write_stdout(output)
  output.clear()
}

fn mark_in_pieces(take input: io.Reader) -> Tally {
  (tally, _) = cores.fold_stream(
    PieceReader.new(input),
    PieceReader.next,
    :in_order,
    Tally.new(),
    (take piece) => piece.mark(),
    (edit so_far, take marked) => print_piece(marked, edit so_far),
  )

  tally
}

fn print_piece(marked: Marked, edit tally: Tally) {
  io.write_stdout(marked.output)
  tally.append(marked.tally)
  if marked.refusal is some(refusal) { fail refusal }
}

pub fn print_class_summary(tally: Tally) {
  if tally.papers > 1 {
    feedback.write_class_summary(tally, text => io.write_stdout(text))
  }
}
