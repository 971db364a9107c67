// A markbook's file, which holds the same lines that `mark` takes, and may be edited by hand.
import io
import ./markbook { Markbook }
import ./session { Session }

// Why a book can't be read. The message names the book.
pub data BadBook { message: Text }

// Marks the book's lines again, as if they were being typed, so they get the marks that they had.
pub fn load(path: Path) -> Markbook {
  claim never uses files except [files.read]

  var marking = Session.with_book(Markbook.new()), unprinted = List<u8>(), line_number = 0

  // This never asks whether the session is done, and so it skips "done".
  io.reader(path).each_line(line => {
    line_number += 1
    marking.take_line(line, edit unprinted)
    unprinted.clear()
    _ = marking.take_unsaved()
  }) catch e {
    fail BadBook {
      message: match e {
        session.Refusal(refusal) => "{path.display()}: line {line_number}: {refusal.message}"
        io.Error(error) => "{error}"
      },
    }
  }

  marking.finish_paper(edit unprinted)
  marking.book else panic("the session was given a book")
}
