// Cuts a file or a pipe of typed lines into pieces that can be marked at the same time. A paper
// depends on earlier ones only for the last sheet and for numbering, so cuts go between papers.
import ./class_tally { Tally }
import ./desk { Refusal }
import ./session { Session }
import ./typed_lines { paper_initials, read_paper_line }

pub data Marked {
  output: List<u8>,
  tally: Tally,

  // The line that ended the marking, if one was refused.
  refusal: Refusal? = none,
}

pub type Piece = whole_papers(Session, List<u8>) | marked(Marked)

pub fn Piece.mark(take self) -> Marked {
  match take self {
    :marked(marked) => marked
    :whole_papers(given, lines) => {
      var session = given
      mark_lines(edit session, lines, ends_paper: true)
    }
  }
}

// This is far more than a piece prints, but room that's never written to takes no memory. With
// less, the peak is 2 MB higher, apparently because each core keeps spare blocks of the smaller
// sizes.
const output_room = 1024 * 1024

fn mark_lines(edit session: Session, lines: [u8], ends_paper: Bool) -> Marked {
  var output = List<u8>(), at = 0
  output.reserve(output_room)
  while at < lines.size {
    end = at + lines[at..].find_or_end('\n')
    session.take_line(lines[at..end], edit output) catch refusal {
      return Marked { output, tally: Tally.new(), refusal }
    }

    at = end + 1
  }

  if ends_paper { session.finish_paper(edit output) }
  Marked { output, tally: session.take_tally() }
}

pub type Cutter {
  // The state at the end of the last piece, if nothing in that was refused.
  session: Session = Session.new(:file_or_pipe),

  // No more lines should be read.
  pub readonly has_ended: Bool = false,
}

pub fn Cutter.new() -> Cutter { Cutter {} }

// Takes a piece from the front of some whole lines, and returns it with its size. The last paper
// may go on, so it's left for next time. If there's nothing before it, it's marked here, as far as
// it goes, so that whoever is writing to a pipe gets an answer to each line.
pub fn Cutter.cut(edit self, lines: [u8]) -> (Piece, Size) {
  var papers: Size = 0, last_code: [u8]? = none, end: Size = 0
  var current = find_paper_line(lines, 0)
  while current is some(paper) {
    end = paper.start
    following = find_paper_line(lines, paper.end) else break
    papers += 1
    last_code = paper.code else last_code
    current = following
  }

  if end == 0 {
    marked = mark_lines(edit @session, lines, ends_paper: false)
    @has_ended = marked.refusal is not none
    return (:marked(marked), lines.size)
  }

  whole_papers = copy lines[..end]
  later = @session.skipping(whole_papers.count(byte => byte == '\n'), papers, last_code)
  (:whole_papers(replace(edit @session, later), whole_papers), end)
}

// Where a line that starts a paper is, and its code unless that's "same".
type PaperStart { start: Size, end: Size, code: [u8]? }

// Searches from the start or the end of a line.
fn find_paper_line(lines: [u8], from: Size) -> PaperStart? {
  var end = from
  loop {
    found = end + try lines[end..].find_in(paper_initials)
    start = if lines[end..found].find_last('\n') is some(newline) { end + newline + 1 } else { end }
    end = found + lines[found..].find_or_end('\n')
    if read_paper_line(lines[start..end]) is some(paper) {
      return PaperStart { start, end, code: paper.code }
    }
  }
}

// The piece that finishes the last paper, at the end of the input.
pub fn Cutter.finish(edit self) -> Piece {
  @has_ended = true
  :marked(mark_lines(edit @session, [], ends_paper: true))
}
