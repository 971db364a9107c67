import sim
import ./feedback

// What's printed, and the number and message of any line that's refused.
type Transcript { output: List<u8> = [], refusal: (Int, Text)? = none }

fn Transcript.add_summary(edit self, tally: Tally) {
  feedback.write_class_summary(tally, text => @output.extend(text))
}

// The plain version, which gives every line to one session.
fn plain_transcript(lines: [Text]) -> Transcript {
  var transcript = Transcript {}, session = Session.new(:file_or_pipe)
  for index, line in lines {
    session.take_line(line, edit transcript.output) catch refusal {
      transcript.refusal = (index + 1, refusal.message)
      return transcript
    }
  }

  session.finish_paper(edit transcript.output)
  transcript.add_summary(session.take_tally())
  transcript
}

// Lines arrive a few at a time, and every piece is cut before any is marked.
fn transcript_in_pieces(lines: [Text]) -> Transcript {
  var cutter = Cutter.new(), pieces = List<Piece>(), waiting = List<u8>(), arrived = 0
  while not cutter.has_ended {
    for line in lines[arrived..].first_items(Sim.below(40) + Int(waiting.is_empty())) {
      waiting.extend("{line}\n")
      arrived += 1
    }

    (piece, size) = if waiting.is_empty() { (cutter.finish(), 0) } else { cutter.cut(waiting) }
    pieces.push(piece)
    waiting.remove_range(0, size)
  }

  var transcript = Transcript {}, tally = Tally.new()
  for piece in take pieces {
    marked = piece.mark()
    transcript.output.extend(marked.output)
    tally.append(marked.tally)
    if marked.refusal is some(refusal) {
      transcript.refusal = (refusal.line_number, refusal.message)
      return transcript
    }
  }

  transcript.add_summary(tally)
  transcript
}

fn any_line() -> Text {
  match Sim.below(200) {
    0 => sim.one_of(["done", "paper", "paper PFTK8-Q7CZE", "papers", "z=2", "undo"])
    1 => sim.one_of(["paper same Bo\rok", "\rpaper same", "# Monday\rpaper same", "ok\rok"])
    2..=15 =>
      sim.one_of(["paper PFTK8-Q7CZD Pip  Pope", " \tPaper pft03g70jx", "PAPER PFT03-G70JX Zoë"])
    16..=30 => sim.one_of(["paper same", "paper SAME paper\r", "# paper same", ""])
    31..=70 => sim.one_of(["v=0", "v=1", "c=0", "a=65", "next=6", "b=?"])
    else => "ok"
  }
}

test "lines that are marked in pieces print what one session does" (count: u8) {
  var lines: List<Text> = ["paper PFTK8-Q7CZD"]
  for _ in 0..count {
    line = any_line()
    if line.starts_with("paper") and Sim.below(2) == 0 { lines.push("done") }
    lines.push(line)
  }

  expect transcript_in_pieces(lines) == plain_transcript(lines)
}
