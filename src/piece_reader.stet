// Reads a file or a pipe a piece at a time. pieces.stet decides where each piece ends.
import io
import ./failure { unreadable }
import ./pieces { Cutter, Piece }

// A piece of this size makes enough output for one write, and still fits a core's cache.
const piece_size = 16 * 1024

// io.Reader skips one of these at the start of the input, but only for code that reads by lines.
// This module takes bytes from its buffer, and so has to do the same itself.
const byte_order_mark = "\u{feff}"

pub type PieceReader { input: io.Reader, cutter: Cutter = Cutter.new() }

pub fn PieceReader.new(take input: io.Reader) -> PieceReader { PieceReader { input } }

pub fn PieceReader.next(edit self) -> Piece? {
  if @cutter.has_ended { return none }
  end = @read_whole_lines() catch e { fail unreadable(e) }
  if end == 0 { return @cutter.finish() }

  lines = @input.buffered()[..end]
  has_mark = @input.position() == 0 and lines.starts_with(byte_order_mark)
  start = if has_mark { byte_order_mark.size } else { 0 }
  (piece, size) = @cutter.cut(lines[start..])
  @input.skip(start + size)
  piece
}

// Returns the size of some whole lines at the front of the buffer, or 0 at the end of the input. It
// waits for a pipe only if there are none.
fn PieceReader.read_whole_lines(edit self) -> Size {
  if @input.size() is not none { _ = @input.fill(piece_size) }
  var searched: Size = 0
  while @input.fill(searched + 1) > searched {
    more = @input.buffered()[searched..].first_items(piece_size)
    if more.find_last('\n') is some(last) { return searched + last + 1 }
    searched += more.size
  }

  searched
}
