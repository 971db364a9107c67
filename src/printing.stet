// Adds numbers and paragraphs to the end of some output, without making a Text for each.

// Each number below 1,000, at the right of four columns.
const small_numbers: List<u32> = List.filled_by(1000, n => "{n}".pad_start(4).bytes.load_le32(0))

// Returns the bytes of a number that's right-aligned in four columns, if it's a small one.
pub inline fn in_four_columns(number: Int) -> u32? { small_numbers.get(number) }

pub fn width_of(number: Int) -> Int {
  if 0 <= number < 1000 { 1 + Int(number >= 10) + Int(number >= 100) } else { "{number}".size }
}

// A number that's too wide sticks out.
pub fn add_right_aligned(edit out: List<u8>, number: Int, width: Int) {
  out.grow_by(width - width_of(number), ' ')
  out.extend_number(number, 10)
}

// Adds the sentence that `add_sentence` does, wrapped to 80 columns with a hanging indent. It has
// to be UTF-8, with one space between its words.
pub inline fn add_wrapped(edit out: List<u8>, indent: Size, add_sentence: fn(edit List<u8>)) {
  out.grow_by(indent, ' ')
  start = out.size
  add_sentence(edit out)
  if out.size - start > 78 - indent { break_lines(edit out, start, indent) }
  out.push('\n')
}

fn break_lines(edit out: List<u8>, start: Size, indent: Size) {
  sentence = out.split_off(start)
  used = add_full_lines(edit out, sentence, indent)
  out.extend(sentence[used..])
}

// The same as `add_wrapped`, for a long sentence that comes in parts and is never held whole.
pub fn write_wrapped<E>(indent: Size, opening: [u8], parts: [List<u8>], write: fn([u8]) fails E) {
  var out = List.filled(indent, u8(' ')), waiting = copy opening
  for part in parts {
    waiting.extend(part)
    used = add_full_lines(edit out, waiting, indent)
    waiting.remove_range(0, used)
    if out.size >= write_size {
      write(out)
      out.clear()
    }
  }

  used = add_full_lines(edit out, waiting, indent)
  out.extend(waiting[used..])
  out.push('\n')
  write(out)
}

const write_size = 24 * 1024

// Adds every line but the last, and that line's indent. Returns where the last line starts.
fn add_full_lines(edit out: List<u8>, text: [u8], indent: Size) -> Size {
  var start: Size = 0
  loop {
    end = start + first_line_end(text[start..], 78 - indent)
    if end == text.size { return start }
    out.extend(text[start..end])
    out.push('\n')
    out.grow_by(indent + 2, ' ')
    start = end + 1
  }
}

// A word that's too wide has a line to itself.
fn first_line_end(text: [u8], columns: Int) -> Size {
  // A character can be several bytes, so go on until the bytes hold one more than fits.
  var end = 0, characters = 0
  while characters <= columns {
    if end == text.size { return end }
    more = text[end..].first_items(columns + 1 - characters)
    characters += if more.is_ascii() { more.size } else { more.count(byte => byte & 0xc0 != 0x80) }
    end += more.size
  }

  text[..end].find_last(' ') else (end + text[end..].find_or_end(' '))
}
