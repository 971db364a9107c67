// Adds numbers and paragraphs to the end of some output, without making a Text for each.

// Each number below 1,000, at the right of four columns.
const small_numbers: List<u32> = List.filled_by(1000, n => "{n}".pad_start(4).bytes.load_le32(0))

// Returns the bytes of a number that's right-aligned in four columns, if it's a small one.
pub inline fn in_four_columns(number: Int) -> u32? { small_numbers.get(number) }

pub fn width_of(number: Int) -> Int {
  if 0 <= number < 1000 { 1 + Int(number >= 10) + Int(number >= 100) } else { "{number}".size }
}

// A number that's too wide sticks out.
pub fn add_right_aligned(edit out: List<u8>, number: Int, width: Int) {
  out.grow_by(width - width_of(number), ' ')
  out.extend_number(number, 10)
}

// Adds the sentence that `add_sentence` does, wrapped to 80 columns with a hanging indent. It has
// to be UTF-8, with one space between its words.
pub inline fn add_wrapped(edit out: List<u8>, indent: Size, add_sentence: fn(edit List<u8>)) {
  out.grow_by(indent, ' ')
  start = out.size
  add_sentence(edit out)
  if out.size - start > 78 - indent { break_lines(edit out, start, indent) }
  out.push('\n')
}

fn break_lines(edit out: List<u8>, start: Size, indent: Size) {
  sentence = out.split_off(start)
  var rest = sentence[..]
  loop {
    end = first_line_end(rest, 78 - indent)
    out.extend(rest[..end])
    if end == rest.size { break }
    out.push('\n')
    out.grow_by(indent + 2, ' ')
    rest = rest[end + 1..]
  }
}

// A word that's too wide has a line to itself.
fn first_line_end(text: [u8], columns: Int) -> Size {
  // A character can be several bytes, so go on until the bytes hold one more than fits.
  var end = 0, characters = 0
  while characters <= columns {
    if end == text.size { return end }
    more = text[end..].first_items(columns + 1 - characters)
    characters += if more.is_ascii() { more.size } else { more.count(byte => byte & 0xc0 != 0x80) }
    end += more.size
  }

  text[..end].find_last(' ') else (end + text[end..].find_or_end(' '))
}
