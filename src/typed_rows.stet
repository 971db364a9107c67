// Reads a student's row as the teacher types it. There are three ways:
//
//     44 3 0 1 0 6    every box, in the worksheet's order
//     ok              the student wrote the expected row
//     a=300 c=0       the expected row, apart from these boxes
//
// A ? stands for a box that's blank or can't be read.
must only panic explicitly

import ./machine { Row, Value }
import ./marking { Entry }
import ./notation { Column }

pub table RowProblem | message: Str {
  wrong_count        | "expected the six boxes A B Z C V Next, or ok, or changes such as a=44 c=0"
  unknown_box        | "a change is written as a=44, and names A, B, Z, C, V or Next"
  repeated_box       | "a box is given twice"
  not_a_number       | "A, B and Next take a decimal number, up to a billion either way, or ?"
  not_a_flag         | "Z, C and V take 0, 1 or ?"
}

// Reads the commonest lines quickly: "ok", or six boxes with one space between them and numbers of
// up to three digits. Any other line is left to `parse_row`.
pub inline fn parse_usual_row(line: [u8], expected: Row) -> Row? {
  if line.size < 11 {
    return if line.size == 2 and line[0] == 'o' and line[1] == 'k' { expected } else { none }
  }

  (a, a_size) = try leading_number(line.load_le32(0))
  (b, b_size) = try leading_number(line.load_le32(a_size))
  flags_at = a_size + b_size
  next_size = line.size - flags_at - 6
  if not 1 <= next_size <= 3 { return none }

  // This has the space before the flags, and the first digit after them.
  flags = line.load_le64(flags_at - 1)
  if flags & 0x00ff_feff_feff_feff != 0x0020_3020_3020_3020 { return none }

  ending = line.load_le32(line.size - 4) >> (8 * (4 - next_size))
  (next, size) = try leading_number(ending | (u32(' ') << (8 * next_size)))
  if size != next_size + 1 { return none }
  Row {
    a,
    b,
    zero: flags & (1 << 8) != 0,
    carry: flags & (1 << 24) != 0,
    overflow: flags & (1 << 40) != 0,
    next,
  }
}

type BoxSize = Int where 2 <= it <= 4

// Reads one to three digits and a space from the low end of four bytes. Returns the number and how
// many bytes that took. It has no branch on the number of digits, which can't be predicted.
inline fn leading_number(bytes: u32) -> (Value, BoxSize)? {
  values = bytes ^ 0x3030_3030
  not_digits = (values | (values +% 0x0606_0606)) & 0xf0f0_f0f0
  digits = not_digits.trailing_zeros() / 8
  if not 1 <= digits <= 3 or u8.wrap(bytes >> (8 * digits)) != ' ' { return none }
  aligned = values <<% (8 * (4 - digits))
  (
    100 * Int(u8.wrap(aligned >> 8)) + 10 * Int(u8.wrap(aligned >> 16)) + Int(aligned >> 24),
    digits + 1,
  )
}

pub fn parse_row(line: Str, expected: Row) -> Entry {
  var entry = Entry { row: expected }
  words = line.words().list()
  if words.size == 1 and words[0].equals_no_case_ascii("ok") { return entry }

  if line.has('=') {
    var given = Set<Column>()
    for word in words {
      (heading, some(value)) = word.cut('=') else fail RowProblem.unknown_box
      column = Column.all.first_where(each => each.heading.equals_no_case_ascii(heading))
        else fail RowProblem.unknown_box
      if not given.add(column) { fail RowProblem.repeated_box }
      fill_box(edit entry, column, value)
    }
  } else {
    if words.size != Column.all.size { fail RowProblem.wrong_count }
    for index, column in Column.all { fill_box(edit entry, column, words[index]) }
  }

  entry
}

// Adds the line of six boxes that `parse_row` reads as this entry.
pub fn add_typed_row(edit out: List<u8>, entry: Entry) {
  for column in Column.all {
    if entry.blanks.has(column) {
      out.push('?')
    } else {
      out.extend_number(column.of(entry.row), 10)
    }

    out.push(if column == :next { '\n' } else { ' ' })
  }
}

fn fill_box(edit entry: Entry, column: Column, text: Str) {
  if text == "?" {
    entry.blanks = entry.blanks.plus(column)
    return
  }

  match column {
    :a => entry.row.a = parse_value(text)
    :b => entry.row.b = parse_value(text)
    :zero => entry.row.zero = parse_flag(text)
    :carry => entry.row.carry = parse_flag(text)
    :overflow => entry.row.overflow = parse_flag(text)
    :next => entry.row.next = parse_value(text)
  }
}

fn parse_value(text: Str) -> Value {
  number = text.to_int() else fail RowProblem.not_a_number
  Value.of(number) else fail RowProblem.not_a_number
}

fn parse_flag(text: Str) -> Bool {
  if text != "0" and text != "1" { fail RowProblem.not_a_flag }
  text == "1"
}
