// Reads a student's row as the teacher types it. There are three ways:
//
//     44 3 0 1 0 6    every box, in the worksheet's order
//     ok              the student wrote the expected row
//     a=300 c=0       the expected row, apart from these boxes
//
// A ? stands for a box that's blank or can't be read.
must only panic explicitly

import ./machine { Row, Value }
import ./marking { Entry }
import ./notation { Column }

pub table RowProblem | message: Str {
  wrong_count        | "expected the six boxes A B Z C V Next, or ok, or changes such as a=44 c=0"
  unknown_box        | "a change is written as a=44, and names A, B, Z, C, V or Next"
  repeated_box       | "a box is given twice"
  not_a_number       | "A, B and Next take a decimal number, up to a billion either way, or ?"
  not_a_flag         | "Z, C and V take 0, 1 or ?"
}

pub fn parse_row(line: Str, expected: Row) -> Entry {
  var entry = Entry { row: expected }
  words = line.words().list()
  if words.size == 1 and words[0].equals_no_case_ascii("ok") { return entry }

  if line.has('=') {
    var given = Set<Column>()
    for word in words {
      (heading, some(value)) = word.cut('=') else fail RowProblem.unknown_box
      column = Column.all.first_where(each => each.heading.equals_no_case_ascii(heading))
        else fail RowProblem.unknown_box
      if not given.add(column) { fail RowProblem.repeated_box }
      fill_box(edit entry, column, value)
    }
  } else {
    if words.size != Column.all.size { fail RowProblem.wrong_count }
    for index, column in Column.all { fill_box(edit entry, column, words[index]) }
  }

  entry
}

fn fill_box(edit entry: Entry, column: Column, text: Str) {
  if text == "?" {
    entry.has_gaps = true
    return
  }

  match column {
    :a => entry.row.a = parse_value(text)
    :b => entry.row.b = parse_value(text)
    :zero => entry.row.zero = parse_flag(text)
    :carry => entry.row.carry = parse_flag(text)
    :overflow => entry.row.overflow = parse_flag(text)
    :next => entry.row.next = parse_value(text)
  }
}

fn parse_value(text: Str) -> Value {
  number = text.to_int() else fail RowProblem.not_a_number
  Value.of(number) else fail RowProblem.not_a_number
}

fn parse_flag(text: Str) -> Bool {
  if text != "0" and text != "1" { fail RowProblem.not_a_flag }
  text == "1"
}
