// How instructions and rows are written, on paper and on the screen.
import ./machine { Instruction, Row }

pub fn assembly(instruction: Instruction) -> Text {
  op = instruction.op
  if op is :halt | :inc | :dec { return op.mnemonic }
  if not op.is_jump() { return "{op.mnemonic} {instruction.operand}" }
  "{op.mnemonic} {if instruction.offset() >= 0 { "+" } else { "" }}{instruction.offset()}"
}

// A row's boxes, from left to right.
pub table Column | heading: Str {
  a              | "A"
  b              | "B"
  zero           | "Z"
  carry          | "C"
  overflow       | "V"
  next           | "Next"
}

pub fn Column.of(self, row: Row) -> Int {
  match self {
    :a => row.a
    :b => row.b
    :zero => Int(row.zero)
    :carry => Int(row.carry)
    :overflow => Int(row.overflow)
    :next => row.next
  }
}

pub fn headings() -> List<Text> { Column.all.map(column => "{column.heading}") }

pub fn cells(row: Row) -> List<Text> { Column.all.map(column => "{column.of(row)}") }

expect assembly(Instruction { op: :jnz, operand: 250 }) == "JNZ -6"
expect assembly(Instruction { op: :jc, operand: 4 }) == "JC +4"
expect assembly(Instruction { op: :add, operand: 250 }) == "ADD 250"
