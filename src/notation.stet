// How instructions and rows are written, on paper and on the screen.
import ./machine { Instruction, Op, Row }

pub fn assembly(instruction: Instruction) -> Text {
  op = instruction.op
  if op is :halt | :inc | :dec { return op.mnemonic }
  if not op.is_jump() { return "{op.mnemonic} {instruction.operand}" }
  "{op.mnemonic} {if instruction.offset() >= 0 { "+" } else { "" }}{instruction.offset()}"
}

// Every instruction fits eight bytes. This has them all, by opcode and then operand.
const assemblies: List<u64> = List.filled_by(Op.all.size * 256, index => {
  instruction = Instruction { op: Op.all[index / 256], operand: u8(index % 256) }
  assembly(instruction).pad_end(8).bytes.load_le64(0)
})

// The bytes of `assembly`, with spaces after them to make eight.
pub inline fn padded_assembly(instruction: Instruction) -> u64 {
  assemblies[Int(instruction.op) * 256 + instruction.operand]
}

// A row's boxes, from left to right.
pub table Column | heading: Str {
  a              | "A"
  b              | "B"
  zero           | "Z"
  carry          | "C"
  overflow       | "V"
  next           | "Next"
}

pub fn Column.of(self, row: Row) -> Int {
  match self {
    :a => row.a
    :b => row.b
    :zero => Int(row.zero)
    :carry => Int(row.carry)
    :overflow => Int(row.overflow)
    :next => row.next
  }
}

pub fn headings() -> List<Text> { Column.all.map(column => "{column.heading}") }

pub fn cells(row: Row) -> List<Text> { Column.all.map(column => "{column.of(row)}") }

expect assembly(Instruction { op: :jnz, operand: 250 }) == "JNZ -6"
expect assembly(Instruction { op: :jc, operand: 4 }) == "JC +4"
expect assembly(Instruction { op: :add, operand: 250 }) == "ADD 250"
