// Helpers for tests, and a plain processor that's written from the rules on the worksheet. It works
// on the printed bytes, and shares no code with the real one.
import ./machine { Instruction, Op, Program, Row }

// Reads a program such as "lda 200; jc -4; halt".
pub fn assemble(source: Str) -> Program {
  Program.of(source.split(';').map(line => {
    (name, number) = line.trim().cut(' ')
    op = Op.from_name(name) else panic("no such instruction")
    Instruction { op, operand: u8.wrap((number else "0").to_int() else panic("not a number")) }
  }))
}

pub fn bytes_of(program: Program) -> List<u8> {
  var bytes = List<u8>()
  for instruction in program.instructions() { bytes.extend(instruction.bytes()) }
  bytes
}

// Adds a bit at a time, as the hardware would. Returns the sum, the carry out of the top bit, and
// the overflow, which is whether that differs from the carry into the top bit.
fn ripple_add(x: u8, y: u8, carry_in: Bool) -> (u8, Bool, Bool) {
  var sum = u8(0), carry = carry_in, carry_into_bit = false
  for bit in 0..8 {
    ones = Int((x >> bit) & 1) + Int((y >> bit) & 1) + Int(carry)
    sum |= u8(ones % 2) << bit
    carry_into_bit = carry
    carry = ones >= 2
  }

  (sum, carry, carry != carry_into_bit)
}

// No adder holds an A that isn't a byte, so this works as a student does. Opcodes 3 to 7 are ADD,
// ADC, SUB, SBC and CMP.
fn calculate_by_hand(row: Row, opcode: u8, n: Int) -> Row {
  c = Int(opcode is 4 | 6 and row.carry)
  a_for_v = if row.a > 127 { row.a - 256 } else { row.a }
  n_for_v = if n > 127 { n - 256 } else { n }
  sum = if opcode <= 4 { row.a + n + c } else { row.a - n - c }
  sum_for_v = if opcode <= 4 { a_for_v + n_for_v + c } else { a_for_v - n_for_v - c }
  wrapped = sum.floor_mod(256)
  Row {
    ..row,
    a: if opcode == 7 { row.a } else { wrapped },
    zero: wrapped == 0,
    carry: wrapped != sum,
    overflow: sum_for_v < -128 or sum_for_v > 127,
  }
}

pub fn plain_step(bytes: [u8], before: Row) -> Row? {
  if before.next % 2 != 0 { return none }
  opcode = try bytes.get(before.next)
  operand = bytes[before.next + 1]
  var row = Row { ..before, next: before.next + 2 }
  match opcode {
    0 => return none
    1 => row.a = operand
    2 => row.b = operand
    3..=7 if not 0 <= row.a <= 255 => row = calculate_by_hand(row, opcode, operand)
    3 | 4 => {
      (sum, carry, overflow) = ripple_add(u8(row.a), operand, opcode == 4 and row.carry)
      row = Row { ..row, a: sum, zero: sum == 0, carry, overflow }
    }
    5..=7 => {
      (sum, carry, overflow) = ripple_add(u8(row.a), ~operand, not (opcode == 6 and row.carry))
      row = Row { ..row, zero: sum == 0, carry: not carry, overflow }
      if opcode != 7 { row.a = sum }
    }
    8 | 9 => {
      row.b = (row.b + if opcode == 8 { 1 } else { -1 }).floor_mod(256)
      row.zero = row.b == 0
    }
    else => {
      taken = [row.zero, not row.zero, row.carry, not row.carry, row.overflow, not row.overflow]
      if taken[opcode - 10] {
        row.next += if operand < 128 { Int(operand) } else { Int(operand) - 256 }
      }
    }
  }

  row
}
