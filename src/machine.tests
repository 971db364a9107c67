import ./misunderstandings { Misunderstanding }
import ./plain { assemble, bytes_of, plain_step }

fn after(source: Str, before: Row) -> Row? { assemble(source).step(before) }

test "carry and overflow are separate" {
  expect after("add 100", Row { a: 200 }) == Row { a: 44, carry: true, next: 2 }
  expect after("add 100", Row { a: 100 }) == Row { a: 200, overflow: true, next: 2 }
  expect after("add 128", Row { a: 128 })
    == Row { a: 0, zero: true, carry: true, overflow: true, next: 2 }
  expect after("sbc 5", Row { a: 5, carry: true }) == Row { a: 255, carry: true, next: 2 }
}

test "a jump counts bytes from the instruction after it" {
  expect after("inc; jnz -4", Row { next: 2 }) == Row { next: 0 }
  expect after("jc 6", Row { carry: true }) == Row { carry: true, next: 8 }
  expect after("jc 6", Row {}) == Row { next: 2 }
}

test "nothing runs at HALT, inside an instruction or outside the program" {
  expect after("inc; halt", Row { next: each(-2, 1, 2, 4) }) is none
}

test "a student's value that isn't a byte is kept until it's calculated with" {
  expect after("inc", Row { a: 300 }) == Row { a: 300, b: 1, next: 2 }
  expect after("add 10", Row { a: 300 }) == Row { a: 54, carry: true, next: 2 }
  expect after("add 10", Row { a: -5 }) == Row { a: 5, next: 2 }
}

test "every instruction matches the plain processor, for every operand and register" {
  op = each(Op.all)
  for operand in 0..256 {
    program = Program.of([Instruction { op, operand: u8(operand) }])
    bytes = bytes_of(program)
    for value in -300..600 {
      for carry in [false, true] {
        before = Row { a: value, b: 255 - value, carry, zero: value % 3 == 0, overflow: value > 99 }
        expect program.step(before) == plain_step(bytes, before)
      }
    }
  }
}

// Returns an instruction, the row before it, and what someone with the misunderstanding writes.
fn worked_example(misunderstanding: Misunderstanding) -> (Str, Row, Row) {
  match misunderstanding {
    :forgets_carry => ("adc 5", Row { a: 10, carry: true }, Row { a: 15, next: 2 })
    :carry_not_set => ("add 100", Row { a: 200 }, Row { a: 44, next: 2 })
    :carry_sticks => ("add 1", Row { carry: true }, Row { a: 1, carry: true, next: 2 })
    :borrow_reversed => ("sub 3", Row { a: 5 }, Row { a: 2, carry: true, next: 2 })
    :count_sets_carry => ("dec", Row { b: 3, carry: true }, Row { b: 2, next: 2 })
    :overflow_is_carry => ("sub 5", Row {}, Row { a: 251, carry: true, overflow: true, next: 2 })
    :overflow_not_set => ("add 100", Row { a: 100 }, Row { a: 200, next: 2 })
    :no_wrap => ("add 56", Row { a: 200 }, Row { a: 256, carry: true, next: 2 })
    :stops_at_limit => ("sub 9", Row { a: 5 }, Row { zero: true, carry: true, next: 2 })
    :compare_stores => ("cmp 3", Row { a: 5 }, Row { a: 2, next: 2 })
    :jump_from_self => ("inc; jnz 6", Row { next: 2 }, Row { next: 8 })
    :jump_to_number => ("inc; jnz 6", Row { next: 2 }, Row { next: 6 })
    :jump_by_lines => ("inc; jnz 6", Row { next: 2 }, Row { next: 16 })
    :always_jumps => ("jc 4", Row {}, Row { next: 6 })
    :test_reversed => ("jc 4", Row { carry: true }, Row { carry: true, next: 2 })
  }
}

test "each misunderstanding makes the mistake that it describes" {
  misunderstanding = each(Misunderstanding.all)
  (source, before, written) = worked_example(misunderstanding)
  expect assemble(source).step(before, misunderstanding.alone()) == written
  expect after(source, before) != written
}

test "misunderstandings combine" {
  both = Misunderstanding.no_wrap.alone().plus(:carry_not_set)
  expect assemble("add 100").step(Row { a: 200 }, both) == Row { a: 300, next: 2 }
}

fn after_both(source: Str, before: Row, first: Misunderstanding, second: Misunderstanding) -> Row? {
  assemble(source).step(before, first.alone().plus(second))
}

test "one misunderstanding works on what the other gave" {
  expect after_both("sub 3", Row { a: 5 }, :borrow_reversed, :overflow_is_carry)
    == Row { a: 2, carry: true, overflow: true, next: 2 }
  expect after_both("inc; jnz 6", Row { next: 2 }, :jump_from_self, :jump_by_lines)
    == Row { next: 14 }
}

test "at INC and DEC, count-sets-carry beats the other misunderstandings about C" {
  other = each(Misunderstanding.carry_sticks, :carry_not_set, :borrow_reversed, :forgets_carry)
  for (source, b, carry) in [
    ("inc", 3, false),
    ("dec", 3, false),
    ("inc", 255, true),
    ("dec", 0, true),
  ] {
    expect after_both(source, Row { b, carry: not carry }, :count_sets_carry, other)?.carry == carry
  }
}
