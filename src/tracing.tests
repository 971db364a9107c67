import ./misunderstandings { Misunderstanding, correct }
import ./plain { assemble }

// Adds 100 three times with the carry, in 11 steps.
const triple = "ldb 3; lda 0; adc 100; dec; jnz -6; halt"

test "a program has an answer only if it halts within the steps" {
  expect answer(assemble(triple), 11, correct) == Answer { a: 44, b: 0 }
  expect answer(assemble(triple), 10, correct) is none
  expect answer(assemble("jnc -2; halt"), 60, correct) is none
  expect answer(assemble("jnc 2; halt"), 60, correct) is none
}

test "a trace has a row for each step before HALT" {
  rows = trace(assemble(triple), 20, correct)
  expect rows.map(row => row.next) == [2, 4, 6, 8, 4, 6, 8, 4, 6, 8, 10]
  expect rows.last() == Row { a: 44, zero: true, carry: true, next: 10 }
  expect trace(assemble(triple), 4, correct) == rows[..4]
}

test "a misunderstanding lasts for the whole run" {
  expect answer(assemble(triple), 11, Misunderstanding.no_wrap.alone()) == Answer { a: 300, b: 0 }
  expect answer(assemble(triple), 14, Misunderstanding.jump_from_self.alone())
    == Answer { a: 100, b: 0 }
}
