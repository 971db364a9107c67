// Explains a wrong row by rerunning its step on variants of the processor.
must only panic explicitly

import ./machine { Instruction, Op, Program, Row }
import ./misunderstandings { Misunderstanding, Variant, correct }

// Returns each single misunderstanding that gives exactly the written row. If none does, it returns
// each pair that does, since a student who doesn't wrap often doesn't see a carry either.
pub fn explain(program: Program, before: Row, written: Row) -> List<Variant> {
  claim every variant in result { program.step(before, variant) == written }
  tested claim every single in Misunderstanding.all {
    if program.step(before, single.alone()) == written { result.has(single.alone()) }
  }

  var found = List<Variant>()
  instruction = program.fetch(before.next) else return found
  if not is_within_reach(instruction, before, written) { return found }

  // A misunderstanding of some other instruction gives the right row, alone or with another.
  right = program.step(before) else return found
  is_right = right.is_same(written)
  suspects = if is_right { Misunderstanding.all[..] } else { bearing_on[Int(instruction.op)][..] }
  singles = if is_right {
    every_misunderstanding
  } else {
    variants_bearing_on[Int(instruction.op)].shared_with(culprits(right, written))
  }

  for single in singles.members() {
    if program.step(before, single.alone()) is some(row) and row.is_same(written) {
      found.push(single.alone())
    }
  }

  if not found.is_empty() { return found }
  for index, second in suspects {
    for first in suspects[..index] {
      pair = first.alone().plus(second)
      if program.step(before, pair) == written { found.push(pair) }
    }
  }

  found
}

const every_misunderstanding = Variant.of(Misunderstanding.all)
const changing_a = Variant.of([:forgets_carry, :no_wrap, :stops_at_limit, :compare_stores])

const changing_carry =
  Variant.of([:forgets_carry, :carry_not_set, :carry_sticks, :borrow_reversed, :count_sets_carry])

const changing_overflow = Variant.of([:forgets_carry, :overflow_is_carry, :overflow_not_set])

// The misunderstandings that could each account for what's wrong in A, C and V.
fn culprits(right: Row, written: Row) -> Variant {
  for_a = if written.a != right.a { changing_a } else { every_misunderstanding }
  for_carry = if written.carry != right.carry { changing_carry } else { every_misunderstanding }
  for_overflow = if written.overflow != right.overflow {
    changing_overflow
  } else {
    every_misunderstanding
  }

  for_a.shared_with(for_carry).shared_with(for_overflow)
}

// Whether a misunderstanding can ever change what this instruction does.
table bears_on(misunderstanding: Misunderstanding, op: Op) -> Bool {
  :forgets_carry              | _ => op is :adc | :sbc
  :carry_not_set or :carry_sticks or :overflow_is_carry or :overflow_not_set | _ => op.calculates()
  :borrow_reversed            | _ => op is :sub | :sbc | :cmp
  :count_sets_carry           | _ => op is :inc | :dec
  :no_wrap or :stops_at_limit | _ => op.calculates() or op is :inc | :dec
  :compare_stores             | _ => op == :cmp
  :jump_from_self or :jump_to_number or :jump_by_lines or :always_jumps or :test_reversed | _ => op.is_jump()
}

// By opcode.
const bearing_on: List<List<Misunderstanding>> =
  Op.all.map(op => Misunderstanding.all.filter(each => bears_on(each, op)))

const variants_bearing_on: List<Variant> = bearing_on.map(members => Variant.of(members))

// If this is false, the variant runs the instruction as the real processor does.
pub fn may_misread(variant: Variant, op: Op) -> Bool {
  variant.shared_with(variants_bearing_on[Int(op)]) != correct
}

// This is false only if no variant gives the row. It settles most slips of arithmetic, which would
// otherwise be tried against every pair.
fn is_within_reach(instruction: Instruction, before: Row, written: Row) -> Bool {
  if not instruction.op.calculates() { return instruction.op == :lda or written.a == before.a }

  // The sum is off by the carry at most, apart from any wrap.
  direction = if instruction.op is :add | :adc { 1 } else { -1 }
  gap = u8.wrap(direction * (written.a - before.a) - instruction.operand)
  gap <= 1 or written.a is 0 | 255 or (instruction.op == :cmp and written.a == before.a)
}
