// Explains a wrong row by rerunning its step on variants of the processor.
must only panic explicitly

import ./machine { Instruction, Op, Program, Row }
import ./misunderstandings { Misunderstanding, Variant, correct }

// Returns each single misunderstanding that gives exactly the written row. If none does, it returns
// each pair that does, since a student who doesn't wrap often doesn't see a carry either.
pub fn explain(program: Program, before: Row, written: Row) -> List<Variant> {
  claim every variant in result { program.step(before, variant) == written }
  claim are_the_simplest(program, before, written, result)

  // Nothing fits if the search gives up before its loops.
  prove every variant: Variant {
    if program.step(before, variant) == written {
      program.step(before) is not none
        and program.fetch(before.next) is some(fetched)
        and is_within_reach(fetched, before, written)
    }
  } by {
    any_variant_is_within_reach(program, before, written, variant)
  }

  var found = List<Variant>()
  instruction = program.fetch(before.next) else return found
  if not is_within_reach(instruction, before, written) { return found }

  // A misunderstanding of some other instruction gives the right row, alone or with another.
  right = program.step(before) else return found
  is_right = right.is_same(written)
  suspects = if is_right { Misunderstanding.all[..] } else { bearing_on[Int(instruction.op)][..] }
  singles = if is_right {
    every_misunderstanding
  } else {
    variants_bearing_on[Int(instruction.op)].shared_with(culprits(right, written))
  }

  prove every each: Misunderstanding {
    if program.step(before, each.alone()) == written { singles.has(each) }
  } by {
    tables_agree(instruction.op, each)
    single_is_a_culprit(program, before, written, each)
    if not bears_on(each, instruction.op) {
      others_make_no_difference(program, before, instruction.op, each.alone(), correct)
    }
  }

  for single in singles.members() {
    invariant every variant in found {
      program.step(before, variant) == written and variant.size() == 1
    }

    invariant found.is_empty() or a_single_fits(program, before, written)
    invariant every each: Misunderstanding {
      if program.step(before, each.alone()) == written {
        _rest.has(each) or found.has(each.alone())
      }
    }

    if program.step(before, single.alone()) is some(row) and row.is_same(written) {
      found.push(single.alone())
    }
  }

  if not found.is_empty() { return found }
  prove not a_single_fits(program, before, written)
  for index, second in suspects {
    invariant every variant in found {
      program.step(before, variant) == written and variant.size() == 2
    }

    invariant every j in 0..index {
      every i in 0..j {
        is_covered(program, before, written, found, suspects[i].alone().plus(suspects[j]))
      }
    }

    for at, first in suspects[..index] {
      invariant every variant in found {
        program.step(before, variant) == written and variant.size() == 2
      }

      invariant every j in 0..index {
        every i in 0..j {
          is_covered(program, before, written, found, suspects[i].alone().plus(suspects[j]))
        }
      }

      invariant every i in 0..at {
        is_covered(program, before, written, found, suspects[i].alone().plus(second))
      }

      proof misunderstandings.pair_is_a_set(first, second)
      pair = first.alone().plus(second)
      if program.step(before, pair) == written { found.push(pair) }
    }
  }

  // With no single that fits, both members of a pair that does are suspects.
  prove every first: Misunderstanding {
    every second: Misunderstanding {
      is_covered(program, before, written, found, first.alone().plus(second))
    }
  } by {
    misunderstandings.pair_is_a_set(first, second)
    if program.step(before, first.alone().plus(second)) == written {
      pair_bears_on(program, before, written, instruction.op, first, second)
      prove suspects.has(first) and suspects.has(second) and first != second
    }
  }

  found
}

// The variant has been found, if it gives the written row.
spec fn is_covered(
  program: Program,
  before: Row,
  written: Row,
  found: [Variant],
  variant: Variant,
) -> Bool {
  program.step(before, variant) != written or found.has(variant)
}

// The variants have every single misunderstanding that gives the written row. If there's one,
// they're all singles. Otherwise they're all pairs, and have every pair that gives it.
pub spec fn are_the_simplest(
  program: Program,
  before: Row,
  written: Row,
  variants: [Variant],
) -> Bool {
  if a_single_fits(program, before, written) {
    variants.all(variant => variant.size() == 1) and every single: Misunderstanding {
      is_covered(program, before, written, variants, single.alone())
    }
  } else {
    variants.all(variant => variant.size() == 2) and every first: Misunderstanding {
      every second: Misunderstanding {
        is_covered(program, before, written, variants, first.alone().plus(second))
      }
    }
  }
}

spec fn a_single_fits(program: Program, before: Row, written: Row) -> Bool {
  any single: Misunderstanding { program.step(before, single.alone()) == written }
}

const every_misunderstanding = Variant.of(Misunderstanding.all)
const changing_a = Variant.of([:forgets_carry, :no_wrap, :stops_at_limit, :compare_stores])

const changing_carry =
  Variant.of([:forgets_carry, :carry_not_set, :carry_sticks, :borrow_reversed, :count_sets_carry])

const changing_overflow = Variant.of([:forgets_carry, :overflow_is_carry, :overflow_not_set])

// The misunderstandings that could each account for what's wrong in A, C and V.
fn culprits(right: Row, written: Row) -> Variant {
  for_a = if written.a != right.a { changing_a } else { every_misunderstanding }
  for_carry = if written.carry != right.carry { changing_carry } else { every_misunderstanding }
  for_overflow = if written.overflow != right.overflow {
    changing_overflow
  } else {
    every_misunderstanding
  }

  for_a.shared_with(for_carry).shared_with(for_overflow)
}

// Whether a misunderstanding can ever change what this instruction does.
table bears_on(misunderstanding: Misunderstanding, op: Op) -> Bool {
  :forgets_carry              | _ => op is :adc | :sbc
  :carry_not_set or :carry_sticks or :overflow_is_carry or :overflow_not_set | _ => op.calculates()
  :borrow_reversed            | _ => op is :sub | :sbc | :cmp
  :count_sets_carry           | _ => op is :inc | :dec
  :no_wrap or :stops_at_limit | _ => op.calculates() or op is :inc | :dec
  :compare_stores             | _ => op == :cmp
  :jump_from_self or :jump_to_number or :jump_by_lines or :always_jumps or :test_reversed | _ => op.is_jump()
}

// By opcode.
const bearing_on: List<List<Misunderstanding>> =
  Op.all.map(op => Misunderstanding.all.filter(each => bears_on(each, op)))

const variants_bearing_on: List<Variant> = bearing_on.map(members => Variant.of(members))

// If this is false, the variant runs the instruction as the real processor does.
pub fn may_misread(variant: Variant, op: Op) -> Bool {
  variant.shared_with(variants_bearing_on[Int(op)]) != correct
}

// This is false only if no variant gives the row. It settles most slips of arithmetic, which would
// otherwise be tried against every pair.
fn is_within_reach(instruction: Instruction, before: Row, written: Row) -> Bool {
  if not instruction.op.calculates() { return instruction.op == :lda or written.a == before.a }

  // The sum is off by the carry at most, apart from any wrap.
  direction = if instruction.op is :add | :adc { 1 } else { -1 }
  gap = u8.wrap(direction * (written.a - before.a) - instruction.operand)
  gap <= 1 or written.a is 0 | 255 or (instruction.op == :cmp and written.a == before.a)
}

// Each shortcut in the search is safe, for any row.

proof fn any_variant_is_within_reach(
  program: Program,
  before: Row,
  written: Row,
  variant: Variant,
) {
  require program.step(before, variant) == written

  claim program.fetch(before.next) is some(instruction)
    and is_within_reach(instruction, before, written)
  claim program.step(before) is not none
}

proof fn tables_agree(op: Op, each: Misunderstanding) {
  claim every_misunderstanding.has(each)
  claim bearing_on[Int(op)].has(each) == bears_on(each, op)
  claim variants_bearing_on[Int(op)].has(each) == bears_on(each, op)
}

proof fn others_make_no_difference(
  program: Program,
  before: Row,
  op: Op,
  one: Variant,
  other: Variant,
) {
  require program.fetch(before.next) is some(instruction) and instruction.op == op
  require every each: Misunderstanding {
    if bears_on(each, op) { one.has(each) == other.has(each) }
  }

  claim program.step(before, one) == program.step(before, other)
}

proof fn single_is_a_culprit(
  program: Program,
  before: Row,
  written: Row,
  single: Misunderstanding,
) {
  require program.step(before, single.alone()) == written

  claim program.step(before) is some(right) and culprits(right, written).has(single)
}

proof fn pair_bears_on(
  program: Program,
  before: Row,
  written: Row,
  op: Op,
  first: Misunderstanding,
  second: Misunderstanding,
) {
  require program.fetch(before.next) is some(instruction) and instruction.op == op
  require program.step(before, first.alone().plus(second)) == written
  require not a_single_fits(program, before, written)

  claim bearing_on[Int(op)].has(first) and bearing_on[Int(op)].has(second)

  pair = first.alone().plus(second)
  if not bears_on(first, op) {
    others_make_no_difference(program, before, op, pair, second.alone())
  }

  if not bears_on(second, op) {
    others_make_no_difference(program, before, op, pair, first.alone())
  }
}

pub proof fn reads_it_rightly(program: Program, before: Row, op: Op, variant: Variant) {
  require program.fetch(before.next) is some(instruction) and instruction.op == op

  claim may_misread(variant, op) or program.step(before, variant) == program.step(before)

  // Such a variant has nothing that bears on the instruction.
  if not may_misread(variant, op) {
    prove every each: Misunderstanding {
      if bears_on(each, op) { not variant.has(each) }
    }

    others_make_no_difference(program, before, op, variant, correct)
  }
}
