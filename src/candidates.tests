fn expect_sensible(program: Program) {
  expect program.instructions().find_where(each => each.op == :halt) == program.size - 1
  for index, instruction in program.instructions() {
    if instruction.op.is_jump() {
      expect program.fetch((index + 1) * instruction_size + instruction.offset()) is not none
    }
  }
}

test "a candidate ends with its only HALT, and every jump lands on an instruction" {
  steps = each(5..=60)
  for seed in 0..500 { expect_sensible(propose(seed, steps)) }
  expect_sensible(propose(seed_count - 1, steps))
}
