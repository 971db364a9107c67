import ./plain { assemble }

fn labels(source: Str, before: Row, written: Row) -> List<Text> {
  explain(assemble(source), before, written).map(variant => variant.label())
}

test "every misunderstanding that fits is offered" {
  expect labels("adc 5", Row { a: 10, carry: true }, Row { a: 15, next: 2 }) == ["forgets-carry"]
  expect labels("jc 4", Row {}, Row { next: 6 }) == ["always-jumps", "test-reversed"]
}

test "a pair is offered only when no single misunderstanding fits" {
  expect labels("add 100", Row { a: 200 }, Row { a: 300, carry: true, next: 2 }) == ["no-wrap"]
  expect labels("add 100", Row { a: 200 }, Row { a: 300, next: 2 }) == ["carry-not-set + no-wrap"]
}

test "a row that's close to a misunderstanding's gets no explanation" {
  before = Row { a: 10, carry: true }
  expect labels("adc 5", before, Row { a: 15, b: 1, next: 2 }).is_empty()
  expect labels("adc 5", before, Row { a: 15, zero: true, next: 2 }).is_empty()
  expect labels("adc 5", before, Row { a: 15, next: 4 }).is_empty()
}

// The plain search, which tries every variant.
fn plain_explain(program: Program, before: Row, written: Row) -> List<Variant> {
  singles = Misunderstanding.all.map(each => each.alone())
  found = singles.filter(variant => program.step(before, variant) == written)
  if not found.is_empty() { return found }
  all_pairs().filter(variant => program.step(before, variant) == written)
}

fn all_pairs() -> List<Variant> {
  var found = List<Variant>()
  for index, second in Misunderstanding.all {
    for first in Misunderstanding.all[..index] { found.push(first.alone().plus(second)) }
  }

  found
}

fn expect_plain_explanations(instruction: Instruction, before: Row, variant: Variant, slip: Int) {
  program = Program.of([instruction])
  meant = program.step(before, variant) else before
  if not may_misread(variant, instruction.op) {
    expect program.step(before, variant) == program.step(before)
  }

  for written in [
    meant,
    Row { ..meant, a: meant.a + slip },
    Row { ..meant, carry: not meant.carry },
  ] {
    expect explain(program, before, written) == plain_explain(program, before, written)
  }
}

test "the row of any one or two misunderstandings is explained as the plain search does" {
  set_time_limit(120s)
  op = each(Op.all)
  before = each(Row { a: 200, b: 255, carry: true }, Row { a: 50, overflow: true }, Row { a: 300 })
  for variant in Misunderstanding.all.map(single => single.alone()) + all_pairs() {
    expect_plain_explanations(Instruction { op, operand: 100 }, before, variant, 1)
  }
}

test "any row at all is explained as the plain search does" (
  instruction: Instruction,
  row: Row,
  has: List<Misunderstanding>,
  slip: i8,
) {
  before = Row { ..row, a: row.a % 600, b: row.b % 600, next: 0 }
  expect_plain_explanations(instruction, before, Variant.of(has.first_items(3)), slip)
  program = Program.of([instruction])
  expect explain(program, row, before) == plain_explain(program, row, before)
}
