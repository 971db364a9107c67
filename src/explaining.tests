import ./plain { assemble }

fn labels(source: Str, before: Row, written: Row) -> List<Text> {
  explain(assemble(source), before, written).map(variant => variant.label())
}

test "every misunderstanding that fits is offered" {
  expect labels("adc 5", Row { a: 10, carry: true }, Row { a: 15, next: 2 }) == ["forgets-carry"]
  expect labels("jc 4", Row {}, Row { next: 6 }) == ["always-jumps", "test-reversed"]
}

test "a pair is offered only when no single misunderstanding fits" {
  expect labels("add 100", Row { a: 200 }, Row { a: 300, carry: true, next: 2 }) == ["no-wrap"]
  expect labels("add 100", Row { a: 200 }, Row { a: 300, next: 2 }) == ["carry-not-set + no-wrap"]
}

test "a row that's close to a misunderstanding's gets no explanation" {
  before = Row { a: 10, carry: true }
  expect labels("adc 5", before, Row { a: 15, b: 1, next: 2 }).is_empty()
  expect labels("adc 5", before, Row { a: 15, zero: true, next: 2 }).is_empty()
  expect labels("adc 5", before, Row { a: 15, next: 4 }).is_empty()
}
