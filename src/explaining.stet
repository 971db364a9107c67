// Explains a wrong row by rerunning its step on variants of the processor.
must only panic explicitly

import ./machine { Program, Row }
import ./misunderstandings { Misunderstanding, Variant }

// Returns each single misunderstanding that gives exactly the written row. If none does, it returns
// each pair that does, since a student who doesn't wrap often doesn't see a carry either.
pub fn explain(program: Program, before: Row, written: Row) -> List<Variant> {
  claim every variant in result { program.step(before, variant) == written }
  claim every single in Misunderstanding.all {
    if program.step(before, single.alone()) == written { result.has(single.alone()) }
  }

  singles = Misunderstanding.all.map(each => each.alone())
  found = singles.filter(variant => program.step(before, variant) == written)
  if not found.is_empty() { return found }
  pairs().filter(variant => program.step(before, variant) == written)
}

fn pairs() -> List<Variant> {
  var found = List<Variant>()
  for index, second in Misunderstanding.all {
    for first in Misunderstanding.all[..index] { found.push(first.alone().plus(second)) }
  }

  found
}
