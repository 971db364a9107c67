// Collects who likely has each misunderstanding, so that the teacher knows what to go over.
import ./diagnosis { Finding }
import ./misunderstandings { Misunderstanding }

pub type Tally {
  pub readonly papers: Size = 0,
  pub readonly flawless: Size = 0,
  names: Map<Misunderstanding, List<Text>> = Map(),
}

pub fn Tally.new() -> Tally { Tally {} }

pub fn Tally.add(edit self, name: Str, is_flawless: Bool, findings: [Finding]) {
  @papers += 1
  if is_flawless { @flawless += 1 }
  for each in Misunderstanding.all {
    if findings.any(finding => finding.is_likely() and finding.variant.has(each)) {
      @names.get_or_insert(each, []).push(name)
    }
  }
}

// Each misunderstanding that was found and who has it, the commonest first.
pub fn Tally.groups(self) -> List<(Misunderstanding, List<Text>)> {
  @names
    .map((misunderstanding, names) => (misunderstanding, names))
    .sorted_by(((_, names)) => -names.size)
}

test "a student is counted once, and only for what's likely" {
  no_wrap = Misunderstanding.no_wrap.alone()
  pair = Finding { variant: no_wrap.plus(:carry_not_set), explained: [2], contradicted: [] }
  single = Finding { variant: no_wrap, explained: [1], contradicted: [] }
  var tally = Tally.new()
  tally.add("Ada", false, [single, pair])
  tally.add("Bo", false, [single, Finding { ..pair, contradicted: [3] }])
  groups = tally.groups().map(((each, names)) => "{each.label()}: {names.join(" ")}")
  expect groups == ["no-wrap: Ada Bo", "carry-not-set: Ada"]
}
