import ./step_set { StepSet, set_of }

test "a student is counted once, and only for what's likely" {
  no_wrap = Misunderstanding.no_wrap.alone()
  pair = Finding {
    variant: no_wrap.plus(:carry_not_set),
    explained: set_of([2]),
    contradicted: set_of([]),
  }

  single = Finding { variant: no_wrap, explained: set_of([1]), contradicted: set_of([]) }
  var tally = Tally.new()
  tally.add("Ada", false, [single, pair])
  tally.add("Bo   Li", false, [single, Finding { ..pair, contradicted: set_of([3]) }])
  groups = tally.commonest_first()
    .map(group => "{group.misunderstanding.label()}: {group.names.flatten().utf8_lossy()}")
  expect groups == ["no-wrap: Ada, Bo Li", "carry-not-set: Ada"]
}

test "a large class's names are all kept, in order" {
  found = [
    Finding {
      variant: Misunderstanding.no_wrap.alone(),
      explained: set_of([1]),
      contradicted: StepSet.new(),
    },
  ]
  names = List.filled_by(2000, number => "Student {number}")
  var tally = Tally.new()
  for some_names in names.chunks(700) {
    var later = Tally.new()
    for name in some_names { later.add(name, false, found) }
    tally.append(later)
  }

  [group] = tally.commonest_first() else panic("there's one group")
  expect group.size == 2000 and group.names.flatten() == names.join(", ").bytes
}
