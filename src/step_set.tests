// The steps have to be in order.
pub fn set_of(steps: [Int]) -> StepSet {
  var set = StepSet {}
  for step in steps { set.push_if(true, step) }
  set
}

pub fn listed(set: StepSet) -> List<Int> {
  var steps = List<Int>()
  set.for_each(step => steps.push(step))
  steps
}

fn in_order(numbers: [u8]) -> List<Int> { Set.of(numbers.map(n => Int(n) + 1)).keys().sorted() }

test "a set of steps holds early and late ones alike" (some_steps: List<u8>, others: List<u8>) {
  var set = set_of(in_order(some_steps))
  other = set_of(in_order(others))
  expect set.size() == in_order(some_steps).size
  expect set.has_all(other) == others.all(step => some_steps.has(step))
  set.add_all(other)
  expect listed(set) == in_order(some_steps + others) and set.has_all(other)
}
