// Some of a paper's steps, which count from 1. The first 63 take no allocation, and only a student
// who is stuck in a loop has more.
pub type StepSet { early: u64 = 0, late: List<Int> = [] }

StepSet is Equal

pub fn StepSet.new() -> StepSet { StepSet {} }

// The steps have to be in order.
pub fn StepSet.of(steps: [Int]) -> StepSet {
  var set = StepSet {}
  for step in steps { set.push_if(true, step) }
  set
}

// The step has to come after all that are there.
pub inline fn StepSet.push_if(edit self, is_member: Bool, step: Int) {
  if step < 64 { @early |= u64(Int(is_member)) << step } else if is_member { @late.push(step) }
}

pub fn StepSet.size(self) -> Int { @early.count_ones() + @late.size }

pub inline fn StepSet.for_each(self, visit: fn(Int)) {
  var left = @early
  while left != 0 {
    visit(left.trailing_zeros())
    left &= left - 1
  }

  for step in @late { visit(step) }
}

pub fn StepSet.add_all(edit self, other: StepSet) {
  @early |= other.early
  if not other.late.is_empty() {
    @late.extend(other.late)
    @late.sort()
    @late.dedup()
  }
}

pub fn StepSet.has_all(self, other: StepSet) -> Bool {
  other.early & ~@early == 0
    and other.late.all(step => @late.get(@late.partition_point(each => each < step)) == step)
}
