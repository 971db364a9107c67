// Some of a paper's steps, which count from 1. The first 63 take no allocation, and only a student
// who is stuck in a loop has more.
pub type StepSet { early: u64 = 0, late: List<Int> = [] }

StepSet is Equal

pub spec fn StepSet.has(self, step: Int) -> Bool {
  if step < 64 { step >= 0 and has_bit(@early, step) } else { @late.has(step) }
}

// Its size is the number of steps that it has from 1 to `last`.
pub spec fn StepSet.is_counted(self, last: Size) -> Bool {
  @early.count_ones() + @late.size == @count_up_to(last)
}

spec fn StepSet.count_up_to(self, last: Size) -> Int {
  range_list(0, last).count(index => @has(index + 1))
}

pub fn StepSet.new() -> StepSet {
  claim every step: Int { not result.has(step) }

  StepSet {}
}

// The step has to come after all that are there.
pub inline fn StepSet.push_if(edit self, is_member: Bool, step: Int) {
  claim every each: Int {
    @has(each) == ((old self).has(each) or (is_member and each == step))
  }

  claim every last: Size {
    if (old self).is_counted(last) and 1 <= step <= last and not (old self).has(step) {
      @is_counted(last)
    }
  }

  if step < 64 { @early |= u64(Int(is_member)) << step } else if is_member { @late.push(step) }

  prove every last: Size {
    if 1 <= step <= last and not (old self).has(step) {
      @count_up_to(last) == (old self).count_up_to(last) + Int(is_member)
    }
  } by {
    one_step_counts_once(old self, self, step, last)
  }
}

pub fn StepSet.size(self) -> Int { @early.count_ones() + @late.size }

pub inline fn StepSet.for_each(self, visit: fn(Int)) {
  var left = @early
  while left != 0 {
    visit(left.trailing_zeros())
    left &= left - 1
  }

  for step in @late { visit(step) }
}

pub fn StepSet.add_all(edit self, other: StepSet) {
  @early |= other.early
  if not other.late.is_empty() {
    @late.extend(other.late)
    @late.sort()
    @late.dedup()
  }
}

pub fn StepSet.has_all(self, other: StepSet) -> Bool {
  other.early & ~@early == 0
    and other.late.all(step => @late.get(@late.partition_point(each => each < step)) == step)
}

proof fn one_step_counts_once(before: StepSet, after: StepSet, step: Int, last: Size) {
  require not before.has(step),
    every each: Size { each == step or after.has(each) == before.has(each) }

  claim after.count_up_to(last)
    == before.count_up_to(last) + Int(1 <= step <= last and after.has(step))

  if last > 0 { one_step_counts_once(before, after, step, last - 1) }
}
