// Keeps the best of the different programs that it's offered.
must only panic explicitly

import ./candidates { Seed }
import ./machine { Program }

// The smaller rank is the better sheet.
pub type Rank = Int

pub data Passed { seed: Seed, rank: Rank }

pub type Shortlist {
  pub readonly wanted: Size where it > 0,

  // After `trim`, the best are first, and of equals the one that was offered first.
  pub readonly passed: List<Passed> = [],

  // There are already enough sheets of this rank or better, so only a smaller one is of use.
  pub readonly cutoff: Rank = Int.max_value(),

  programs: Set<Program> = Set(),
}

pub fn Shortlist.new(wanted: Size) -> Shortlist {
  require wanted > 0

  Shortlist { wanted }
}

// An empty list, for sheets that will be offered to this one afterward.
pub fn Shortlist.for_part(self) -> Shortlist { Shortlist { wanted: @wanted, cutoff: @cutoff } }

pub inline fn Shortlist.offer(edit self, found: Passed, program: fn() -> Program) {
  if found.rank < @cutoff and @programs.add(program()) {
    @passed.push(found)
    if @passed.size - @wanted >= @wanted / 2 { @trim() }
  }
}

pub fn Shortlist.trim(edit self) {
  @passed.sort_by(found => found.rank)
  if @passed.get(@wanted - 1) is some(last) { @cutoff = last.rank }
  @passed.truncate(@wanted)
}
