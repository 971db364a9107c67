// The misunderstandings that students commonly have. machine.stet says what each one does.
// For speed, lane_machine.stet does so again, and tables in sieve.stet and explaining.stet say what
// each can affect. Tests compare all three with machine.stet.
must not panic

pub table Misunderstanding | habit: Str {
  forgets_carry            | "leaves C out of ADC and SBC"
  carry_not_set            | "writes C = 0 even when the result doesn't fit"
  carry_sticks             | "never puts C back to 0"
  borrow_reversed          | "writes C the wrong way round after subtracting"
  count_sets_carry         | "lets INC and DEC change C"
  overflow_is_carry        | "copies C into V"
  overflow_not_set         | "writes V = 0 even after a signed overflow"
  no_wrap                  | "keeps a result that's above 255 or below 0"
  stops_at_limit           | "stops at 255 or 0 instead of wrapping"
  compare_stores           | "puts CMP's result in A"
  jump_from_self           | "counts a jump from the jump's own address"
  jump_to_number           | "takes a forward jump's number as its address"
  jump_by_lines            | "counts a jump in instructions, not bytes"
  always_jumps             | "jumps whatever the flag is"
  test_reversed            | "jumps exactly when the jump shouldn't be taken"
}

pub const misunderstanding_count = Misunderstanding.all.size

// The name that the teacher reads and types.
pub fn Misunderstanding.label(self) -> Text { @name.replace("_", "-") }

// The misunderstandings that one variant of the processor has. The real processor has none.
pub type Variant { bits: u16 }

Variant is Equal

pub const correct = Variant { bits: 0 }

pub fn Misunderstanding.alone(self) -> Variant {
  claim every each: Misunderstanding { result.has(each) == (each == self) }

  correct.plus(self)
}

pub fn Variant.plus(self, added: Misunderstanding) -> Variant {
  claim every each: Misunderstanding { result.has(each) == (@has(each) or each == added) }

  Variant { bits: @bits | (u16(1) << Int(added)) }
}

pub fn Variant.has(self, wanted: Misunderstanding) -> Bool { (@bits >> Int(wanted)) & 1 == 1 }

// How many misunderstandings it has.
pub spec fn Variant.size(self) -> Int { @bits.count_ones() }

pub proof fn pair_is_a_set(first: Misunderstanding, second: Misunderstanding) {
  spec pair = first.alone().plus(second)
  claim pair == second.alone().plus(first)
  claim if first == second { pair == first.alone() } else { pair.size() == 2 }
}

pub fn Variant.of(members: [Misunderstanding]) -> Variant {
  var variant = correct
  for member in members { variant = variant.plus(member) }
  variant
}

pub fn Variant.together_with(self, other: Variant) -> Variant {
  Variant { bits: @bits | other.bits }
}

pub fn Variant.shared_with(self, other: Variant) -> Variant { Variant { bits: @bits & other.bits } }

// Goes through a variant's misunderstandings, in the table's order.
pub type Members { bits: u16 }

// Whether it's still to come.
pub spec fn Members.has(self, wanted: Misunderstanding) -> Bool {
  Variant { bits: @bits }.has(wanted)
}

pub Members is Iterator {
  fn next(edit self) -> Misunderstanding? {
    claim every each: Misunderstanding { (old self).has(each) == (result == each or @has(each)) }
    claim every each: Misunderstanding {
      if @has(each) { result is some(member) and Int(member) < Int(each) }
    }

    member = try Misunderstanding.all.get(@bits.trailing_zeros())
    @bits &= @bits -% 1
    member
  }
}

pub fn Variant.members(self) -> Members { Members { bits: @bits } }

pub fn Variant.label(self) -> Text { @members().map(each => each.label()).join(" + ") }

expect Misunderstanding.no_wrap.alone().plus(:carry_not_set).label() == "carry-not-set + no-wrap"
