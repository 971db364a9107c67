// Adds numbers to the end of some output, without making a Text for each.

// Each number below 1,000, at the right of four columns.
const small_numbers: List<u32> = List.filled_by(1000, n => "{n}".pad_start(4).bytes.load_le32(0))

// Returns the bytes of a number that's right-aligned in four columns, if it's a small one.
pub inline fn in_four_columns(number: Int) -> u32? { small_numbers.get(number) }

pub fn width_of(number: Int) -> Int {
  if 0 <= number < 1000 { 1 + Int(number >= 10) + Int(number >= 100) } else { "{number}".size }
}

// A number that's too wide sticks out.
pub fn add_right_aligned(edit out: List<u8>, number: Int, width: Int) {
  out.grow_by(width - width_of(number), ' ')
  out.extend_number(number, 10)
}

test "a number is aligned as it would be in a Text" (number: Int, small: i16, width: u8) {
  for each in [number, Int(small % 1100)] {
    var out = List<u8>()
    add_right_aligned(edit out, each, width % 12)
    expect out == "{each}".pad_start(width % 12).bytes
  }
}
