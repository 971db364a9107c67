pub fn for_each_lane(lanes: LaneSet, visit: fn(Lane)) {
  var left = lanes
  while left != 0 {
    visit(masks.first_set_bit(left))
    left = masks.clear_first_set_bit(left)
  }
}

test "a batch is filled with the chosen lanes in order, until it's full" (chosen: u64, used: Lane) {
  var source = Batch { size: width }, batch = Batch { size: used }
  for lane in 0..width {
    source.seeds[lane] = u32(100 + lane)
    source.operands[15][lane] = u8(100 + lane)
  }

  left = batch.fill_from(source, chosen)
  var taken = List<Int>()
  for_each_lane(chosen & ~left, lane => taken.push(100 + lane))
  expect batch.size == min(used + chosen.count_ones(), width)
  expect batch.seeds[..batch.size].map(seed => Int(seed)) == List.filled(used, 0) + taken
  expect batch.operands[15][..batch.size].map(byte => Int(byte)) == List.filled(used, 0) + taken
  expect left == chosen & ~first_lanes(left.trailing_zeros())
}
