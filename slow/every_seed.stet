// src/lane_candidates.stet works out each draw to within 2^12 of Rng's, and never rejects one. This
// checks that no seed has a draw so close to the edge between two results that either could matter.
//
//     stet build slow/every_seed.stet && tmp/every_seed
import parallel
import random
import /src/candidates { seed_count }

// A candidate takes at most four draws for each of its instructions.
const most_draws = 64

// Every count that a candidate draws below is a factor of one of these.
const counts: [u64; 5] = [6, 7, 8, 9, 50]

const margin: u64 = 1 << 12

fn has_close_draw(seed: Int) -> Bool {
  var rng = random.new(seed), is_close = false
  for _ in 0..most_draws {
    draw = rng.next()
    for count in counts {
      is_close = is_close | ((draw +% margin) *% count <= 2 * margin * count)
    }
  }

  is_close
}

fn main() -> u8 {
  close = parallel.fold(
    seed_count,
    1024,
    0,
    (edit found, seed) => { found += Int(has_close_draw(seed)) },
    (edit found, take more) => { found += more },
  )

  Console.print("{close} of {seed_count.with_commas()} seeds have a draw that's too close to call")
  if close == 0 { 0 } else { 1 }
}
