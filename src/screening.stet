// Screens candidate programs on all cores, and keeps those that make the best worksheets.
must only panic explicitly

import parallel
import random
import ./candidates { Seed, Steps, seed_count }
import ./handout { Handout, is_caught }
import ./lane_candidates { Shape }
import ./lanes
import ./misunderstandings { Misunderstanding }
import ./shortlist { Shortlist }
import ./sieve
import ./worksheet { Worksheet }

// Candidates are screened a round at a time, and a core takes one part of a round at a time. The
// sheets that are chosen depend on the size of a round, but not on its parts.
const round_size = 131_072
const parts_per_round = 16

pub type SheetCount = Int where 1 <= it <= seed_count

pub data Request {
  sheets: SheetCount,
  steps: Steps,
  targets: List<Misunderstanding>,
  seed: Int,
  worked: Size = 0,

  // The search gives up after this many rounds in a row that find nothing new.
  patience: Size = 128,
} where worked < steps

pub data Selection { sheets: List<Handout>, screened: Size }
pub data TooFew { found: Size, screened: Size }

// Returns different worksheets, the best first. The same request always gives the same ones.
pub fn select(request: Request) -> Selection {
  claim if succeeds {
    result.sheets.size == request.sheets and every given in result.sheets {
      given.sheet.steps == request.steps
        and given.worked.size == request.worked
        and every target in request.targets { is_caught(given, target) }
    }
  }

  var rng = random.new(request.seed)
  start = rng.below(seed_count)
  var best = Shortlist.new(request.sheets), screened: Size = 0, idle_rounds = 0
  while best.passed.size < request.sheets {
    found = best.passed.size
    if idle_rounds >= request.patience or screened >= seed_count { fail TooFew { found, screened } }
    screen_round(request, (start + screened) % seed_count, round_size, edit best)
    idle_rounds = if best.passed.size > found { 0 } else { idle_rounds + 1 }
    screened += round_size
  }

  // Sheets with a target that first goes wrong in a worked row are a last resort, so the search
  // goes on for as long as each round replaces one.
  var preferred = 0
  while screened < seed_count {
    found = best.passed.count(each => each.rank < sieve.early_target_cost)
    if found == preferred or found >= request.sheets { break }
    preferred = found
    screen_round(request, (start + screened) % seed_count, round_size, edit best)
    screened += round_size
  }

  sheets = best.passed[..request.sheets].map(found => {
    sheet = Worksheet.of(found.seed, request.steps)
      else panic("screening passed a program that doesn't halt")
    Handout.of(sheet, request.worked) else panic("screening passed a sheet with no row left to do")
  })

  // This last check lets the search above be changed freely.
  for given in sheets {
    if given.sheet.steps != request.steps or not catches_all(given, request.targets) {
      panic("screening passed a sheet that misses a target")
    }
  }

  Selection { sheets, screened }
}

// Of equal sheets the earlier seed wins. The two shapes are never equal, so they can be screened
// one after the other. Loops usually fill the list, and then the rest needn't be proposed at all.
fn screen_round(request: Request, first: Seed, size: Size, edit best: Shortlist) {
  Request { steps, worked, targets, .. } = request
  part_size = size / parts_per_round
  for shape in Shape.all {
    if not sieve.is_worth_sifting(shape, targets, best.cutoff) { continue }
    parts = parallel.filled_by(parts_per_round, part => {
      start = (first + part * part_size) % seed_count
      batches = part_size / lanes.width
      copy sieve.sift(start, batches, steps, worked, shape, targets, best.for_part()).passed
    })

    var found = parts.join([])
    found.sort_by(each => each.rank)
    for each in found { best.offer(each, () => candidates.propose(each.seed, steps)) }
    if best.passed.size >= best.wanted { best.trim() }
  }
}

fn catches_all(given: Handout, targets: [Misunderstanding]) -> Bool {
  claim result == every target in targets { is_caught(given, target) }

  targets.all(target => given.catches(target))
}
