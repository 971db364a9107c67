// Screens candidate programs on all cores, and keeps those that make the best worksheets.
must only panic explicitly

import parallel
import random
import ./candidates { Seed, Steps, seed_count }
import ./lanes
import ./machine { Program }
import ./misunderstandings { Misunderstanding }
import ./sieve { Passed }
import ./worksheet { Worksheet, changes_answer }

// Candidates are screened a round at a time, and a core takes one part of a round at a time. The
// sheets that are chosen depend on the size of a round, but not on its parts.
const round_size = 131_072
const parts_per_round = 4
const part_size = round_size / parts_per_round

pub type SheetCount = Int where 1 <= it <= seed_count

pub data Request {
  sheets: SheetCount,
  steps: Steps,
  targets: List<Misunderstanding>,
  seed: Int,

  // The search gives up after this many rounds in a row that find nothing new.
  patience: Size = 128,
}

pub data Selection { sheets: List<Worksheet>, screened: Size }
pub data TooFew { found: Size, screened: Size }

// Returns different worksheets, the best first. The same request always gives the same ones.
pub fn select(request: Request) -> Selection {
  claim if succeeds {
    result.sheets.size == request.sheets and every sheet in result.sheets {
      sheet.steps == request.steps
        and every target in request.targets { changes_answer(sheet, target) }
    }
  }

  var rng = random.new(request.seed)
  start = rng.below(seed_count)
  var passed = List<Passed>(), programs = Set<Program>(), screened: Size = 0, idle_rounds = 0
  while passed.size < request.sheets {
    if idle_rounds >= request.patience or screened >= seed_count {
      fail TooFew { found: passed.size, screened }
    }

    idle_rounds += 1
    for found in screen_round(request, (start + screened) % seed_count) {
      if programs.add(candidates.propose(found.seed, request.steps)) {
        passed.push(found)
        idle_rounds = 0
      }
    }

    screened += round_size
  }

  passed.sort_by(found => found.rank)
  sheets = passed[..request.sheets].map(found => {
    Worksheet.of(found.seed, request.steps)
      else panic("screening passed a program that doesn't halt")
  })

  // This last check lets the search above be changed freely.
  for sheet in sheets {
    if sheet.steps != request.steps or not catches_all(sheet, request.targets) {
      panic("screening passed a sheet that misses a target")
    }
  }

  Selection { sheets, screened }
}

// A part leaves a sheet out only if it has enough better ones, and then this is the last round.
fn screen_round(request: Request, first: Seed) -> List<Passed> {
  parts = parallel.filled_by(parts_per_round, part => {
    start = (first + part * part_size) % seed_count
    sieve.best_of(start, part_size / lanes.width, request.steps, request.targets, request.sheets)
  })

  parts.join([])
}

fn catches_all(sheet: Worksheet, targets: [Misunderstanding]) -> Bool {
  claim result == every target in targets { changes_answer(sheet, target) }

  targets.all(target => sheet.wrong_answer(target) is not none)
}
