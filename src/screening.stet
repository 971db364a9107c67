// Screens candidate programs on all cores, and keeps those that make the best worksheets.
must only panic explicitly

import parallel
import random
import ./candidates { Seed, Steps, seed_count }
import ./machine { Program }
import ./misunderstandings { Misunderstanding }
import ./tracing { Answer }
import ./worksheet { Worksheet, changes_answer }

// Candidates are screened a round at a time, and a core takes one batch of a round at a time.
const batch_size = 2048
const batches_per_round = 64
const round_size = batch_size * batches_per_round

pub type SheetCount = Int where 1 <= it <= seed_count

pub data Request {
  sheets: SheetCount,
  steps: Steps,
  targets: List<Misunderstanding>,
  seed: Int,

  // The search gives up after this many rounds in a row that find nothing new.
  patience: Size = 128,
}

pub data Selection { sheets: List<Worksheet>, screened: Size }
pub data TooFew { found: Size, screened: Size }

// Returns different worksheets, the best first. The same request always gives the same ones.
pub fn select(request: Request) -> Selection {
  claim if succeeds {
    result.sheets.size == request.sheets and every sheet in result.sheets {
      sheet.steps == request.steps
        and every target in request.targets { changes_answer(sheet, target) }
    }
  }

  var rng = random.new(request.seed)
  start = rng.below(seed_count)
  var passed = List<Passed>(), programs = Set<Program>(), screened: Size = 0, idle_rounds = 0
  while passed.size < request.sheets {
    if idle_rounds >= request.patience or screened >= seed_count {
      fail TooFew { found: passed.size, screened }
    }

    idle_rounds += 1
    for found in screen_round(request, (start + screened) % seed_count) {
      if programs.add(found.sheet.program) {
        passed.push(found)
        idle_rounds = 0
      }
    }

    screened += round_size
  }

  passed.sort_by(found => found.rank)
  sheets = passed[..request.sheets].map(found => found.sheet)

  // This last check lets the search above be changed freely.
  for sheet in sheets {
    if sheet.steps != request.steps or not catches_all(sheet, request.targets) {
      panic("screening passed a sheet that misses a target")
    }
  }

  Selection { sheets, screened }
}

type Passed { sheet: Worksheet, rank: Rank }

fn screen_round(request: Request, first: Seed) -> List<Passed> {
  batches = parallel.filled_by(batches_per_round, batch => {
    var passed = List<Passed>()
    for index in 0..batch_size {
      seed = (first + batch * batch_size + index) % seed_count
      sheet = Worksheet.of(seed, request.steps) else continue
      if catches_all(sheet, request.targets) {
        passed.push(Passed { sheet, rank: rank(sheet, request.targets) })
      }
    }

    passed
  })

  batches.join([])
}

fn catches_all(sheet: Worksheet, targets: [Misunderstanding]) -> Bool {
  claim result == every target in targets { changes_answer(sheet, target) }

  targets.all(target => sheet.wrong_answer(target) is not none)
}

// The smaller rank is the better sheet, and an earlier field matters more.
data Rank {
  confusable_targets: Int,

  // How far the key falls short of filling three quarters of the rows.
  wasted_rows: Int,

  // Straight programs catch a little more, so without this hardly any sheet would jump backward.
  lacks_loop: Bool,

  // Misunderstandings, targeted or not, that have no wrong answer of their own.
  unseen: Int,
}

Rank is Ordered

fn rank(sheet: Worksheet, targets: [Misunderstanding]) -> Rank {
  answers: List<Answer?> = Misunderstanding.all.map(each => sheet.wrong_answer(each))
  Rank {
    confusable_targets: targets.count(target => is_confusable(sheet, target, targets, answers)),
    wasted_rows: max(sheet.steps * 3 / 4 - sheet.key().size, 0),
    lacks_loop: not sheet.program.instructions()
      .any(each => each.op.is_jump() and each.offset() < 0),
    unseen: answers.count(answer => not is_unique(answer, answers)),
  }
}

// Whether the key could mislead the teacher about this target: another target has its wrong answer,
// or any other misunderstanding has that answer and first goes wrong at the same step.
fn is_confusable(
  sheet: Worksheet,
  target: Misunderstanding,
  targets: [Misunderstanding],
  answers: [Answer?],
) -> Bool {
  proved require answers.size == Misunderstanding.all.size

  Misunderstanding.all.any(other => {
    other != target
      and answers[Int(other)] == answers[Int(target)]
      and (targets.has(other) or sheet.first_wrong_step(other) == sheet.first_wrong_step(target))
  })
}

fn is_unique(answer: Answer?, answers: [Answer?]) -> Bool {
  answer is not none and answers.count(other => other == answer) == 1
}
