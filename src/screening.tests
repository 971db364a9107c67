import sim
import ./machine { Program, Row }
import ./misunderstandings { correct }
import ./plain { bytes_of, plain_step }
import ./tracing { Answer }

const usual: List<Misunderstanding> = [:forgets_carry, :overflow_is_carry, :jump_from_self]

// Runs the printed bytes on the plain processor.
fn expect_plain_answer(sheet: Worksheet) {
  bytes = bytes_of(sheet.program)
  var row = Row {}
  for _ in 0..sheet.steps { row = plain_step(bytes, row) else break }
  expect bytes[row.next] == 0
  expect sheet.answer == Answer { a: row.a, b: row.b }
}

test "a class of forty gets different loops, whose answers tell the targets apart" {
  set_time_limit(120s)
  sheets = select(Request { sheets: 40, steps: 14, targets: usual, seed: 1 }).sheets
    .map(given => given.sheet)
  expect Set.of(sheets.map(sheet => bytes_of(sheet.program))).size == 40
  for sheet in sheets {
    expect_plain_answer(sheet)
    expect Set.of(usual.filter_map(target => sheet.wrong_answer(target))).size == 3
    expect 10 <= sheet.key().size <= 14
    expect not sheet.key().map(row => row.next).is_sorted()
  }
}

test "with four rows worked, a class of forty still gets the starred answers of its keys" {
  set_time_limit(120s)
  steps = each(8, 14)  // Eight steps take more than one round.
  sheets = select(Request { sheets: 40, steps, targets: usual, seed: 1, worked: 4 }).sheets
  for given in sheets {
    expect given.worked.size == 4 and given.sheet.key().size >= steps * 3 / 4
    expect usual.all(target => {
      given.sheet.wrong_answer(target) is not none and given.sheet.first_wrong_step(target) > 4
    })
  }
}

test "every pair of misunderstandings can be targeted together" {
  sheets = List
    .filled_by(20_000, seed => Worksheet.of(seed, 14))
    .filter_map(sheet => Handout.of(try sheet, 0))
  for first in Misunderstanding.all {
    for second in Misunderstanding.all {
      expect sheets.any(sheet => catches_all(sheet, [first, second]))
    }
  }
}

test "the search gives up when no program can catch the targets" {
  set_time_limit(120s)
  request = Request { sheets: 1, steps: 5, targets: [:jump_to_number], seed: 1, patience: 2 }
  expect select(request) fails TooFew { found: 0, screened: 262_144 }
}

// The plain search, which makes a worksheet of every seed and ranks them one at a time.
fn plain_best_of(
  first: Seed,
  seeds: Size,
  steps: Steps,
  worked: Size,
  targets: [Misunderstanding],
) -> List<Seed> {
  var passed = List<(Seed, PlainRank)>(), programs = Set<Program>()
  for index in 0..seeds {
    sheet = Worksheet.of((first + index) % seed_count, steps) else continue
    if sheet.key().size > worked
        and targets.all(target => sheet.wrong_answer(target) is not none)
        and targets.all(target => goes_wrong_after(sheet, worked, target))
        and programs.add(sheet.program) {
      passed.push((sheet.seed, plain_rank(sheet, worked, targets)))
    }
  }

  passed.sorted_by(((_, rank)) => rank).map(((seed, _)) => seed)
}

fn goes_wrong_after(sheet: Worksheet, worked: Size, target: Misunderstanding) -> Bool {
  var row = Row {}
  for step in 1..=sheet.steps {
    row = sheet.program.step(row, if step <= worked { correct } else { target.alone() }) else break
  }

  sheet.program.halts_at(row.next) and Answer { a: row.a, b: row.b } != sheet.answer
}

// The smaller rank is the better sheet, and an earlier field matters more.
data PlainRank {
  // Targets that first go wrong in a worked row.
  early_targets: Int,

  confusable_targets: Int,

  // How far the key falls short of filling three quarters of the rows.
  wasted_rows: Int,

  // Straight programs catch a little more, so without this hardly any sheet would jump backward.
  lacks_loop: Bool,

  // Misunderstandings, targeted or not, that have no wrong answer of their own.
  unseen: Int,
}

PlainRank is Ordered

fn plain_rank(sheet: Worksheet, worked: Size, targets: [Misunderstanding]) -> PlainRank {
  answers: List<Answer?> = Misunderstanding.all.map(each => sheet.wrong_answer(each))
  PlainRank {
    early_targets: targets.count(target => sheet.first_wrong_step(target) <= worked),
    confusable_targets: targets.count(target => is_confusable(sheet, target, targets, answers)),
    wasted_rows: max(sheet.steps * 3 / 4 - sheet.key().size, 0),
    lacks_loop: not sheet.program.instructions()
      .any(each => each.op.is_jump() and each.offset() < 0),
    unseen: answers.count(answer => not is_unique(answer, answers)),
  }
}

// Whether the key could mislead the teacher about this target: another target has its wrong answer,
// or any other misunderstanding has that answer and first goes wrong at the same step.
fn is_confusable(
  sheet: Worksheet,
  target: Misunderstanding,
  targets: [Misunderstanding],
  answers: [Answer?],
) -> Bool {
  Misunderstanding.all.any(other => {
    other != target
      and answers[Int(other)] == answers[Int(target)]
      and (targets.has(other) or sheet.first_wrong_step(other) == sheet.first_wrong_step(target))
  })
}

fn is_unique(answer: Answer?, answers: [Answer?]) -> Bool {
  answer is not none and answers.count(other => other == answer) == 1
}

// Screens two small rounds, with this many batches in each part.
fn expect_plain_choice(
  first: Seed,
  batches: Size,
  steps: Steps,
  targets: [Misunderstanding],
  worked: Size = 0,
) {
  size = batches * parts_per_round * lanes.width
  plain = plain_best_of(first, 2 * size, steps, worked, targets)
  for wanted in [1, 7, 40, 100_000] {
    var best = Shortlist.new(wanted)
    for round in 0..2 {
      request = Request { sheets: wanted, steps, targets, seed: 0, worked }
      screen_round(request, (first + round * size) % seed_count, size, edit best)
    }

    best.trim()
    expect best.passed.map(each => each.seed) == plain.first_items(wanted)
  }
}

test "screening chooses what the plain search does, for each target" {
  set_time_limit(120s)
  expect_plain_choice(0, 1, each(6, 14, 30), [each(Misunderstanding.all)])
}

test "screening matches the plain search where seeds wrap, and with no targets or repeated ones" {
  set_time_limit(120s)
  expect_plain_choice(seed_count - 100, 1, 20, [])
  expect_plain_choice(0, 6, 20, [:carry_not_set, :forgets_carry, :forgets_carry, :no_wrap])
}

test "a program that two seeds propose is chosen once" {
  set_time_limit(120s)
  programs = List.filled_by(12_288, seed => candidates.propose(seed, 5))
  expect Set.of(programs).size < programs.size
  expect_plain_choice(0, 6, 5, [:stops_at_limit])
}

test "screening matches the plain search for any seeds, steps and targets" (
  first: Seed,
  steps: Steps,
) {
  targets = List.filled_by(Sim.below(6), _ => sim.one_of(Misunderstanding.all))
  expect_plain_choice(first, 1, steps, targets)
}

test "screening matches the plain search with rows worked, up to all but the last" {
  set_time_limit(120s)
  (steps, worked) = each((5, 4), (14, 4), (14, 13), (30, 15), (60, 59))
  for targets in [usual, [:forgets_carry], []] { expect_plain_choice(0, 1, steps, targets, worked) }
}

test "screening matches the plain search for any number of worked rows" (
  first: Seed,
  steps: Steps,
) {
  targets = List.filled_by(Sim.below(4), _ => sim.one_of(Misunderstanding.all))
  expect_plain_choice(first, 1, steps, targets, Sim.below(steps))
}
