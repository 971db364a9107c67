// Making worksheets and keys, and printing them again.
import server/scenarios { CommandResult, run_command }
import ../machine { Row }
import ../plain { plain_step }
import ./helpers { with_tool }

const page_break = "\u{c}"

const printed_sheet: Str = embed "../../test/expected/sheet.txt"
const printed_key: Str = embed "../../test/expected/key.txt"
const made_sheet: Str = embed "../../test/expected/made_sheet.txt"
const worked_sheets: Str = embed "../../test/expected/worked_sheets.txt"

fn code_on(page: Str) -> Str { page.words().get(5) else panic("a sheet has a code") }

// Only `make` knows a sheet's targets, so `key` prints this.
fn without_stars(key: Str) -> Text { key.replace(" (* is targeted)", "").replace(" *", "") }

fn expect_worked_refused(command: Str) {
  with_tool(() => {
    refused = run_command(command)
    expect refused.exit_code == 2 and refused.stdout == "" and refused.stderr.contains("--worked")
  })
}

// The rest of the helpers go only by the printed words, as a student and a teacher do.

// In the order of plain_step's opcodes.
const mnemonics = "HALT LDA LDB ADD ADC SUB SBC CMP INC DEC JZ JNZ JC JNC JV JNV"

// Assembles the listing at the left of a worksheet, and checks its addresses and bytes.
fn read_listing(page: Str) -> List<u8> {
  var bytes = List<u8>()
  for line in page.lines()[3..] {
    words = line.cut('|').0.words().list()
    [address, first_byte, second_byte, mnemonic, ..] = words else break
    opcode = mnemonics.words().list().find(mnemonic) else panic("no such instruction")
    operand = match words.get(4) {
      some("B") | none => 0
      some(number) => number.to_int() else panic("not a number")
    }

    // A student adds a jump's number as it stands, so 250 isn't -6.
    expect if mnemonic.starts_with("J") { -128 <= operand <= 127 } else { 0 <= operand <= 255 }
    expect address.to_int() == bytes.size
    expect first_byte.parse_digits(16) == opcode
    expect second_byte.parse_digits(16) == operand.floor_mod(256)
    bytes.extend([u8(opcode), u8.wrap(operand)])
  }

  bytes
}

// Traces a worksheet on the plain processor, in the steps that it states and has room for.
fn work_through(page: Str) -> List<Row> {
  stated = page.cut_text("at most ").1?.words().first()?.to_int() else panic("it states its steps")
  expect page.lines().count(line => line.split('|').get(1)?.trim().to_int() is not none) == stated

  bytes = read_listing(page)
  var rows = List<Row>(), row = Row {}
  while bytes[row.next] != 0 {
    expect rows.size < stated
    row = plain_step(bytes, row) else panic("it runs until HALT")
    rows.push(row)
  }

  rows
}

fn boxes(row: Row) -> Text {
  "{row.a} {row.b} {Int(row.zero)} {Int(row.carry)} {Int(row.overflow)} {row.next}"
}

fn expect_sound_pages(page: Str, key: Str, targets: Int) {
  code = code_on(page)
  rows = work_through(page)
  last = rows.last() else panic("a sheet has a step")
  [heading, steps, _, wrong_answers] = key.split_text("\n\n").list() else panic("a key has 4 parts")
  expect heading == "KEY to sheet {code}: A = {last.a} and B = {last.b}"
  expect steps.lines()[1..].map(line => line.words().list().last_items(6).join(" "))
    == rows.map(row => boxes(row))

  starred = wrong_answers.lines().filter(line => line.ends_with(" *"))
  expect starred.size == targets
  expect starred.all(line => line.words().list()[..2].join(" ") != "{last.a} {last.b}")

  marks = run_command("mark", input: "paper {code} Ada\n{rows.map(row => boxes(row)).join("\n")}")
  expect marks.stdout.count("  right\n") == rows.size
  expect marks.stdout.ends_with("Ada: 0 slips in {rows.size} rows.\n\n")
}

// The six boxes of each numbered row of the grid, which are "" if they're blank.
fn grid_rows(page: Str) -> List<Text> {
  page.lines().filter_map(line => {
    parts = line.split('|').list()
    _ = try parts.get(1)?.trim().to_int()
    parts[3..].join("").words().list().join(" ")
  })
}

test "a sheet and its key are printed from the code" with scenarios {
  with_tool(() => {
    expect run_command("sheet PFTK8-Q7CZD") == CommandResult { stdout: printed_sheet }
    expect run_command("key pftk8q7czd") == CommandResult { stdout: printed_key }
    expect run_command("key PFTK8-Q7CZE")
      == CommandResult { exit_code: 2, stderr: "pencil: no worksheet has the code PFTK8-Q7CZE\n" }
  })
}

test "a sheet is printed with its first rows worked" with scenarios {
  (page, options) = each(
    (0, "PFT4Z-32Q1X --worked 1"),
    (1, "PFT03-G70JX --worked 2"),
    (2, "PFVAY-C7BK5 --worked 4"),
    (3, "PFTNM-E7EG3 --worked 3"),
    (4, "PFT4Z-32Q1X --worked 0"),
  )
  stdout = worked_sheets.split_text(page_break).list()[page]
  with_tool(() => {
    expect run_command("sheet {options}") == CommandResult { stdout }
  })
}

test "sheet refuses --worked unless it's a whole number below the key's rows" with scenarios {
  worked = each("4", "5", "-1", "1.5", "two", "", "1000000000000", "99999999999999999999")
  expect_worked_refused("sheet PFT4Z-32Q1X --worked {worked}")
}

test "make refuses --worked unless it's a whole number below --steps" with scenarios {
  options = each("--steps 8 --worked 8", "--worked 14", "--worked -1", "--worked 1.5", "--worked")
  expect_worked_refused("make {options}")
}

test "make refuses a request that's out of range" with scenarios {
  with_tool(() => {
    for options in ["--steps 4", "--steps 61", "--sheets 0", "--target laziness"] {
      refused = run_command("make {options}")
      expect refused.exit_code == 2 and refused.stdout == ""
    }
  })
}

test "make prints the worksheets and then the keys, each on a page of its own" with scenarios {
  set_time_limit(120s)
  with_tool(() => {
    made = run_command("make --sheets 2 --seed 1")
    expect made.stderr == "Screened 131,072 programs, with --seed 1.\n"
    printed = made.stdout.split_text(page_break).list()
    expect printed.map(page => page[..3]) == ["PEN", "PEN", "KEY", "KEY"]
    for index in 0..2 {
      code = code_on(printed[index])
      expect printed[index] == run_command("sheet {code}").stdout
      expect without_stars(printed[index + 2]) == run_command("key {code}").stdout
    }

    expect printed[3].count(" *\n") == 3
    for page in printed {
      expect page.lines().size <= 60 and page.lines().all(line => line.size <= 80)
    }

    expect run_command("make -n 2 --seed 1 --no-keys").stdout == printed[..2].join(page_break)
  })
}

test "make prints a seed's sheet with a row worked, and its key with the target starred"
    with scenarios {
  set_time_limit(120s)
  with_tool(() => {
    made = run_command("make --steps 6 --seed 1 --target forgets-carry --worked 1")
    expect made.exit_code == 0 and made.stdout == made_sheet
  })
}

test "a student who follows the printed sheet gets the printed key, and full marks" with scenarios {
  set_time_limit(120s)
  steps = each(5, 14, 37, 60)
  with_tool(() => {
    made = run_command("make -n 12 --seed 3 --steps {steps} -t no-wrap -t forgets-carry")
    printed = made.stdout.split_text(page_break).list()
    expect printed.size == 24
    for index in 0..12 {
      expect printed[index].contains("at most {steps} steps")
      expect_sound_pages(printed[index], printed[12 + index], 2)
    }
  })
}

test "make works just the first rows, and sheet and key print its pages again" with scenarios {
  set_time_limit(120s)
  (worked, options, targets) =
    each((4, "", 3), (4, "--steps 5 -t forgets-carry", 1), (20, "--steps 40", 3))
  with_tool(() => {
    made = run_command("make -n 6 --seed 3 --worked {worked} {options}")
    printed = made.stdout.split_text(page_break).list()
    expect printed.size == 12
    for index, page in printed[..6] {
      (key, rows, shown) = (printed[6 + index], work_through(page), grid_rows(page))
      expect_sound_pages(page, key, targets)
      expect rows.size > worked and page.contains("\nStart at step {worked + 1}. ")
      expect shown[..worked] == rows[..worked].map(row => boxes(row))
      expect shown[worked..].all(row => row == "")

      code = code_on(page)
      expect run_command("sheet {code} --worked {worked}").stdout == page
      expect run_command("key {code}").stdout == without_stars(key)
    }
  })
}
