// The README's example, `list` and `trace`. The other end-to-end tests are in scenes/, by subject.
import server/scenarios { CommandResult, run_command }
import ./scenes/helpers { with_tool }

const readme: Str = embed "../README.md"

// How the README shows a command and what it prints.
fn shown(command: Str, printed: Str) -> Text {
  lines = "$ {command}\n{printed.trim_end()}".lines().map(line => "    {line}".trim_end() + "\n")
  "\n{lines.join("")}\n"
}

test "the README's first example runs as shown" with scenarios {
  set_time_limit(120s)
  with_tool(() => {
    making = "make --sheets 40 --steps 6 --target forgets-carry --seed 1"
    made = run_command(making)
    expect readme.contains(shown("pencil {making} > class.txt", made.stderr))
    expect made.stdout.starts_with("PENCIL AND PAPER PROCESSOR   Sheet PFTE9-J32WZ ")

    marking = "mark --book marks.txt"
    rows = `paper PFTE9-J32WZ Ada\nok\nok\nok\nok\na=151\n`
    marks = run_command(marking, input: rows.replace(`\n`, "\n")).stdout
    expect readme.contains(shown("printf '{rows}' | pencil {marking}", marks))

    expect readme.contains(shown("pencil report marks.txt", run_command("report marks.txt").stdout))
  })
}

test "list names each misunderstanding and says what it does" with scenarios {
  stdout = """
    forgets-carry      leaves C out of ADC and SBC
    carry-not-set      writes C = 0 even when the result doesn't fit
    carry-sticks       never puts C back to 0
    borrow-reversed    writes C the wrong way round after subtracting
    count-sets-carry   lets INC and DEC change C
    overflow-is-carry  copies C into V
    overflow-not-set   writes V = 0 even after a signed overflow
    no-wrap            keeps a result that's above 255 or below 0
    stops-at-limit     stops at 255 or 0 instead of wrapping
    compare-stores     puts CMP's result in A
    jump-from-self     counts a jump from the jump's own address
    jump-to-number     takes a forward jump's number as its address
    jump-by-lines      counts a jump in instructions, not bytes
    always-jumps       jumps whatever the flag is
    test-reversed      jumps exactly when the jump shouldn't be taken

    """
  with_tool(() => { expect run_command("list") == CommandResult { stdout } })
}

test "trace prints the rows of a student with two misunderstandings" with scenarios {
  stdout = """
    paper PFT03-G70JX carry-not-set + no-wrap
    175 0 0 0 0 2
    175 2 0 0 0 4
    -20 2 0 0 0 6
    -20 2 0 0 0 8
    65 2 0 0 0 10
    65 2 0 0 0 12
    -150 2 0 0 0 14
    25 2 0 0 1 16
    25 1 0 0 1 18
    25 1 0 0 1 14
    200 1 0 0 0 16
    200 0 1 0 0 18
    200 0 1 0 0 20

    """
  with_tool(() => {
    expect run_command("trace pfto3g7ojx --as no-wrap --as carry-not-set")
      == CommandResult { stdout }
  })
}

test "an imagined student's rows can be marked" with scenarios {
  with_tool(() => {
    key = run_command("trace PFTK8-Q7CZD").stdout
    expect key.starts_with("paper PFTK8-Q7CZD Key\n125 0 0 0 0 2\n")
    expect run_command("mark", input: key).stdout.ends_with("Key: 0 slips in 11 rows.\n\n")

    rows = run_command("trace PFTK8-Q7CZD --as forgets-carry --as jump-from-self").stdout
    marked = run_command("mark", input: rows).stdout
    expect marked.contains("Likely leaves C out of ADC and SBC")
    expect marked.contains("Likely counts a jump from the jump's own address")
  })
}
