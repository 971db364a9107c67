// The commands that main.stet carries out by itself. The others' tests are in scenes/, by subject.
import server/scenarios { run_command }
import ./scenes/helpers { with_tool }

test "an imagined student's rows can be marked" with scenarios {
  with_tool(() => {
    key = run_command("trace PFTK8-Q7CZD").stdout
    expect key.starts_with("paper PFTK8-Q7CZD Key\n125 0 0 0 0 2\n")
    expect run_command("mark", input: key).stdout.ends_with("Key: 0 slips in 11 rows.\n\n")

    rows = run_command("trace PFTK8-Q7CZD --as forgets-carry --as jump-from-self").stdout
    marked = run_command("mark", input: rows).stdout
    expect marked.contains("Likely leaves C out of ADC and SBC")
    expect marked.contains("Likely counts a jump from the jump's own address")
  })
}
