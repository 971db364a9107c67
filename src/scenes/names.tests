// Which names are accepted, and which are the same student's.
import server/scenarios { CommandResult, read_file, run_command, start_command, write_file }
import ./helpers { ada, mark_class, typing, with_tool }

// Иван and Олег, in Windows-1251.
const ivan_1251: [u8] = [0xc8, 0xe2, 0xe0, 0xed]
const oleg_1251: [u8] = [0xce, 0xeb, 0xe5, 0xe3]

// The first student gets 4/4, and the second 1/4.
fn two_papers(first: [u8], second: [u8]) -> List<u8> {
  concat(["paper PFT4Z-32Q1X ", first, "\nok\nok\nok\nok\npaper same ", second, "\nok\na=1\n"])
}

test "a name that isn't UTF-8 is refused, with or without a book, and in a book" with scenarios {
  command = each("report class", "mark class", "{mark_class} class", "mark --book class")
  with_tool(() => {
    write_file("class", two_papers(ivan_1251, oleg_1251))
    stopped = run_command(command)
    expect stopped.exit_code == 2 and stopped.stdout == ""
    expect stopped.stderr.contains("line 1: ") and stopped.stderr.contains("UTF-8")
    expect (read_file("class.txt") else "") == ""
  })
}

test "a name that isn't UTF-8 ends the paper above, and the next one needs a code" with scenarios {
  with_tool(() => {
    pencil = start_command(mark_class, has_terminal: true)
    pencil.type_bytes(concat([ada, "paper same ", oleg_1251, "\nok\npaper same Oleg\ndone\n"]))
    expect pencil.wait_for_exit(1m) == 0 and read_file("class.txt") == ada
    for message in ["UTF-8", "start a paper first", "give the code"] {
      expect pencil.terminal_output().contains(message)
    }
  })
}

test "a comment needn't be UTF-8" with scenarios {
  with_tool(() => {
    write_file("class", concat(["# ", ivan_1251, "\n", two_papers("Иван", "Олег")]))
    expect run_command("report class").stdout.contains("The class: 2 papers")
    expect run_command("mark --book class", input: concat(["# ", oleg_1251, "\n", ada])).stdout
      .contains("The class: 3 papers")
  })
}

test "a name with a tab replaces the one with a space" with scenarios {
  input = typing(["paper PFT4Z-32Q1X Ada\tLi; ok; ok; ok; ok; done; ok; paper same Cy; ok"], "\r\n")
  stdout = """
    Ada Li, sheet PFT4Z-32Q1X
    Step  Instruction    A    B Z C V Next
          this will replace an earlier paper
       1  LDA 65        65    0 0 0 0    2  right
       2  SBC 100      221    0 0 1 0    4  right
       3  JC +2        221    0 0 1 0    8  right
       4  ADC 5        227    0 0 0 0   10  right
    Ada Li: 0 slips in 4 rows.


    """
  scores = """
    Score    %  Sheet        Name
      4/4  100  PFT4Z-32Q1X  Ada Li
      4/4  100  PFT4Z-32Q1X  Bo

    Mean: 100%
    The class: 2 papers, 2 finished without a slip.

    """
  with_tool(() => {
    write_file("class.txt", typing([
      "paper PFT4Z-32Q1X Ada Li; ok; ok; ok; a=226",
      "paper same Bo; ok; ok; ok; ok",
    ]))
    stopped = run_command(mark_class, input: input)
    expect stopped.stdout == stdout
    expect stopped.exit_code == 2 and stopped.stderr.contains("line 7")
    expect run_command("report class.txt") == CommandResult { stdout: scores }
  })
}
