// When a paper is saved in a markbook, and that none is lost when something goes wrong.
import server/scenarios {
  CommandResult, main_host, read_file, run_command, start_command, write_file,
}
import tasks
import ./helpers { ada, bo, mark_class, type_until, typing, with_tool }

test "a paper that a bad line cuts off isn't saved, and same doesn't reach the book"
    with scenarios {
  with_tool(() => {
    write_file("class.txt", "paper PFT4Z-32Q1X Ada\nok\nok\nok\nok")
    write_file("typed.txt", typing([
      "paper PFT4Z-32Q1X Bo; ok; ok; ok; a=226",
      "paper same Ada; ok; oops",
    ]))
    marks = """
      Bo, sheet PFT4Z-32Q1X
      Step  Instruction    A    B Z C V Next
         1  LDA 65        65    0 0 0 0    2  right
         2  SBC 100      221    0 0 1 0    4  right
         3  JC +2        221    0 0 1 0    8  right
         4  ADC 5        226    0 0 0 0   10  SLIP: A should be 227
              fits a student who leaves C out of ADC and SBC
      Bo: 1 slip in 4 rows.
        Likely leaves C out of ADC and SBC (step 4)

      Ada, sheet PFT4Z-32Q1X
      Step  Instruction    A    B Z C V Next
            this will replace an earlier paper
         1  LDA 65        65    0 0 0 0    2  right

      """
    stopped = run_command("{mark_class} typed.txt")
    expect stopped.exit_code == 2 and stopped.stdout == marks
    expect stopped.stderr.starts_with("pencil: line 8: ")

    expect run_command(mark_class, input: "paper same Cy\nok\n") == CommandResult {
      exit_code: 2,
      stderr: "pencil: line 1: give the code that's on the sheet\n",
    }

    scores = """
      Score    %  Sheet        Name
        4/4  100  PFT4Z-32Q1X  Ada
        3/4   75  PFT4Z-32Q1X  Bo

      Mean: 88%
      The class: 2 papers, 1 finished without a slip.
        Likely leaves C out of ADC and SBC (1): Bo

      """
    expect run_command("report class.txt") == CommandResult { stdout: scores }
  })
}

test "a paper is saved if it's ended by a paper line that's refused" with scenarios {
  refused = each("paper same", "paper PFT4Z-32Q1Y Bo")
  with_tool(() => {
    stopped = run_command(mark_class, input: "{ada}{refused}\nok\n")
    expect stopped.exit_code == 2 and stopped.stdout.contains("Ada: 0 slips")
    expect read_file("class.txt") == ada
  })
}

test "nothing is marked or saved if the book is bad, unreadable or FILE itself" with scenarios {
  with_tool(() => {
    nameless = "paper PFT4Z-32Q1X Ada\nok\npaper same\nok\n"
    write_file("class.txt", nameless)
    write_file("old/book", ada)
    for (book, file) in [("class.txt", ""), ("old", ""), ("old/book", "./old/book")] {
      stopped = run_command("mark --book {book} {file}", input: "paper PFT4Z-32Q1X Bo\nok\n")
      expect stopped.exit_code == 2 and stopped.stdout == "" and stopped.stderr.contains(book)
    }

    expect read_file("class.txt") == nameless and read_file("old/book") == ada
    expect run_command("mark --book new missing").exit_code == 2 and read_file("new") is none
  })
}

test "a book that can't be written stops the session before anything is typed" with scenarios {
  (book, free_bytes) = each(("class.txt", 0), ("missing/class.txt", 1_000_000))
  with_tool(() => {
    write_file("class.txt", bo)
    main_host().edit_disk(disk => { disk.free_bytes = free_bytes })
    pencil = start_command("mark --book {book}", has_terminal: true)
    expect pencil.wait_for_exit(1m) == 3 and read_file("class.txt") == bo
  })
}

test "whatever fails, the book has each paper that was summed up, and no part of one"
    with scenarios {
  set_time_limit(120s)
  (has_terminal, earlier) = each((true, ""), (false, "paper PFT03-G70JX Cy\nok\n"))
  with_tool(() => {
    if not earlier.is_empty() { write_file("class.txt", earlier) }
    shown = simulate(() => {
      pencil = start_command(mark_class, has_terminal: has_terminal)
      if type_until(pencil, ada + bo, "SLIP") { pencil.type_text("done\n") }
      if not has_terminal { pencil.close_input() }
      expect pencil.wait_for_exit(1h) is not none
      pencil.stdout()
    })

    main_host().power_loss()
    book = read_file("class.txt") else ""
    expect [earlier + "", earlier + ada, earlier + ada + bo].has(book)
    if shown.contains("Ada: ") { expect book.contains(ada) }
    if shown.contains("Bo: ") { expect book.contains(bo) }
  })
}

test "a paper that can't be saved gets no summary" with scenarios {
  has_terminal = each(true, false)
  with_tool(() => {
    pencil = start_command(mark_class, has_terminal: has_terminal)
    expect type_until(pencil, ada + bo, "SLIP")
    main_host().edit_disk(disk => { disk.free_bytes = 0 })
    expect not type_until(pencil, "done\n", "Bo: ")
    expect pencil.exit_code() == 3 and read_file("class.txt") == ada
  })
}

test "sessions at the same time keep each other's papers" with scenarios {
  set_time_limit(120s)
  with_tool(() => {
    results =
      simulate(only: [], () => tasks.map([ada, bo], paper => run_command(mark_class, input: paper)))
    expect results.all(each => each.exit_code == 0)
    expect read_file("class.txt") == ada + bo or read_file("class.txt") == bo + ada
  })
}
