// pencil makes worksheets for tracing a tiny processor by hand, and marks them.
import cli
import unicode
import ./misunderstandings { Misunderstanding }

// Makes worksheets for tracing a tiny processor by hand, and explains wrong answers.
type Command =
  | list  // list the misunderstandings that it knows

Command is cli.Cli

fn list_misunderstandings() {
  rows: List<List<Text>> = Misunderstanding.all.map(each => [each.label(), "{each.habit}"])
  Console.print(unicode.format_table(rows, [:left, :left]).trim_end())
}

fn main() -> u8 {
  command = cli.read<Command>("pencil") catch e { return cli.report(e) }
  match command {
    :list => list_misunderstandings()
  }

  0
}
