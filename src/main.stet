// pencil makes worksheets for tracing a tiny processor by hand, and marks them.
import cli
import ./machine

// Makes worksheets for tracing a tiny processor by hand, and explains wrong answers.
data Options {}

Options is cli.Cli

fn main() -> u8 {
  _ = cli.read<Options>("pencil") catch e { return cli.report(e) }
  for op in machine.Op.all { Console.print(op.mnemonic) }
  0
}
