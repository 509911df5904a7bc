// samples [FILE] [--seed N]
import cli
import io
import system
import ./lab
import ./report
import ./simulation

// Simulates the lab that FILE or standard input describes, and prints each sample's route.
data Options {
  file: cli.File?,
  seed: Int = 1,  // decides which messages are lost, repeated or delayed
}

Options is cli.Cli { file as "FILE", seed as "--seed N" }

fn complain(exit_code: u8, message: Str) -> u8 {
  io.report(exit_code, "samples: {system.unquoted_line(message)}")
}

fn main() -> u8 {
  options = cli.read<Options>("samples") catch e { return cli.report(e) }
  input = io.reader_or_stdin(options.file?.path()).read_all() catch e { return complain(2, "{e}") }
  text = input.utf8() else return complain(2, "the lab file isn't UTF-8")
  described = lab.parse(text) catch e { return complain(2, "line {e.line}: {e.problem}") }

  output = report.describe(simulation.run(described, options.seed))
  io.with_stdout(add => add(output)) catch e { return complain(3, "output was lost: {e}") }

  0
}
