// The command line. README.md describes each command.
import cli
import error
import io
import json
import system
import ./questions { Question }
import ./simplex

// Prepares trade tables for release, hiding every figure that would give a company away.
type Command =
  | solve  // be a solver: read one question from standard input, and print the answer

Command is cli.Cli

fn solve() -> u8 {
  question = json.decode<Question>(io.read_stdin())
  answer = simplex.solve(question) else fail error.other("the equations have no solution")
  io.write_stdout("{json.encode(answer)}\n")
  0
}

fn main() -> u8 {
  command = cli.read<Command>("hide-cells") catch e { return cli.report(e) }
  {
    match command {
      :solve => solve()
    }
  } catch e {
    io.report(2, "hide-cells: {system.unquoted_line("{e}")}")
  }
}
