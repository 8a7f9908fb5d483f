// Puts a question to a solver, which is another program.
import cli
import exec
import json
import ./questions { Answer, Question }

// Only stops a solver that prints without end. An answer takes some 40 bytes for each hidden cell.
const max_answer_bytes = 256 << 20

pub port Solvers {
  // `solver` counts from 0, in the order that the solvers were named.
  ask(solver: Size, question: Question) within forever -> answered(Answer) | failed(Text)
}

// The programs that the operator named. With none, this program's own `solve` command is used.
pub data Programs { named: List<cli.Setting> }

pub fn Programs.count(self) -> Size { max(@named.size, 1) }

pub Programs is Solvers {
  fn ask(self, solver: Size, question: Question) -> Solvers.ask {
    claim before run(_, sent) { sent == question }

    if @named.is_empty() { return run("/proc/self/exe solve", question) }
    run("{@named[solver].setting()}", question)
  }
}

fn run(command: Command, question: Question) -> Solvers.ask {
  claim never uses files except [exec.run]
  claim before exec.run(input: sent) {
    sent is some(line) and line.size > 0 and json.spells(line[..line.size - 1], question)
  }

  // A solver may be a script around another program, which has to be stopped along with it.
  options = exec.Start { group: :tree(0s), error: :inherit, input_permit: exec.any_input() }
  finished = exec.run(
    command,
    options,
    max_output_bytes: max_answer_bytes,
    input: "{json.encode(question)}\n",
    stop: exec.StopOptions { grace: 0s },
  ) catch e {
    match e.reason {
      // The solver ended, but left a helper. If stopping that cut the answer short, it won't parse.
      :output_incomplete | :exited(_) | :killed(_) => e.result
      else => return :failed("couldn't be run to its end ({e})")
    }
  }

  if finished.code() != 0 { return :failed("ended with code {finished.code()}") }
  output = finished.unchecked_output
  :answered(json.decode<Answer>(output) catch e { return :failed("printed no answer ({e})") })
}
