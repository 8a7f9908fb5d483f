import exec { FakeExec, FakeStreams, Script, Scripts }

with Exec, Scripts = FakeExec.new(), Net = FakeStreams.new()

const question = Question { unknowns: 1, equations: [], target: 0, ceiling: 9 }
const answer = `{"lowest":[0],"highest":[9]}`

fn reply_to(script: Script) -> Solvers.ask {
  Exec.register_once("/proc/self/exe", script)
  with Solvers = Programs { named: [] } { Solvers.ask(0, question) }
}

test "a solver reads the question and prints the answer" {
  expect reply_to(Script { steps: [:read_to_end, :stdout(answer)] })
    == :answered(Answer { lowest: [0], highest: [9] })
  expect Exec.calls == [["/proc/self/exe", "solve"]]
  expect Exec.stdin_of(0) == `{"unknowns":1,"equations":[],"target":0,"ceiling":9}` + "\n"
}

test "an answer doesn't count if the solver then fails" {
  expect reply_to(Script { steps: [:read_to_end, :stdout(answer)], code: 3 })
    == :failed("ended with code 3")
}

test "a solver has failed if it prints anything but one whole answer" {
  output = each("", "pass", answer[..20], `{"lowest":[0.5],"highest":[9]}`, answer + answer)
  expect reply_to(Script { steps: [:read_to_end, :stdout(output)] }) is :failed(_)
}

test "a solver that can't be started is a failure" {
  expect reply_to(Script { runnable: false }) is :failed(_)
}
