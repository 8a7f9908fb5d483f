// The solver that comes with the command.
import server/scenarios { CommandResult, run_command }
import /src/main { refusal, with_tool }

with scenarios

const question =
  `{"unknowns":2,"equations":[{"plus":[0,1],"minus":[],"equals":7}],"target":0,"ceiling":99}`

test "solve answers a question" {
  with_tool(() => {
    expect run_command("solve", input: question)
      == CommandResult { stdout: `{"lowest":[0,7],"highest":[7,0]}` + "\n" }
  })
}

test "solve stops at the ceiling if nothing else limits the target" {
  with_tool(() => {
    equation = `{"plus":[0],"minus":[1],"equals":-7}`
    input = `{"unknowns":2,"equations":[` + equation + `],"target":1,"ceiling":1000}`
    expect run_command("solve", input: input)
      == CommandResult { stdout: `{"lowest":[0,7],"highest":[993,1000]}` + "\n" }
  })
}

test "solve answers in whole numbers a question that isn't a network" {
  with_tool(() => {
    input = `{"unknowns":4,"equations":[{"plus":[0,1],"minus":[],"equals":3},`
      + `{"plus":[1,2],"minus":[],"equals":3},{"plus":[0,2,3],"minus":[],"equals":3}],`
      + `"target":3,"ceiling":1000}`
    expect run_command("solve", input: input)
      == CommandResult { stdout: `{"lowest":[1,2,1,1],"highest":[0,3,0,3]}` + "\n" }
  })
}

test "solve refuses a question that's damaged or has no answer" {
  with_tool(() => {
    expect run_command("solve", input: question.replace(":7", ":-7"))
      == refusal("the equations have no solution")
    expect run_command("solve", input: question.replace("[0,1]", "[0,2]"))
      == refusal("names an unknown that doesn't exist")
    expect run_command("solve", input: question[..20]).exit_code == 2
  })
}
