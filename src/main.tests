// These tests run the real main on a simulated machine.
import server/scenarios { CommandResult, run_command }

fn with_tool(scene: fn()) { scenarios.run(main, autostart: false, scene) }

fn refusal(message: Str) -> CommandResult {
  CommandResult { exit_code: 2, stderr: "hide-cells: {message}\n" }
}

const question =
  `{"unknowns":2,"equations":[{"plus":[0,1],"minus":[],"equals":7}],"target":0,"ceiling":99}`

test "solve answers a question" with scenarios {
  with_tool(() => {
    expect run_command("solve", input: question)
      == CommandResult { stdout: `{"lowest":[0,7],"highest":[7,0]}` + "\n" }
  })
}

test "solve refuses a question that's damaged or has no answer" with scenarios {
  with_tool(() => {
    expect run_command("solve", input: question.replace(":7", ":-7"))
      == refusal("the equations have no solution")
    expect run_command("solve", input: question.replace("[0,1]", "[0,2]"))
      == refusal("names an unknown that doesn't exist")
    expect run_command("solve", input: question[..20]).exit_code == 2
  })
}
