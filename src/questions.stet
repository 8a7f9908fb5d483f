// What a solver is asked, and what it answers. README.md shows the JSON.
import json { Json }

// How low and how high can the unknown `target` be, if every unknown is a whole number that isn't
// negative, every equation holds, and the target is at most `ceiling`?
pub data Question {
  unknowns: Size,  // how many there are. They're numbered from 0
  equations: List<Equation>,
  target: Size,
  ceiling: Size,  // gives the question an answer even if nothing else limits the target
}
  where target < unknowns and equations.all(equation => equation.is_within(unknowns)),
    "names an unknown that doesn't exist"

// The unknowns in `plus`, less those in `minus`, come to `equals`.
pub data Equation { plus: List<Size>, minus: List<Size>, equals: Int }

// A value for every unknown, at each end of the target's range. Unlike two bare numbers, these can
// be checked without trusting the solver.
pub data Answer { lowest: List<Int>, highest: List<Int> }

pub Question is Json
pub Answer is Json

fn Equation.is_within(self, unknowns: Size) -> Bool {
  @plus.all(unknown => unknown < unknowns) and @minus.all(unknown => unknown < unknowns)
}
