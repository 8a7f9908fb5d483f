# Notes

## Open questions
- **When does one company dominate a figure?** SPEC.md gives no share. We take 70% or more.
- **How narrow is too narrow?** We ask that the deduced range reaches 15% below and 15% above the
  true figure. Both numbers are options.
- **What does a reader know?** We take SPEC.md's threat: every released figure, that rows and columns
  add up, and that figures are whole numbers and never negative. A company also knows its own trade,
  and could use it to work out a neighboring hidden figure. That isn't checked. Nor is what a reader
  learns by comparing releases that were made from different trades or options.
- **Which outside solvers?** None is named, so a solver is any program that speaks the JSON in
  README.md, and one comes with the command.

## Rules that must always hold
1. A figure that one company dominates is never published.
2. Every published figure is exact.
3. A cell that's hidden in one table is hidden in all.
4. A table is released only when every sensitive cell connected to it has passed its check, so
   nobody can narrow such a cell down from the released rows and columns.
5. A solver that times out, fails or gives a wrong answer never makes a cell pass.
6. Tables that pass by the deadline are released, whatever happens to tables that aren't connected
   to them, and no others are.

## Other rules
- A cell with no trade is published as 0, and is never hidden, since readers tend to know it.
