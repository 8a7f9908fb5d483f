# Notes

## Open questions
None.

## Rules that must always hold
1. A figure that one company dominates is never published, however its name is spaced.
2. Every published figure is exact.
3. A cell that's hidden in one table is hidden in all.
4. A table is released only when every sensitive cell connected to it has passed its check, so
   nobody can narrow such a cell down from the released rows and columns.
5. A solver that times out, fails or gives a wrong answer never makes a cell pass, for any reader. One
   sound solver is enough, wherever it stands.
6. Tables that pass by the deadline are released, whatever happens to tables that aren't connected
   to them, and no others are.
7. No table is saved for a set of `--each` labels that has linked columns.
8. With sound solvers, a released table is the same whatever the jobs, the timing and the deadline. So a
   run that missed its deadline can safely be repeated.
9. With `--insiders`, no table is released while any one company can narrow down a cell that's kept
   from it.
10. A cell that's hidden without `--insiders` is hidden with it.
11. A question holds no company's name, and no more than the tables show at that moment and one
    company's own trades add.
12. The order of a table's rows tells a reader nothing that its labels and published figures don't.
13. With `--largest-first`, a table has the same rows as without it, each with the same figures and the
    same cells hidden.

## Other rules
- One company dominates a figure if it has 70% of it or more. The deduced range has to reach 15% below
  and 15% above such a figure. Both numbers are options.
- No hiding makes a 1 seem lower, or a total of three cells seem less than 3. Such a figure passes once
  its range reaches down to that floor, and up by the whole margin.
- A reader is taken to know every released figure, that rows and columns add up, that figures are whole
  numbers and that each `x` is at least 1. Only single cells are protected, and only from that reader.
- With `--insiders`, each company is a reader too. It also knows its share of every cell, and which
  cells have no trade but its own. So any other hidden cell is at least 1 more than its share.
- A cell is kept from a company if another one dominates it, or if just those two have trade in it.
  Its range has to reach the margin of the whole figure each way, or down to that company's floor.
- The checks against insiders start once the others have passed, by hiding the cells of two companies.
  After that, cells are only hidden around the first range that's still too narrow, going by company
  and then by cell. Companies are in the order of their names without spaces, and not of their trades.
- With `--insiders`, columns are also linked if they are without any one company's trades.
- A company's range that the command can show to be wide enough by itself is put to no solver. So a set that has
  no sensitive cell, and is safe once its cells of two companies are hidden, may need none.
- Tables that form a ring (product by partner, partner by port and port by product) are refused, since
  checking rows and columns isn't enough for them.
- A solver is any program that speaks the JSON in README.md, and one comes with the command. One that
  finds a range too narrow has learned the figure, so questions are as secret as the trades.
- A cell with no trade is published as 0, and is never hidden, since readers tend to know it.
- Tables count as connected if they share any cell, even just the grand total. So all the tables for
  one set of `--each` labels are connected, and no others are.
- A refusal for links names the first linked set in the report's order. Of several linked pairs of
  columns, the first is given, in the order that `--table` names them. A set whose trades are all 0
  counts as a set, and isn't linked.
- Connected tables are withheld once every solver has failed on one of their cells. Each gets one try
  at a question, so to retry a solver, name it twice. If a range stays too narrow and hiding more
  won't help, their checks start afresh without the solver that found that range, and so on until
  none is left. If it's a company's range, only the checks against insiders start afresh. The report
  names the cell, and not the company.
- They also start afresh as soon as a solver is caught finding too little, if a spare is left. It's
  caught if a range that doesn't pass leaves out the true figure, or the command finds figures that
  show it to be wide enough. A solver then still has to pass the cell. The last one left is believed.
- Each time that a solver times out, fails, gives figures that don't fit or is caught, it goes behind
  all the others for the rest of the run, in every set, and also for questions that are already waiting
  for a job. It's still tried when the others fail or their ranges stay too narrow. The report numbers
  and lists solvers as the command line does.
- Sets are ranked by their number of sensitive cells, fewest first, with ties in the report's order. A
  cell that several tables show counts once. They start in that order, with up to twice as many
  under way as there are jobs, so a set with no sensitive cell never waits for a solver. With
  `--insiders` such a set can take long too, so all the sets are under way at once.
- A free job goes at once to the best-ranked set that has a question waiting. A running solver keeps
  its job, so one that hangs can delay other sets until its timeout.
- Of the sets that have computing to do, the second by rank gets half as much time as the first, the
  third a third as much, and so on. So they pass one after another, and a slow one stops no other.
- Tables are saved as soon as they pass, and the deadline doesn't interrupt a save. The report is
  printed at the end.
- The folder for `--out` has to be new or empty, and only one run can use it at a time.
- Values are whole numbers that aren't negative, and add up to at most 10^15. One bad line refuses
  the whole file, and so does a file with no trades.
- Spaces, control characters and invisible ones count for nothing anywhere in a company's name or a
  label, so one that has nothing else is blank. Nor does it matter how an accent was typed. Case and
  accents tell labels apart, but not companies. Punctuation and letters such as Ł tell both apart.
- A label is printed as it was first spelled, trimmed, and can't be blank or "Total", however spaced.
- Tables can't be broken down by `company` or `value`.
- A table lists only the labels that its own trades have, sorted by their bytes. A label that a
  spreadsheet would run as a formula gets a `'` in front.
- With `--largest-first`, each table's rows go by their totals instead, largest first, with ties by
  their labels' bytes. A hidden total counts as the sum of its row's other entries, with 1 for each
  `x`, even if it's only hidden to protect another cell. Its true place would break rules 4 and 9.
- A file's name is its `--each` labels and its two columns, percent-encoded and joined by `+`. If
  that's too long for the disk, as some 40 Cyrillic letters are, the table is reported as unsaved.
