# Notes

## Open questions
None.

## Rules that must always hold
README.md explains the words that these use.

1. A figure that one company dominates is never published, however its name is spaced.
2. Every published figure is exact.
3. A cell that's hidden in one table is hidden in all.
4. A table is released only when every sensitive cell in its group has passed its check, so nobody can
   narrow such a cell down from the released rows and columns.
5. A solver that times out, fails or gives a wrong answer never makes a cell pass, for any reader. One
   sound solver is enough, wherever it stands.
6. A group that passes by the deadline is released, whatever happens to other groups, and no other is.
7. No table is saved for a group that has linked columns.
8. With sound solvers, a released table is the same whatever the jobs, the timing and the deadline. So a
   run that missed its deadline can safely be repeated.
9. With `--insiders`, no table is released while any one company can narrow down a cell that's kept
   from it, and every cell that's hidden without the option is still hidden.
10. A question holds no company's name, and no more than the tables show at that moment and one
    company's own trades add.
11. The order of a table's rows tells a reader nothing that its labels and published figures don't, and
    `--largest-first` changes nothing but that order.

## Other rules
These are the ones that neither SPEC.md nor README.md gives.

- Invisible characters count for nothing in a company's name or a label, just as spaces do, and nor does
  the way that an accent was typed. Case and accents tell labels apart, but not companies. A name or a
  label that has only such characters is refused as blank. The label "Total" is refused, however spaced.
- Neither `--table` nor `--each` can use `company` or `value`, and no column can be used by both.
- A table lists only the labels that its own trades have, sorted by their bytes. Each is printed as it
  was first spelled, trimmed, and with a `'` in front if a spreadsheet would run it as a formula.
- A file's name is its `--each` labels and its two columns, percent-encoded and joined by `+`. If
  that's too long for the disk, as some 40 Cyrillic letters are, the table is reported as unsaved.
- Tables are saved as soon as they pass, and the deadline doesn't interrupt a save. The report is
  printed at the end.
- A refusal for links names the first linked group in the report's order. Of several linked pairs of
  columns, the first is given, in the order that `--table` names them. A group whose trades are all 0
  is counted, and isn't linked.
- The checks against insiders start once the others have passed, by hiding the cells of two companies.
  After that, cells are only hidden around the first range that's still too narrow, going by company
  and then by cell. Companies are in the order of their names without spaces, and not of their trades.
- Each solver gets one try at a question, so to retry one, name it twice. A group is withheld once every
  solver has failed on one of its cells. The report names the cell, but no company, and numbers and
  lists the solvers as the command line does.
- A solver that goes to the back does so for the rest of the run, in every group, and also for questions
  that are already waiting for a job. It's still tried when the others fail or find too narrow a range.
- A group's checks start afresh without a solver if it's caught finding too little, or if its range stays
  too narrow and hiding more won't help. Another solver then has to pass the cell, and if none is left,
  the group is withheld. For a company's range, only the checks against insiders start afresh.
- In ranking the groups by their sensitive cells, a cell that several tables show counts once, and ties
  go in the report's order. Groups start by rank, with up to twice as many under way as there are jobs,
  so one with no sensitive cell never waits for a solver. With `--insiders`, all start at once.
- A free job goes at once to the best-ranked group that has a question waiting. A running solver keeps
  its job, so one that hangs can delay other groups until its timeout. Of the groups that have computing
  to do, the second by rank gets half as much time as the first, the third a third as much, and so on.
