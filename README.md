# Hide the Revealing Cells

This command turns confidential trade records into tables that a statistics office can publish.

A company *dominates* a figure if it has 70% of it or more. Such a figure is *sensitive*, since printing
it would show roughly what that company traded. Hiding that one figure isn't enough, because a reader
could work it out from the totals. So the command hides further figures, and only saves a table once it
has checked that no sensitive figure can be narrowed down.

## An example

Run this in the project's folder. It builds the command, writes ten trades and makes one table of them:

    stet build
    cat > tmp/example.csv << END
    company,product,partner,value
    Acme,tin,North,900
    Bolt,tin,North,100
    Bolt,tin,South,300
    Cole,tin,South,300
    Bolt,tea,North,250
    Cole,tea,North,250
    Bolt,tea,South,200
    Cole,tea,South,200
    Bolt,wool,North,400
    Cole,wool,North,400
    END
    tmp/main release tmp/example.csv --table product,partner --out tmp/example

The command prints a report, with a line for each table:

    released product+partner.csv: 12 cells, 1 sensitive, 3 more hidden

It saves the table as tmp/example/product+partner.csv, with `x` in each hidden cell:

    product / partner,North,South,Total
    tea,x,x,900
    tin,x,x,1600
    wool,800,0,800
    Total,2300,1000,3300

- Tin to North is the sensitive cell, since Acme has 900 of its 1,000.
- Tin to South is hidden because a reader could subtract it from tin's total, and get that 1,000.
- Tea to North is hidden because a reader could subtract it and the wool from North's total, and get
  the 1,000 that way.
- Tea to South is hidden because it would give those two away, by South's total and by tea's.

These four cells make a rectangle. An amount can be moved around its corners without changing any
printed figure, so for all that a reader can tell, tin to North is anywhere from 601 to 1,499. That's
its *range*. A sensitive cell passes its check if its range reaches 15% below and 15% above the true
figure, which is called the *margin*.

The command asks other programs, called *solvers*, for each range, several at a time. One solver comes
with it. Where a range is too narrow, the command hides another rectangle and asks again.

**The report is for the office and not for the public,** since it can name a sensitive cell. The
questions that solvers are asked are as secret as the trades, as "Solvers" explains.

## Making your own tables

The trades are a CSV file with the columns `company` and `value`, and any others. Each value is a whole
number that isn't negative, and together they may come to at most 10^15. One bad line has the whole
file refused, and so does a file with no trades.

Each `--table` crosses two of the other columns. The entries in those, such as tin or North, are called
*labels*. `--each` makes separate tables for each label in a column. This invents some trades, and makes
two tables for each of three years:

    tmp/main invent > tmp/trades.csv
    tmp/main release tmp/trades.csv --each year \
      --table product,partner --table product,port --out tmp/tables

One year's tables are a *group*. Without `--each`, all the tables are one group. A group's tables share
cells, if only the grand total, and a cell that's hidden in one is hidden in all. So they're checked
together, and are all released or all withheld.

The groups with the fewest sensitive cells get the solvers first, and the most of the command's own
time. So a deadline that's too soon for all of them can still release some, with `--insiders` too.

| Option | Default | What it sets |
|-|-|-|
| `--out` | none | The folder for the tables. It has to be new or empty, and only one run can use it at a time |
| `--dominance` | 70 | The percentage of a figure at which one company dominates it, and so makes it sensitive |
| `--margin` | 15 | How many percent the range has to reach below and above a sensitive figure |
| `--insiders` | off | Whether figures are kept from rival companies too, as described below |
| `--largest-first` | off | Whether rows are listed by their totals and not by their labels, as described below |
| `--solver` | its own | A solver program. Repeat it for spares, which are tried in order. One that times out, fails or is caught in a wrong answer goes to the back |
| `--jobs` | 4 | How many solvers run at once |
| `--timeout` | 30s | How long a solver gets for one question |
| `--deadline` | 10m | How long after the start it gives up on tables that haven't passed |

The command exits with 0 if every table was released, 1 if any was withheld, 2 for a mistake in the
command or the trades, and 3 if a table or the report couldn't be written.

## What's proved and what's tested

It's proved that every printed figure is exact, that a cell that's hidden in one table is hidden in all,
and that no table is saved until every sensitive cell in its group has a wide enough range. That holds
whatever a solver answers, since its answers are checked on every call. It's only tested that the trades
are read correctly, that a late solver is cut short, and that tables do get released.

"The proofs and tests in full", below, lists each of these and the rest. Read "Limits" before you publish
anything.

## What a reader is taken to know

A reader knows every printed figure, that rows and columns add up, and that figures are whole numbers.
A cell with no trade is printed as 0 and is never hidden, since readers tend to know of it anyway. So a
reader also knows that each `x` is at least 1, and that a total of three such cells is at least 3. Where
the margin would reach below that, the range has to go as low as it can instead. It still has to reach
up by the whole margin.

The checks don't cover any other way in which tables are related, so two kinds of tables are kept back:

- Tables that form a ring are refused, such as product by partner, partner by port and port by product.
- A group is withheld if it has *linked* columns, as when some products make up some sectors. A reader
  could then add up cells of one table to get those of another. If at least half of the groups have
  linked columns, the whole run is refused.

Two columns are linked in a group if the tables use both, no table crosses them, and the group's trades
above 0 can be divided into two lots that share no label in either column. To get past a link, leave out
one of the tables, or cross the two columns in its place.

## Rival companies

A company knows its own trades, and that's often enough to undo the hiding. With `--insiders`, each
company counts as a reader of its own. It also knows its share of every cell, and which cells have no
trade but its own, so any other hidden cell is at least 1 more than its share. A cell is *kept from* a
company if another company dominates it, even if this one does too, or if this one and just one other
have trade in it. That goes for totals as well.

A company's range for such a cell has to reach the margin below and above the whole figure, or go as low
as any hiding could make the figure seem to that company.

All that would be hidden without the option stays hidden, and so is every cell of two companies. More
are only hidden while some range is too narrow. The report counts these apart:

    released 2024+product+partner.csv: 99 cells, 17 sensitive, 10 more hidden, 6 more against insiders

Two columns are then also linked if they're linked without any one company's trades.

## Largest rows first

With `--largest-first`, each table lists its rows by their totals, largest first, and equal ones by
their labels' bytes. The header stays on top and `Total` at the bottom. The columns, the figures, the
hidden cells and the report are as they'd be without it.

A row whose total is hidden isn't placed by that total, since a reader would then know it to lie
between its neighbors'. It goes by the least that its printed cells add up to, with 1 for each `x`. So
a large product can stand low in one table, and higher in another. Here tin has the same place whether
it's 700 or 2,700:

    product / partner,North,South,Total
    barley,0,1020,1020
    tea,x,1005,x
    wool,0,990,990
    tin,x,0,x
    salt,0,0,0
    Total,4000,3015,7015

Don't move such a row to its true place by hand, which could give its figure away.

## Limits

- A classification whose exceptions join all its labels isn't caught. If salt is in every sector,
  product and sector aren't linked. But a reader who knows the other products' sectors can add those
  up, and if there's little salt, that gives a hidden figure away almost exactly.
- Spaces and control characters count for nothing in a name or a label, but punctuation and letters such
  as Ł do. "Acme Ltd" and "Acme Ltd." are two companies, so a figure that they share is published. So
  are "Łódź" and "Lodz", and "O'Neil" and "O’Neil", whose apostrophes a word processor may swap. "Tin"
  and "tin" are two labels, so their sum can be given away. Give each one name or number.
- Without `--insiders`, a company that knows its own trade may work out a neighbor's hidden figure.
  And a cell of Acme's 600 and Bolt's 400 is printed, so each of them learns the other's share. With
  `--insiders`, companies that pool what they know may still work a figure out.
- A sum of hidden cells isn't protected, even with `--insiders`. If a row's two hidden cells are both
  Acme's, their sum can be read off the row's total.
- Publish only one run's tables for the same trades. Other options can hide other cells, and the two
  side by side can give a figure away. Nothing warns you of an earlier release in another folder. What a
  reader learns from which cells were chosen, or from releases of other trades, isn't checked either.
- How low a figure can go is found for any four tables, and for a chain of any length. It can be missed
  where another table branches off a chain of four or more, as `c,f` does off `a,b b,c c,d d,e`. If such
  tables have figures near 1, or the margin is near 100, their whole group may be withheld as too narrow,
  though the solver is right and every cell with trade is hidden.

## Solvers

A solver is a program that reads one question from standard input, prints the answer and exits with
0. Without `--solver`, the command starts copies of itself as `solve`, which needs Linux. That's quick
for one table or a single chain of them, such as `a,b b,c`. Where tables branch, as `a,b a,c a,d` do, or
share only a hidden grand total, it can take a hundred times as long over a large sparse table.

    echo '{"unknowns":2,"equations":[{"plus":[0,1],"minus":[],"equals":7}],"target":0,"ceiling":99}' |
      tmp/main solve

There's an unknown for each hidden cell, numbered from 0. It's the cell's figure less 1, and so a
whole number that isn't negative. In each equation, those in `plus` less those in `minus` come to
`equals`. The answer gives every unknown's value where the `target` is lowest, and where it's highest
without going over `ceiling`:

    {"lowest":[0,7],"highest":[7,0]}

An answer counts once the solver has printed all of it and exited with 0 in time. Any helper process
that it leaves is stopped at once, so a solver that prints by way of one has to wait for it.

An answer isn't trusted: both ends have to fit the tables. If there's a spare, a range that's too narrow
is double-checked. The spare takes over if that range leaves out the true figure, or if the command finds a
wide enough one by itself. The command always finds one that's there if the tables form a single chain,
but in other layouts a solver that finds too little may go unnoticed, and have more cells hidden than a
sound one would. The last solver that's left is believed, so if it finds too little, it can also use up
the deadline.

**Keep the questions as secret as the trades.** A solver that finds a range too narrow has learned the
figure, and finding that is its job. Each question is made from the tables as they stand at the time,
and the first are asked before enough is hidden. Those often give a sensitive figure away exactly.

With `--insiders`, a question may be about the tables as one company sees them. Its shares are taken
out of every figure, and the cells that were all its own have no unknown. So the question also holds
what that company knows, but no name. A solver that kept the questions could pool what several
companies know. Most of the companies' ranges need no question, since a solver is only asked if the
command can't find figures that show the range to be wide enough.

## How long it takes

These times are for four cores, and the two tables for each year above unless others are named:

| Trades | Time |
|-|-|
| `invent --trades 60000 --products 100 --partners 50` | About 4 seconds, and 1.5 until the first year is saved |
| The same with `--insiders`, for about 800 companies | About 3 times as long: 11 seconds |
| `invent --trades 300000 --products 200 --partners 100`, with 15,000 sensitive cells | About 35 seconds, in under 200 MB |
| The same with `--insiders` | About 5 times as long, in under 280 MB |
| `invent --trades 5000 --products 300 --partners 100`, as just `--table product,partner` | About 9 seconds, for 4,000 sensitive cells |
| `invent --trades 10000 --products 500 --partners 100`, as just `--table product,partner` | About 30 seconds, for 7,700 sensitive cells |
| `invent --trades 300000 --products 1000 --partners 50`, as just `--table product,partner` | About a minute |
| The trades and tables in test/deadline.sh, with `--margin 80` | The large year didn't finish in 3 minutes |

The checks against insiders do most of their work on one core. In an earlier version, one run of 5,000
small groups with `--insiders` missed a deadline of 100 seconds, though five more took 28 to 42. The cause
was never found.

## The proofs and tests in full

These things are proved, from the trades that were read to the text of each saved file:
- A cell's figure is the exact sum of the trades that have its labels. It's marked as sensitive just
  when one company has the dominant share of those, and its margin is then at least the percentage
  asked.
- Each place in a table has the one cell for its labels, so a cell that's hidden in one table is
  hidden in all. An empty cell is never hidden.
- A table is only saved once every sensitive cell connected to it is hidden and *in doubt*: for all that
  a reader can tell, it could be a margin higher, and it could be a margin lower. If no hiding could
  make it seem that low, it could be as low as any hiding would allow.
- "Could be" means that there are whole figures to show it. They agree with every published figure,
  have at least 1 in each hidden cell, and add up in every row and column. A solver's figures are
  checked for that on every call, and so is each lowest figure that's worked out across a chain of
  tables. No cell passes any other way, and hiding more cells never undoes a pass.
- With `--insiders`, each cell that's kept from a company with trades in the group is hidden, and in doubt
  for that company too, given its shares. Those are the exact sums of its trades. The figures that show
  the doubt are checked on every call, whether a solver or the command found them, and so is that the
  shares add up.
- The checks against insiders never uncover a cell that the usual checks hid.
- A saved file reads back as CSV with each entry under its own labels: `x` if the cell is hidden, and
  otherwise its exact figure. The command writes no other file.
- A saved file has each row once, with `Total` at the bottom, in either order. With `--largest-first`,
  the others go by their totals as described above, and ties keep their usual order. Tables that would
  look the same in print get the same order, whatever their hidden figures.
- A solver is sent just the question. That tells no more than which cell is being checked, and what the
  tables would show if they were printed at that moment. For a company, it also tells its shares and
  which cells are all its own. So a question can hold more than the *released* tables do:
  see "Solvers". A solver also runs with your rights, so it could open the trades.
- A solver's answer is only used if its call is reported to have ended in time, and the checks only
  pass connected tables if the clock is still before the deadline that they were given.
- No table is saved for a group that has linked columns, and no solver is asked about it. No other
  group is taken for linked, and links refuse the run just when half the groups or more have them.
  That includes the links that only one company can find, with `--insiders`.

Those proofs say what's never released, and not that anything is. These things are only tested:
- Reading the command line and the trades, which includes telling whether two names are the same
  company or label.
- Refusing rings of tables, making every table that was asked for with all its labels, sorting those by
  their bytes, and naming its file.
- That `--largest-first` chooses the order, and changes neither what's hidden nor the report.
- That a solver is cut short at its timeout and reported as late, that the checks get your deadline,
  that spares take over, how soon and in what order, the limit on jobs and which group gets one, that
  tables which pass in time are saved while others are stuck, the report, and that a crash or a failing
  disk leaves each table whole or missing. These run on a simulated clock and under simulated faults.
- That groups pass as the run goes on, even behind a slow one.
- That a solver's helpers are stopped, and neither cost it its answer nor hold up the run.
- Which linked group and which columns are named, and that the tables don't depend on jobs or timing.
- With `--insiders`: that the other checks hide just what they would without it, that no more is hidden
  once every range is wide enough, and that the order of the trades doesn't matter. A plain model
  that solves for every company's ranges checks the first two, and slow/size.sh checks the time.
- That a question's equations are the right ones, the solver that comes with the command, finding how low
  a figure could seem, and that the rectangles end up protecting every cell. They're chosen greedily,
  so they may hide more cells than the fewest possible.
- The whole command, by test/snoop.py, which tries to deduce the sensitive figures from the released
  files by another method, also as each company. slow/large.sh does that as a plain reader for the 200
  products by 100 partners above.

Doubt is only proved for a reader who works from the rows, the columns and the empty cells, and with
`--insiders` from one company's trades. "Limits", above, says what else a reader might know.

## Finding your way in the code

These modules in src/ are the ones to read first, in the order that a run uses them:

| Module | What it does |
|-|-|
| main | It reads the command line, and calls the rest. |
| plans, trades, grouped_trades, tables | They decide which tables to make, and add the trades up into those. |
| checks | It ranks the groups, and sees each one to its outcome. |
| public_checks, insider_checks | They ask about ranges, and hide cells until those pass. |
| panels | It decides which solver to ask, and what becomes of a faulty one. |
| audits, insiders | They judge the answers, and hold the proofs that a cell is in doubt. |
| releases, reports | They save the tables, and word the report. |

A module's tests are beside it. Those in src/scenes/ run the whole command on a simulated machine, and
the scripts in test/ and slow/ run the built program. `stet prove --thorough` checks the proofs, and
`stet test --thorough --scripts` runs all the tests but those in slow/. NOTES.md has the rules that must
always hold, and some finer ones.
