# Reviews

## 2027-01-09, of b941c4d

Tried on the built program, on four cores:
- 26,000 drawn runs of one to five tables, with values from 0 to 10^15 and all the options for hiding
  and order. None panicked or was withheld as too narrow. In the 25,000 small ones, every released
  figure and row order matched a separate count.
- Odd CSV, names, labels and options; a pipe for the trades; links, two runs and a moved folder for
  `--out`; a full disk for the report; signals; 20,000 sets; and large or sparse tables.
- Solvers that lie, hang, crash, flood, fail slowly or find too little, alone and ahead of a sound one.

### Bugs, worst first

**1. A solver's questions give away hidden figures exactly.** Run `release --table product,partner`
on these trades, with a `--solver` script that runs `tee -a asked | tmp/main solve`:

    company,product,partner,value
    Acme,tin,North,7001
    B,tin,South,5000
    C,tin,South,5000
    B,tea,North,5000
    C,tea,North,5000
    B,tea,South,5000
    C,tea,South,5000

- Right: no question tells Acme's figure. README.md said that "a question holds no hidden figure" and
  "no more than its reader knows", and rule 11 allows no more than one company knows. An office that
  trusted this could pass the questions to an outside service, or let them be logged.
- Seen: the saved table has `x` for all four cells, but the first question has the equation
  `{"plus":[0],"minus":[],"equals":7000}`, which is Acme's figure less 1. With README.md's first
  example, some 30 of the 53 sensitive figures stand alone in an equation like that. One question has 14
  of them, which ten companies dominate.

**2. A figure that's all one company's is published, if its name is spaced in two ways.** Run
`release --table product,partner` on:

    company,product,partner,value
    JP Morgan,tin,North,500
    J P Morgan,tin,North,500

- Right: every cell is `x`, as it is for `JP Morgan` and `JP  Morgan`. NOTES.md says that names which
  "differ only in their spacing" or "in invisible characters" are the same company, and rule 1 that
  a dominated figure is never published.
- Seen: `tin,1000,1000`, "0 sensitive" and exit code 0. With a third trade by `JPMorgan`, `--insiders`
  publishes it too. `A.P. Moller` and `A. P. Moller` also count as two, as do `三菱 商事` and `三菱商事`,
  and `Acme` with and without a U+001F or U+007F after it. `Sri Lanka` and `SriLanka` are two columns.
  If a stroke counts as an accent, `Łódź` and `Lodz` should be one company too, and they are two.

**3. A faulty solver uses up the deadline, though the spare is sound.** Release
`invent --trades 60000 --products 100 --partners 50` as README.md's first example does, with
`--solver ./narrow --solver ./sound`. `sound` runs `tmp/main solve`, and `narrow` gives its lowest
figures for both ends:

    #!/bin/sh
    tmp/main solve | sed -E 's/\{"lowest":(\[[^]]*\]),.*/{"lowest":\1,"highest":\1}/'

- Right: all six tables, by rule 5: "One sound solver is enough, wherever it stands." `sound` alone
  releases them in 16 seconds.
- Seen: all six are withheld after the whole 10 minutes. With `sleep 1; exit 1` as the first solver,
  four are. The report only says that the deadline came, and names no solver.

**4. One sparse table of a few thousand trades takes minutes, or is never released.** Run
`release --table product,partner` on `invent --trades 5000 --products 300 --partners 100`, and on
`invent --trades 10000 --products 500 --partners 100`.

- Right: a table in seconds. Detailed trade tables are often this sparse. A plain Python maximum flow
  confirms all 4,018 ranges of the first table in 2 seconds, and only one more cell has to be hidden.
- Seen: the first takes 2 minutes 37 seconds. The second is withheld after the whole 10 minutes.
  README.md's table of times only shows such a wait for 300,000 trades, or a margin of 80.

### Known gaps, for the owner to decide

Each is in README.md or NOTES.md already, and was seen again.
- **A grouping with an exception gives a figure away.** Take `product,partner` and `sector,partner`,
  where metal is tin, zinc and a little of the salt. For one partner, metal is printed as 1903, zinc as
  900 and salt as 6. So Acme's hidden tin, which is 1000, is known to within 3.
- **One company's sum can be read off.** `tin,x,x,900,1800` is released when both hidden cells are all
  Acme's, with `--insiders` too. So Acme's tin is 900.
- **Two runs undo each other.** `--margin 15` gave `tin,x,x,10000,19000`, and `--margin 50` gave
  `tin,x,2000,x,19000`. So Acme's cell is 7000. Nothing warns of an earlier release in another folder.
- **Without `--insiders`,** a cell of Acme's 600 and Bolt's 400 is printed, so each learns the other's.
- **Punctuation splits a company.** A figure that "Acme Ltd" and "Acme Ltd." share is published. So is
  one of "O'Neil" and "O’Neil", whose apostrophes a word processor swaps unasked.
- **`--largest-first` can put a main product last.** With README.md's first example, 2024's tin
  (45,855, the sixth of ten) is below wool (5,453) in one table and above it in the other. That departs
  from the ticket, but its true place would narrow a hidden figure. It's NOTES.md's open question.

The missed floor where a table branches off a chain didn't show, in 969 released runs of that layout.

## 2027-01-09, of ce1b93d

A second look at the same code, where the first didn't go. Its four bugs are still open.

Tried on the built program, on four cores:
- 4,100 drawn runs of up to 2,000 trades with very uneven values, for stars, forks, chains and tables
  that share only the grand total, a third of them with `--insiders`. And 13,000 small runs of four or
  five tables with values up to 5. None panicked or was withheld. Their figures weren't counted again.
- Sound solvers that are written in different ways: with helper processes, decimals or extra fields in
  the answer, settings from the environment, or a space in the name.
- `--insiders` with up to 20,000 companies, and with up to 5,000 sets under a deadline.
- Two million trades, 5,000 products by 200 partners, extreme times and jobs, and stray quotes.

No new way to give a figure away turned up. Both bugs withhold tables that should be released.

### Bugs, worst first

**1. A right answer is thrown away if a helper process outlives the solver, even for a moment.** Run
`release --table product,partner --solver ./pool` on the seven trades of the first review's bug 1,
with this as `pool`:

    #!/usr/bin/env python3
    import multiprocessing, subprocess, sys
    def solve(question):
        return subprocess.check_output(["tmp/main", "solve"], input=question, text=True)
    if __name__ == "__main__":
        with multiprocessing.get_context("spawn").Pool(1) as pool:
            print(pool.apply(solve, (sys.stdin.read(),)), end="")

- Right: the table is released. README.md asks only that a solver "reads one question from standard
  input, prints the answer and exits with 0", which this does, and by rule 5 one sound solver is enough.
- Seen: withheld in 40 runs of 40, with exit code 1 and `solver 1 couldn't be run to its end ("./pool":
  its output may be truncated)`. So are all six tables of README.md's first example. With `"fork"` for
  `"spawn"`, the table is released.
- It can also be a matter of chance. A bash solver that logs its errors, by `exec 2> >(tee -a log >&2)`
  and then `exec tmp/main solve`, lost that table in 72 runs of 80. One that runs
  `tee >(gzip >> asked.gz) | tmp/main solve` lost it in 14 of 80. And
  `sleep 8 >/dev/null 2>&1 & exec tmp/main solve` lost it, though that helper can't touch the answer.

**2. With `--insiders`, a deadline catches every year half done.** Run
`release --each year --table product,partner --insiders --deadline 15s` on what this prints:

    import random
    r = random.Random(1)
    print("company,year,product,partner,value")
    for y in range(2013, 2025):
        for p in range(100):
            for q in range(50):
                for c in r.sample(range(2000), r.randint(2, 5)):
                    print(f"C{c},{y},p{p},q{q},{r.randint(400, 999)}")

- Right: about half of the twelve years, since one takes under 2 seconds by itself. README.md says that
  "a deadline that's too soon for all of them can still release some", with no exception for
  `--insiders`. NOTES.md says that all the sets are then under way at once, but as a way to keep slow
  sets from holding up the rest.
- Seen: all twelve are withheld. With the default deadline the run takes 24 seconds, and all twelve are
  saved in its last 2. With 120 such sets and a table by port too, `--deadline 150s --timeout 2s`
  released none of the 240 tables. A run like that keeps just one core busy.

### Known gaps, for the owner to decide

The first review's six still stand. It couldn't make this one show, which README.md has under "Limits":
- **A table that branches off a chain can keep all the tables back.** Run `release --margin 50` with
  the tables `a,b`, `b,c`, `c,d`, `d,e` and `c,f` on the trades below. All five are withheld, since "the
  solver found too narrow a range for f=f0", though every cell with trade is hidden and the solver is
  right. With the default margin they're released.

      company,a,b,c,d,e,f,value
      Acme,a0,b0,c0,d1,e0,f0,1
      Acme,a1,b0,c0,d1,e0,f0,1
      Acme,a2,b0,c0,d1,e0,f0,1
      Acme,a0,b0,c1,d1,e0,f0,1
      Acme,a0,b1,c2,d0,e0,f0,1
      Acme,a0,b1,c2,d0,e1,f0,1
      Acme,a0,b1,c2,d0,e2,f0,1
      Acme,a0,b1,c3,d0,e0,f0,1
      Acme,a0,b1,c4,d1,e0,f1,1

Seen once, and not counted as a bug: 5,000 small sets with `--insiders` missed a deadline of 100 seconds
by 403 sets. Five more runs took 28 to 42 seconds, and the machine's speed varied, so the cause is unknown.
