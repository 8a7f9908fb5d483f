# Reviews

## 2027-01-09, of b941c4d

Tried on the built program, on four cores:
- 26,000 drawn runs of one to five tables, with values from 0 to 10^15 and all the options for hiding
  and order. None panicked or was withheld as too narrow. In the 25,000 small ones, every released
  figure and row order matched a separate count.
- Odd CSV, names, labels and options; a pipe for the trades; links, two runs and a moved folder for
  `--out`; a full disk for the report; signals; 20,000 sets; and large or sparse tables.
- Solvers that lie, hang, crash, flood, fail slowly or find too little, alone and ahead of a sound one.

### Bugs, worst first

**1. A solver's questions give away hidden figures exactly.** Run `release --table product,partner`
on these trades, with a `--solver` script that runs `tee -a asked | tmp/main solve`:

    company,product,partner,value
    Acme,tin,North,7001
    B,tin,South,5000
    C,tin,South,5000
    B,tea,North,5000
    C,tea,North,5000
    B,tea,South,5000
    C,tea,South,5000

- Right: no question tells Acme's figure. README.md said that "a question holds no hidden figure" and
  "no more than its reader knows", and rule 11 allows no more than one company knows. An office that
  trusted this could pass the questions to an outside service, or let them be logged.
- Seen: the saved table has `x` for all four cells, but the first question has the equation
  `{"plus":[0],"minus":[],"equals":7000}`, which is Acme's figure less 1. With README.md's first
  example, some 30 of the 53 sensitive figures stand alone in an equation like that. One question has 14
  of them, which ten companies dominate.

**2. A figure that's all one company's is published, if its name is spaced in two ways.** Run
`release --table product,partner` on:

    company,product,partner,value
    JP Morgan,tin,North,500
    J P Morgan,tin,North,500

- Right: every cell is `x`, as it is for `JP Morgan` and `JP  Morgan`. NOTES.md says that names which
  "differ only in their spacing" or "in invisible characters" are the same company, and rule 1 that
  a dominated figure is never published.
- Seen: `tin,1000,1000`, "0 sensitive" and exit code 0. With a third trade by `JPMorgan`, `--insiders`
  publishes it too. `A.P. Moller` and `A. P. Moller` also count as two, as do `三菱 商事` and `三菱商事`,
  and `Acme` with and without a U+001F or U+007F after it. `Sri Lanka` and `SriLanka` are two columns.
  If a stroke counts as an accent, `Łódź` and `Lodz` should be one company too, and they are two.

**3. A faulty solver uses up the deadline, though the spare is sound.** Release
`invent --trades 60000 --products 100 --partners 50` as README.md's first example does, with
`--solver ./narrow --solver ./sound`. `sound` runs `tmp/main solve`, and `narrow` gives its lowest
figures for both ends:

    #!/bin/sh
    tmp/main solve | sed -E 's/\{"lowest":(\[[^]]*\]),.*/{"lowest":\1,"highest":\1}/'

- Right: all six tables, by rule 5: "One sound solver is enough, wherever it stands." `sound` alone
  releases them in 16 seconds.
- Seen: all six are withheld after the whole 10 minutes. With `sleep 1; exit 1` as the first solver,
  four are. The report only says that the deadline came, and names no solver.

**4. One sparse table of a few thousand trades takes minutes, or is never released.** Run
`release --table product,partner` on `invent --trades 5000 --products 300 --partners 100`, and on
`invent --trades 10000 --products 500 --partners 100`.

- Right: a table in seconds. Detailed trade tables are often this sparse. A plain Python maximum flow
  confirms all 4,018 ranges of the first table in 2 seconds, and only one more cell has to be hidden.
- Seen: the first takes 2 minutes 37 seconds. The second is withheld after the whole 10 minutes.
  README.md's table of times only shows such a wait for 300,000 trades, or a margin of 80.

### Known gaps, for the owner to decide

Each is in README.md or NOTES.md already, and was seen again.
- **A grouping with an exception gives a figure away.** Take `product,partner` and `sector,partner`,
  where metal is tin, zinc and a little of the salt. For one partner, metal is printed as 1903, zinc as
  900 and salt as 6. So Acme's hidden tin, which is 1000, is known to within 3.
- **One company's sum can be read off.** `tin,x,x,900,1800` is released when both hidden cells are all
  Acme's, with `--insiders` too. So Acme's tin is 900.
- **Two runs undo each other.** `--margin 15` gave `tin,x,x,10000,19000`, and `--margin 50` gave
  `tin,x,2000,x,19000`. So Acme's cell is 7000. Nothing warns of an earlier release in another folder.
- **Without `--insiders`,** a cell of Acme's 600 and Bolt's 400 is printed, so each learns the other's.
- **Punctuation splits a company.** A figure that "Acme Ltd" and "Acme Ltd." share is published. So is
  one of "O'Neil" and "O’Neil", whose apostrophes a word processor swaps unasked.
- **`--largest-first` can put a main product last.** With README.md's first example, 2024's tin
  (45,855, the sixth of ten) is below wool (5,453) in one table and above it in the other. That departs
  from the ticket, but its true place would narrow a hidden figure. It's NOTES.md's open question.

The missed floor where a table branches off a chain didn't show, in 969 released runs of that layout.
