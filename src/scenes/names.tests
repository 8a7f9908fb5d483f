// Which spellings make one company or one label. trades.tests tries many more on the reader alone.
import server/scenarios { CommandResult, read_file, run_command, write_file }
import /src/main { refusal, release_products, with_tool }

with scenarios

const all_hidden = "North,Total\ntin,x,x\nTotal,x,x\n"

// Releases these trades as one table, and checks the report's counts and the saved file.
fn expect_table(lines: Str, counts: Str, saved: Str, options: Str = "") {
  with_tool(() => {
    write_file("trades.csv", "company,product,partner,value\n{lines}")
    expect run_command("{release_products} --out out{options}")
      == CommandResult { stdout: "released product+partner.csv: {counts}\n" }
    expect read_file("out/product+partner.csv") == "product / partner,{saved}"
  })
}

// Returns a trade to North under each of these names.
fn trades_by(names: [Str], product: Str, value: Int) -> Text {
  names.map(name => "{name},{product},North,{value}\n").join("")
}

// The tea is no one company's, but has to be hidden to cover the tin.
test "a figure is hidden if one company has it under two spellings" {
  (one, other) = each(("Acme Ltd", "Acme\u{a0}Ltd"), ("Acme Ltd", "Acme  Ltd"), ("IŞIK", "Işık"))
  expect_table(
    trades_by([one, other], "tin", 50) + trades_by(["Bolt", "Cole"], "tea", 50),
    "6 cells, 2 sensitive, 2 more hidden",
    "North,Total\ntea,x,x\ntin,x,x\nTotal,200,200\n",
  )
}

test "a cell's companies are counted without the spaces in their names, but letter for letter" {
  (lines, options, counts, saved) = each(
    (
      trades_by(["JP Morgan", "J P Morgan"], "tin", 500),
      "",
      "4 cells, 4 sensitive, 0 more hidden",
      all_hidden,
    ),
    (
      trades_by(["JP Morgan", "J P Morgan", "JPMorgan"], "tin", 500),
      " --insiders",
      "4 cells, 4 sensitive, 0 more hidden, 0 more against insiders",
      all_hidden,
    ),
    (
      trades_by(["A.P. Moller", "A. P. Moller"], "tin", 300) + "Bolt,tin,North,400\n",
      " --insiders",
      "4 cells, 0 sensitive, 0 more hidden, 4 more against insiders",
      all_hidden,
    ),
    (
      trades_by(["三菱 商事", "三菱商事"], "tin", 600)
        + trades_by(["Acme", "Acme\u{1f}", "Acme\u{7f}"], "tea", 400),
      "",
      "6 cells, 4 sensitive, 0 more hidden",
      "North,Total\ntea,x,x\ntin,x,x\nTotal,2400,2400\n",
    ),
    (
      trades_by(["JP Morgan", "PJ Morgan"], "tin", 500),
      "",
      "4 cells, 0 sensitive, 0 more hidden",
      "North,Total\ntin,1000,1000\nTotal,1000,1000\n",
    ),
  )

  expect_table(lines, counts, saved, options)
}

// As two rows, the cafés would be each other's cover, and Acme's 170 would be the total less the
// tea.
test "a label with two spellings gets one row or column, as first spelled" {
  (lines, counts, saved) = each(
    (
      "Acme,caf\u{e9},North,90\nAcme,cafe\u{301},North,80\n"
        + trades_by(["Bolt", "Cole"], "tea", 50),
      "6 cells, 2 sensitive, 2 more hidden",
      "North,Total\ncaf\u{e9},x,x\ntea,x,x\nTotal,270,270\n",
    ),
    (
      "Acme,tin,Sri Lanka,500\nBolt,tin,SriLanka,500\n",
      "4 cells, 0 sensitive, 0 more hidden",
      "Sri Lanka,Total\ntin,1000,1000\nTotal,1000,1000\n",
    ),
  )

  expect_table(lines, counts, saved)
}

test "a company that's just a control character is blank" {
  with_tool(() => {
    write_file("trades.csv", "company,a,b,value\nAcme,tin,North,500\n\u{7f},tin,North,500\n")
    expect run_command("release trades.csv --table a,b --out out")
      == refusal("line 3: the company is blank")
  })
}
