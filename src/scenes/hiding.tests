// Which cells are hidden from a reader who has only the tables.
import server/scenarios { CommandResult, read_file, run_command, write_file }
import /src/main {
  in_pairs, release_all, release_products, release_years, report_for_2025, saved_tables, with_tool,
}

with scenarios

test "README.md's example hides one sensitive cell and the rest of its rectangle" {
  with_tool(() => {
    write_file(
      "trades.csv",
      "company,product,partner,value\nAcme,tin,North,900\nBolt,tin,North,100\n"
        + in_pairs(["tin,South,300", "tea,North,250", "tea,South,200", "wool,North,400"]),
    )
    expect run_command("{release_products} --out out") == CommandResult {
      stdout: "released product+partner.csv: 12 cells, 1 sensitive, 3 more hidden\n",
    }

    expect read_file("out/product+partner.csv")
      == "product / partner,North,South,Total\n"
        + "tea,x,x,900\ntin,x,x,1600\nwool,800,0,800\nTotal,2300,1000,3300\n"
  })
}

test "a total that's hidden in one table is hidden and protected in the other" {
  with_tool(() => {
    expect run_command(release_all) == CommandResult {
      stdout: report_for_2025
        + "released 2026+product+partner.csv: 9 cells, 2 sensitive, 2 more hidden\n"
        + "released 2026+product+port.csv: 9 cells, 2 sensitive, 2 more hidden\n",
    }

    expect saved_tables() == [true, true, true, true]
  })
}

test "--dominance and --margin change what's hidden" {
  with_tool(() => {
    expect run_command("{release_all}1 --dominance 60").stdout
      .starts_with("released 2025+product+partner.csv: 4 cells, 4 sensitive")
    write_file(
      "trades.csv",
      "company,a,b,value\n"
        + "A,1,1,100\n"
        + ["1,2", "2,1", "2,2"].map(cell => "B,{cell},25\nC,{cell},25\n").join(""),
    )
    expect run_command("release trades.csv --table a,b --out 49 --margin 49").stdout
      == "released a+b.csv: 9 cells, 1 sensitive, 3 more hidden\n"
    expect run_command("release trades.csv --table a,b --out 50 --margin 50").exit_code == 0
    expect read_file("50/a+b.csv") != read_file("49/a+b.csv")
  })
}

test "a company dominates from just the share given, and a label is encoded in a file's name" {
  with_tool(() => {
    write_file(
      "trades.csv",
      "company,year,product,partner,value\n"
        + "Acme,2024/25,tin,North,60\nBolt,2024/25,tin,North,40\n"
        + "Acme,2025/26,tin,North,59\nBolt,2025/26,tin,North,41\n",
    )
    expect run_command("{release_years} --dominance 60") == CommandResult {
      stdout: "released 2024%2F25+product+partner.csv: 4 cells, 4 sensitive, 0 more hidden\n"
        + "released 2025%2F26+product+partner.csv: 4 cells, 0 sensitive, 0 more hidden\n",
    }
  })
}

test "four figures of 1 aren't given away by totals of 2" {
  with_tool(() => {
    write_file("trades.csv", "company,a,b,value\nA,1,1,1\nB,1,2,1\nC,2,1,1\nD,2,2,1\n")
    expect run_command("release trades.csv --table a,b --out out").exit_code == 0
    expect read_file("out/a+b.csv") == "a / b,1,2,Total\n1,x,x,x\n2,x,x,x\nTotal,x,x,x\n"
  })
}

test "a chain is released once each total is as low as it can go" {
  with_tool(() => {
    labels = ["a1,b1,c1,d0", "a0,b0,c1,d1", "a1,b2,c2,d1", "a1,b1,c2,d2", "a1,b2,c2,d0"]
    write_file(
      "trades.csv",
      "company,value,a,b,c,d\n" + labels.map(line => "Acme,1,{line}\n").join(""),
    )
    expect run_command("release trades.csv --table a,b --table b,c --table c,d --out out")
      == CommandResult {
        stdout: "released a+b.csv: 12 cells, 9 sensitive, 0 more hidden\n"
          + "released b+c.csv: 12 cells, 10 sensitive, 0 more hidden\n"
          + "released c+d.csv: 12 cells, 11 sensitive, 0 more hidden\n",
      }
  })
}
