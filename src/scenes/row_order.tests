// The order of a table's rows, with and without --largest-first.
import server/scenarios { CommandResult, read_file, run_command, write_file }
import /src/main {
  in_pairs, in_threes, nothing_hidden, product_header, release_against_insiders, release_all,
  release_products, saved_tables, tin_and_tea, with_tool,
}

with scenarios

// Returns the labels between a saved table's header and its row of totals.
fn rows_in(path: Str) -> Text {
  lines = (read_file(path) else panic("{path} wasn't saved")).lines()
  expect lines[0].starts_with("product / ") and lines[lines.size - 1].starts_with("Total,")
  lines[1..lines.size - 1].map(line => copy line.cut(',').0).join(" ")
}

test "the largest rows come first, but only with the option" {
  (option, rows) = each((" --largest-first", "tin barley tea"), ("", "barley tea tin"))
  with_tool(() => {
    write_file(
      "trades.csv",
      product_header + in_threes([
        "200,barley,North", "200,barley,South", "290,tea,North", "10,tea,South", "100,tin,North",
        "3300,tin,South",
      ]),
    )
    expect run_command("{release_products}{option} --out out") == CommandResult {
      stdout: "released product+partner.csv: 12 cells, 0 sensitive, 0 more hidden\n",
    }

    expect rows_in("out/product+partner.csv") == rows
  })
}

test "rows with equal totals go by their labels' bytes, and an empty one is listed" {
  with_tool(() => {
    write_file(
      "trades.csv",
      product_header + "Acme,0,salt,North\n" + in_threes([
        "100,tin,North", "100,tin,South", "200,tea,South", "150,Zinc,North", "50,Zinc,South",
        "201,wool,North",
      ]),
    )
    expect run_command("{release_products} --largest-first --out out") == CommandResult {
      stdout: "released product+partner.csv: 18 cells, 0 sensitive, 0 more hidden\n",
    }

    expect rows_in("out/product+partner.csv") == "wool Zinc tea tin salt"
  })
}

test "a row goes by its total even if most of that is in hidden cells" {
  with_tool(() => {
    write_file(
      "trades.csv",
      product_header
        + "Acme,2400,tin,North\nBolt,2400,tin,South\n"
        + in_threes(["400,tin,West", "500,tea,North", "500,tea,South", "900,tea,West"]),
    )
    expect run_command("{release_products} --largest-first --out out") == CommandResult {
      stdout: "released product+partner.csv: 12 cells, 2 sensitive, 2 more hidden\n",
    }

    expect read_file("out/product+partner.csv")
      == "product / partner,North,South,West,Total\n"
        + "tin,x,x,1200,6000\ntea,x,x,2700,5700\nTotal,3900,3900,3900,11700\n"
  })
}

test "each year's tables go by their own totals" {
  lines = ["North,Quay", "North,Dock", "South,Quay", "South,Dock"].map(route => {
    in_threes([
      "300,2024,tea,{route}",
      "100,2024,tin,{route}",
      "200,2025,tea,{route}",
      "400,2025,tin,{route}",
    ])
  })

  with_tool(() => {
    write_file("trades.csv", "company,value,year,product,partner,port\n" + lines.join(""))
    names = ["2024", "2025"].flat_map(
      year => ["partner", "port"].map(column => "{year}+product+{column}.csv")
    )
    expect run_command("{release_all} --largest-first")
      == CommandResult { stdout: names.map(name => "released {name}: {nothing_hidden}\n").join("") }

    expect names.map(name => rows_in("out/{name}")) == ["tea tin", "tea tin", "tin tea", "tin tea"]
  })
}

test "the largest rows come first against insiders too" {
  with_tool(() => {
    write_file(
      "trades.csv",
      tin_and_tea.replace("tea", "wool") + "Acme,1000,tin,North\nBolt,800,tin,South\n",
    )
    expect run_command("{release_against_insiders} --largest-first") == CommandResult {
      stdout: "released product+partner.csv: 12 cells, 2 sensitive, 2 more hidden, "
        + "2 more against insiders\n",
    }

    expect rows_in("out/product+partner.csv") == "wool tin"
  })
}

test "--largest-first is in the help, and takes no value" {
  with_tool(() => {
    expect run_command("release --help").stdout.contains("--largest-first")
    result = run_command("{release_all} --largest-first=yes")
    expect result.exit_code == 2
      and result.stdout == ""
      and result.stderr.contains("--largest-first")
    expect saved_tables() == [false, false, false, false]
  })
}

// If tin stood between barley and wool, Acme's figure would be known to be from 990 to 1020.
test "a row's place doesn't give away its hidden total" {
  tin = each(700, 1000, 1200, 2700)
  with_tool(() => {
    write_file(
      "trades.csv",
      product_header
        + "Acme,{tin},tin,North\nAcme,0,salt,North\n"
        + in_pairs(["{(4000 - tin) / 2},tea,North"])
        + in_threes(["340,barley,South", "330,wool,South", "335,tea,South"]),
    )
    expect run_command("{release_products} --largest-first --out out").exit_code == 0
    expect read_file("out/product+partner.csv")
      == "product / partner,North,South,Total\nbarley,0,1020,1020\ntea,x,1005,x\nwool,0,990,990\n"
        + "tin,x,0,x\nsalt,0,0,0\nTotal,4000,3015,7015\n"
  })
}

test "a row's place doesn't give away a total that's only hidden from insiders" {
  tin = each(700, 1000, 2500)
  with_tool(() => {
    write_file(
      "trades.csv",
      product_header
        + in_pairs(["{tin / 2},tin,North"])
        + in_threes(["{(4000 - tin) / 3},tea,North"])
        + in_threes(["340,barley,South", "330,wool,South"]),
    )
    expect run_command("{release_against_insiders} --largest-first").exit_code == 0
    expect read_file("out/product+partner.csv")
      == "product / partner,North,South,Total\nbarley,0,1020,1020\nwool,0,990,990\n"
        + "tea,x,0,x\ntin,x,0,x\nTotal,4000,2010,6010\n"
  })
}
