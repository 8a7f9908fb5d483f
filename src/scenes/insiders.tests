// Keeping figures from rival companies, with --insiders.
import server/scenarios { CommandResult, read_file, run_command, write_file }
import /src/main { in_threes, product_header, release_against_insiders, tin_and_tea, with_tool }

with scenarios

test "cells are hidden from a rival just when its own trades would give a figure away" {
  (tin, more) = each(
    ("Acme,1000,tin,North\nBolt,800,tin,South\n", 2),
    ("Acme,1000,tin,North\nACME,800,tin,South\nBolt,0,tin,South\n", 0),
    (
      "Acme,980,tin,North\nCole,10,tin,North\nDale,10,tin,North\n"
        + "Bolt,780,tin,South\nCole,10,tin,South\nDale,10,tin,South\n",
      2,
    ),
  )

  with_tool(() => {
    write_file("trades.csv", tin_and_tea + tin)
    expect run_command(release_against_insiders) == CommandResult {
      stdout: "released product+partner.csv: 12 cells, 2 sensitive, 2 more hidden, "
        + "{more} more against insiders\n",
    }

    west = if more == 0 { "2700" } else { "x" }
    expect read_file("out/product+partner.csv")
      == "product / partner,North,South,West,Total\n"
        + "tea,x,x,{west},5700\ntin,x,x,{west},4500\nTotal,2500,2300,5400,10200\n"
  })
}

test "more is hidden if a rival's range misses the margin by 1, and not if it just reaches it" {
  years = [(2024, 76), (2025, 75)].map(((year, dale)) => {
    "Acme,1000,tin,North,{year}\nBolt,200,tin,South,{year}\n"
      + "Cole,75,tin,South,{year}\nDale,{dale},tin,South,{year}\n"
      + in_threes([
        "900,tin,West,{year}",
        "500,tea,North,{year}",
        "500,tea,South,{year}",
        "900,tea,West,{year}",
      ])
  })

  with_tool(() => {
    write_file("trades.csv", "company,value,product,partner,year\n" + years.join(""))
    counts = "12 cells, 1 sensitive, 3 more hidden"
    expect run_command("{release_against_insiders} --each year") == CommandResult {
      stdout: "released 2024+product+partner.csv: {counts}, 0 more against insiders\n"
        + "released 2025+product+partner.csv: {counts}, 2 more against insiders\n",
    }
  })
}

test "a cell of two companies is hidden and protected, even at its floor" {
  (lines, margin, size) = each(
    (
      "Acme,600,tin,North\nBolt,400,tin,North\nCole,0,tin,North\n"
        + in_threes(["500,tin,South", "500,tea,North", "500,tea,South"]),
      15,
      9,
    ),
    ("Acme,60,tin,North\nBolt,40,tin,North\n", 100, 4),
  )

  with_tool(() => {
    write_file("trades.csv", product_header + lines)
    expect run_command("{release_against_insiders} --margin {margin}") == CommandResult {
      stdout: "released product+partner.csv: {size} cells, 0 sensitive, 0 more hidden, "
        + "4 more against insiders\n",
    }
  })
}

test "a total of two companies is protected in both its tables" {
  routes = ["North,Eastquay", "North,Saltmouth", "South,Eastquay", "South,Saltmouth"]
  lines = routes.map(route => {
    "Acme,100,tin,{route}\nBolt,100,tin,{route}\n" + in_threes(["500,tea,{route}"])
  })

  with_tool(() => {
    write_file("trades.csv", "company,value,product,partner,port\n" + lines.join(""))
    counts = "9 cells, 0 sensitive, 0 more hidden, 6 more against insiders"
    expect run_command("{release_against_insiders} --table product,port") == CommandResult {
      stdout: "released product+partner.csv: {counts}\nreleased product+port.csv: {counts}\n",
    }
  })
}
