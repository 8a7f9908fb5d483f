// Linked columns, which have a group withheld or the whole run refused.
import server/scenarios { CommandResult, read_file, run_command, write_file }
import /src/main { in_pairs, in_threes, nothing_hidden, refusal, with_tool }

with scenarios

const sector_header = "company,value,product,sector,partner\n"

const release_sectors =
  "release trades.csv --table product,partner --table sector,partner --out out"

const product_and_sector = "product and sector are linked in a way that can't be checked"

const partner_header = "company,value,partner,product,year,port\n"

const release_partners =
  "release trades.csv --each partner --table product,year --table product,port --out out"

const year_and_port = "year and port are linked in a way that can't be checked"

// The year tells which port a trade used.
fn linked_trades(partner: Str) -> Text {
  in_pairs(["50,{partner},tin,2024,East", "40,{partner},tea,2025,West"])
}

fn unlinked_trades(partner: Str) -> Text {
  linked_trades(partner) + in_pairs(["30,{partner},tin,2024,West"])
}

fn partner_report(status: Str, partner: Str, detail: Str) -> Text {
  ["year", "port"].map(column => "{status} {partner}+product+{column}.csv: {detail}\n").join("")
}

// In 2024, Acme's hidden tin would be metal's 400 less copper's 300.
test "a link that only one year has releases nothing" {
  with_tool(() => {
    write_file(
      "trades.csv",
      """
        company,year,sector,product,partner,value
        Acme,2024,metal,tin,north,100
        Bolt,2024,metal,copper,north,150
        Cole,2024,metal,copper,north,150
        Bolt,2024,food,salt,north,40
        Cole,2024,food,salt,north,40
        Bolt,2025,food,salt,north,40
        Cole,2025,metal,salt,north,40
        """,
    )
    expect run_command("{release_sectors} --each year") == refusal("in 2024, {product_and_sector}")
    expect read_file("out/2024+product+partner.csv") is none
  })
}

// Acme's hidden tin to North would be metal's 400 less copper's 300.
test "a link releases nothing, though one product is in two sectors" {
  zero_trade: Str = each("", "Acme,0,salt,metal,North\n")
  tin = "Acme,100,tin,metal,North\n" + in_pairs(["100,tin,metal,South"])
  others = in_pairs([
    "150,copper,metal,North", "200,copper,metal,South", "10,salt,food,North", "15,salt,food,South",
    "10,salt,chemicals,North", "15,salt,chemicals,South",
  ])

  with_tool(() => {
    write_file("trades.csv", sector_header + tin + others + zero_trade)
    expect run_command(release_sectors) == refusal(product_and_sector)
    expect read_file("out/product+partner.csv") is none
  })
}

test "columns aren't linked if a trade joins the lots, or a table crosses them" {
  lots = sector_header + in_pairs([
    "50,tin,metal,North", "100,tin,metal,South", "10,salt,food,North", "15,salt,chemicals,South",
    "20,salt,chemicals,North",
  ])

  (joining_trades, rows, columns) =
    each((in_pairs(["5,salt,metal,North"]), "sector", "partner"), ("", "product", "sector"))
  with_tool(() => {
    write_file("trades.csv", lots + joining_trades)
    expect run_command(
      "release trades.csv --table product,partner --table {rows},{columns} --out out"
    )
      == CommandResult {
        stdout: "released product+partner.csv: 9 cells, 0 sensitive, 0 more hidden\n"
          + "released {rows}+{columns}.csv: 12 cells, 0 sensitive, 0 more hidden\n",
      }
  })
}

test "one partner with linked columns in three is withheld, but one in two is refused" {
  with_tool(() => {
    two_partners = partner_header + unlinked_trades("Arvel") + linked_trades("Brenna")
    write_file("trades.csv", two_partners)
    expect run_command(release_partners) == refusal("in Brenna, {year_and_port}")

    write_file("trades.csv", two_partners + unlinked_trades("Corvia"))
    expect run_command(release_partners) == CommandResult {
      exit_code: 1,
      stdout: partner_report("released", "Arvel", nothing_hidden)
        + partner_report("withheld", "Brenna", year_and_port)
        + partner_report("released", "Corvia", nothing_hidden),
    }
  })
}

// A linked partner has a sensitive cell, so it would wait for the stuck solver if that were asked.
// The file has the partners in the opposite order to the report's.
test "whichever partners are linked, just those are withheld, unless they're half or more" {
  is_linked = List.filled_by(each(1..=5), _ => each(false, true))
  var lines = "", report = ""
  for number, linked in is_linked {
    partner = "p{number}"
    if linked {
      lines = linked_trades(partner) + "Acme,900,{partner},tin,2024,East\n" + lines
      report += partner_report("withheld", partner, year_and_port)
    } else {
      lines = unlinked_trades(partner) + lines
      report += partner_report("released", partner, nothing_hidden)
    }
  }

  is_refused = is_linked.count(linked => linked) >= is_linked.count(linked => not linked)
  with_tool(() => {
    write_file("trades.csv", partner_header + lines)
    start = Clock.monotonic()
    expect run_command("{release_partners} --solver /bin/stuck") == match is_linked.find(true) {
      some(first) if is_refused => refusal("in p{first}, {year_and_port}")
      some(_) => CommandResult { exit_code: 1, stdout: report }
      none => CommandResult { stdout: report }
    }

    expect Clock.monotonic() - start < 5s
    for number, linked in is_linked {
      for column in ["year", "port"] {
        expect (read_file("out/p{number}+product+{column}.csv") is none) == (linked or is_refused)
      }
    }
  })
}

test "a link that only one company's trades break is refused against insiders" {
  grouped = in_threes([
    "100,tin,metal,North", "100,tin,metal,South", "100,salt,food,North", "100,salt,food,South",
  ])

  with_tool(() => {
    write_file("trades.csv", sector_header + grouped + "Acme,50,salt,metal,North\n")
    expect run_command("{release_sectors} --insiders") == refusal(product_and_sector)
    expect run_command(release_sectors).exit_code == 0
  })
}

test "a group that's only linked for one company is withheld against insiders" {
  others = unlinked_trades("Arvel") + unlinked_trades("Corvia")
  brenna = linked_trades("Brenna") + "Acme,30,Brenna,tin,2024,West\n"

  // Every cell that has trade is Bolt's and Cole's.
  released = ["Arvel", "Corvia"].map(partner => {
    "released {partner}+product+year.csv: {nothing_hidden}, 7 more against insiders\n"
      + "released {partner}+product+port.csv: {nothing_hidden}, 8 more against insiders\n"
  })

  with_tool(() => {
    write_file("trades.csv", partner_header + others + brenna)
    expect run_command("{release_partners} --insiders") == CommandResult {
      exit_code: 1,
      stdout: released[0] + partner_report("withheld", "Brenna", year_and_port) + released[1],
    }
  })
}
