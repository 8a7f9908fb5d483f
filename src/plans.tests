import random
import ./grouped_trades { GroupedTrades }
import ./samples { Layout, SmallTrade, SmallTrades }

fn refusal(
  tables: [Text],
  each_columns: [Text] = [],
  text: Str? = none,
  policy: Policy = samples.policy,
) -> Text {
  {
    plan = Plan.new(tables, each_columns)
    if text is some(records) {
      GroupedTrades.new(trades.read(records, plan.columns), plan, policy).refuse_common_links()
    }
  } catch e {
    return "{e}"
  }

  "accepted"
}

test "each column is read once, however many tables use it" {
  plan = Plan.new(["product,partner", "port,product"], ["year"])
  expect plan.columns == ["year", "product", "partner", "port"] and plan.each_count == 1
  expect plan.tables == [Axes { rows: 1, columns: 2 }, Axes { rows: 3, columns: 1 }]
}

test "a table needs two columns of its own" {
  expect refusal(["a"]) == "--table a should be two columns, as in product,partner"
  expect refusal(["a,a"]).ends_with("uses a column twice")
  expect refusal(["a,b"], ["b"]).ends_with("uses a column that --each uses too")
  expect refusal(["a,company"]) == "tables can't be broken down by company"
  expect refusal(["a,b"], ["value"]) == "tables can't be broken down by value"
}

test "tables may form a chain or a star, but not a ring" {
  expect refusal(["a,b", "b,c", "c,d", "b,e", "f,g"]) == "accepted"
  expect refusal(["a,b", "b,c", "c,a"]).contains("other tables already link")
  expect refusal(["a,b", "b,a"]).contains("other tables already link")
}

// Removes any table that has a column to itself, until none does. Only rings can be left.
fn has_ring(take pairs: List<(Int, Int)>) -> Bool {
  loop {
    ends = pairs.flat_map(((rows, columns)) => [rows, columns])
    loose = pairs.find_where(((rows, columns)) => {
      ends.count(end => end == rows) == 1 or ends.count(end => end == columns) == 1
    })

    _ = pairs.remove(loose else return not pairs.is_empty())
  }
}

test "of all sets of tables over five columns, just those with a ring are refused" {
  for chosen in 1..1 << 10 {
    var pairs = List<(Int, Int)>(), bit = 1
    for rows in 0..5 {
      for columns in 0..rows {
        if (chosen & bit) != 0 { pairs.push((rows, columns)) }
        bit *= 2
      }
    }

    if chosen % 3 == 0 { pairs.reverse() }
    tables = pairs.map(((rows, columns)) => "c{rows},c{columns}")
    expect (refusal(tables) == "accepted") == not has_ring(pairs)
  }
}

const nested = """
  company,year,sector,product,partner,value
  a,2025,food,tea,north,1
  a,2025,food,tea,south,1
  a,2025,food,rice,north,1
  a,2025,metal,tin,north,1
  a,2026,metal,tea,north,1
  """

test "a column that classifies another is refused, unless a table crosses the two" {
  expect refusal(["sector,partner", "product,partner"], ["year"], nested)
    == "in 2025, sector and product are linked in a way that can't be checked"
  expect refusal(["sector,product", "product,partner"], ["year"], nested) == "accepted"
  expect refusal(["sector,partner", "product,partner"], [], nested) == "accepted"
}

test "a link in one year is found, whatever the other years have" {
  year = each(2024, 2027)
  salt = "a,{year},food,salt,north,1\na,{year},metal,salt,north,1\n"
  (header, some(lines)) = nested.cut('\n') else panic("there are trades")
  records = each("{header}\n{salt}{lines}", "{nested}\n{salt}")
  plan = Plan.new(["sector,partner", "product,partner"], ["year"])
  for each_labels, group_trades in plan.trades_by_group(trades.read(records, plan.columns)) {
    expected: Link? = if each_labels[0] == "2025" {
      Link { first: "sector", second: "product" }
    } else {
      none
    }

    expect plan.find_link(group_trades, samples.policy) == expected
  }
}

test "a trade of 0 doesn't break a link" {
  records = "company,sector,product,partner,value\na,food,tea,north,5\na,metal,tin,north,5\n"
  tables: List<Text> = ["product,partner", "sector,partner"]
  expect refusal(tables, [], "{records}a,metal,tea,north,0")
    == "product and sector are linked in a way that can't be checked"
  expect refusal(tables, [], "{records}a,metal,tea,north,1") == "accepted"
}

test "a column with one label is linked to no other" {
  expect refusal(["a,b", "a,c"], [], "company,a,b,c,value\nx,1,1,1,5\nx,2,1,1,5") == "accepted"
}

// Tries every way to divide the pairs of labels that have trade, of which there are at most nine.
fn can_be_divided(small_trades: [SmallTrade], first: Str, second: Str) -> Bool {
  with_value = small_trades.filter(trade => trade.value > 0)
  pairs = Set.of(with_value.map(trade => (trade.label(first), trade.label(second)))).keys()
  for chosen in 1..(1 << pairs.size) - 1 {
    var lots = [List<Text>(), List<Text>()]
    for at, (one, other) in pairs { lots[(chosen >> at) & 1].extend([one, other]) }
    if not lots[0].any(label => lots[1].has(label)) { return true }
  }

  false
}

test "just the trades that can be divided into two lots are refused" (
  small_trades: SmallTrades,
  layout: Layout,
  insiders: Bool,
) {
  var readers: List<List<SmallTrade>> = [small_trades]
  if insiders {
    for company in 0..3 {
      readers.push(small_trades.filter(trade => trade.company != company))
    }
  }

  tables = samples.words_in(layout.tables)
  names = Set.of(tables.flat_map(table => table.split(',').map(name => copy name))).keys()
  var expected = List<Text>()
  for at, first in names {
    for second in names[at + 1..] {
      if tables.has("{first},{second}") or tables.has("{second},{first}") { continue }
      if readers.any(left => can_be_divided(left, first, second)) {
        expected.push("{first} and {second} are linked in a way that can't be checked")
      }
    }
  }

  lines = small_trades.map(t => "{t.company},{t.a},{t.b},{t.c},{t.d},{t.value}\n")
  expect refusal(tables, [], "company,a,b,c,d,value\n{lines.join("")}", Policy {
    ..samples.policy,
    insiders,
  }) == (expected.first() else "accepted")
}

// Each company has a trade or two, so most are ruled out several at a time.
test "of many companies, any one that's all that joins two lots is found" {
  plan = Plan.new(["a,b", "b,c"], [])
  for seed in 0..300 {
    var rng = random.new(seed)
    drawn = List.filled_by(rng.between(6, 20), _ => {
      labels: List<Text> = ["a{rng.below(4)}", "b", "c{rng.below(4)}"]
      Trade { company: "{rng.below(12)}", value: min(rng.below(9), 1), labels }
    })

    is_linked = List.filled_by(13, company => "{company}").any(company => {
      plan.find_link(drawn.filter(trade => trade.company != company), samples.policy) is not none
    })

    expect (plan.find_link(drawn, samples.against_insiders) is not none) == is_linked
  }
}
