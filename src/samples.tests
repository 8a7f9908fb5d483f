// Trades, tables and questions that several modules' tests use.
import ./audits { Audit }
import ./cells { Policy }
import ./grouped_trades { GroupedTrades }
import ./plans { Plan }
import ./questions { Answer, Equation, Question }
import ./simplex
import ./tables { Group }
import ./trades { Trade }

pub const policy = Policy { dominance: 70, margin: 15 }
pub const against_insiders = Policy { ..policy, insiders: true }

// With so few companies and labels, generated trades often meet in a cell.
type Choice = u8 where it < 3
pub data SmallTrade { company: Choice, a: Choice, b: Choice, c: Choice, d: Choice, value: u8 }
pub type SmallTrades = List<SmallTrade> where it.size > 0

pub table Layout | tables: Str {
  single         | "a,b"
  pair           | "a,b c,a"
  star           | "a,b a,c a,d"
  chain          | "a,b c,d b,c"
  apart          | "a,b c,d"
}

pub fn words_in(text: Str) -> List<Text> { text.words().map(word => copy word) }

// `layout` has the tables with spaces between them, as in "a,b b,c".
pub fn plan_for(layout: Str, each_columns: [Text] = []) -> Plan {
  Plan.new(words_in(layout), each_columns)
}

// Makes the tables even if the command would refuse them for their links.
pub fn groups_from(all_trades: [Trade], plan: Plan, rules: Policy) -> List<Group> {
  tables.make_groups(GroupedTrades.new(all_trades, plan, rules))
}

pub fn SmallTrade.label(self, column: Str) -> Text {
  "{column}{match column { "a" => @a; "b" => @b; "c" => @c; else => @d }}"
}

pub fn small_group(small_trades: SmallTrades, layout: Layout, rules: Policy = policy) -> Group {
  plan = plan_for(layout.tables)
  all_trades = small_trades.map(trade => Trade {
    company: "{trade.company}",
    value: trade.value,
    labels: plan.columns.map(column => trade.label(column)),
  })

  groups_from(all_trades, plan, rules)[0]
}

// Makes one table from rows such as "50* 20", where a star marks a figure that's one company's. Any
// other figure is split between two companies. The cell in row 0 and column 1 is "a=0, b=1".
pub fn group_of(rows: [Str]) -> Group {
  var all_trades = List<Trade>()
  for row, line in rows {
    for column, word in line.words().list() {
      value = word.trim_suffix("*").to_int() else panic("not a figure: {word}")
      shares: List<Int> = if word.ends_with("*") { [value] } else { [value / 2, value - value / 2] }
      for share in shares {
        company = "{all_trades.size}"
        all_trades.push(Trade { company, value: share, labels: ["{row}", "{column}"] })
      }
    }
  }

  groups_from(all_trades, Plan.new(["a,b"], []), policy)[0]
}

// Makes one table against insiders from rows such as "A90+B10 50". A letter names a company, and a
// plain figure is split between three others. An empty cell is 0.
pub fn rivals_in(rows: [Str], margin: cells.Percent = 15) -> Group {
  var all_trades = List<Trade>()
  for row, line in rows {
    for column, word in line.words().list() {
      labels: List<Text> = ["{row}", "{column}"]
      shares: List<Text> = if word.to_int() is some(whole) {
        ["X{whole / 3}", "Y{whole / 3}", "Z{whole - whole / 3 * 2}"]
      } else {
        word.split('+').map(share => copy share)
      }

      for share in shares {
        value = share[1..].to_int() else panic("not a share: {share}")
        all_trades.push(Trade { company: share[..1], value, labels })
      }
    }
  }

  groups_from(all_trades, Plan.new(["a,b"], []), Policy { ..against_insiders, margin })[0]
}

// Hides the cells that have trade, but each bit of `published` leaves some of them in print.
pub fn hide_by_bits(edit audit: Audit, published: u16) {
  for at, cell in copy audit.group.cells {
    if cell.value > 0 and ((published >> (at % 16)) & 1) == 0 { audit.hide(at) }
  }
}

// Answers a question about real tables by the simplex method.
pub fn solved(question: Question) -> Answer {
  simplex.solve(question) else panic("the true figures are a solution")
}

pub type Unknown<count> = Size where it < count
type Terms<count, most> = List<Unknown<count>> where it.size <= most
data Shape<count, most> { plus: Terms<count, most>, minus: Terms<count, most> }
type Shapes<count, most> = List<Shape<count, most>> where it.size <= 4

// Up to four equations in `count` unknowns, with at most `most` added and as many taken away. They
// hold at `truth`, unless `error` spoils them.
pub data SmallSystem<count, most> {
  shapes: Shapes<count, most>,
  truth: [Unknown<count>; count],
  error: Bool,
}

pub fn SmallSystem.equations(self) -> List<Equation> {
  @shapes.map(shape => Equation {
    plus: shape.plus.map(at => Size(at)),
    minus: shape.minus.map(at => Size(at)),
    equals: shape.plus.sum(at => @truth[at]) - shape.minus.sum(at => @truth[at]) + Int(@error),
  })
}
