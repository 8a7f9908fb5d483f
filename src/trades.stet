// Reads the confidential trade records that the tables are made from.
import csv
import error
import unicode

// Solvers often compute with doubles, which are exact for every figure up to a few times this.
pub const max_figure = 1_000_000_000_000_000

// The label of each table's last row and last column.
pub const total_label = "Total"

pub type Figure = Int where 0 <= it <= max_figure

pub data Trade {
  company: Text,
  value: Figure,
  labels: List<Text>,  // what the trade has in each of the columns that were asked for
} where labels.all(label => label != total_label)

// How each of a column's labels was first spelled, by its appearance.
type Spellings = Map<Text, Text>

// Reads CSV that has the columns `company` and `value`, and those in `columns`. The values of the
// trades that it returns add up to a Figure, so every total of them is one too.
pub fn read(text: Str, columns: [Text]) -> List<Trade> {
  var reader = csv.named_reader(text, ',')
  company_at = find_column(reader.names, "company")
  value_at = find_column(reader.names, "value")
  label_positions = columns.map(name => find_column(reader.names, name))

  var trades = List<Trade>(), total: Figure = 0
  var spellings = List.filled(columns.size, Spellings())
  while reader.next() {
    value = read_value(reader.row[value_at], reader.line)
    total = Figure.of(total + value)
      else fail error.other("line {reader.line}: the values add up to more than 10^15")

    company = company_key(reader.row[company_at])
    if company.is_empty() { fail error.other("line {reader.line}: the company is blank") }

    labels = List.filled_by(columns.size, column => {
      read_label(reader.row[label_positions[column]], reader.line, edit spellings[column])
    })

    trades.push(Trade { company, value, labels })
  }

  if trades.is_empty() { fail error.other("there are no trades") }
  trades
}

// Returns the companies that made these trades, in the order of their names.
pub fn companies_in(trades: [Trade]) -> List<Text> {
  claim every trade in trades { result.has(trade.company) }
  claim every company in result {
    any trade in trades { trade.company == company }
  }

  Set.of(trades.map(trade => trade.company)).keys().sorted()
}

fn find_column(names: [Text], name: Str) -> Int {
  names.find_where(each => each == name) else fail error.other("there's no column called {name}")
}

fn read_value(cell: Str, line: Int) -> Figure {
  if cell.trim().parse_digits(10) is some(number) and Figure.of(number) is some(value) {
    return value
  }

  fail error.other("line {line}: the value isn't a whole number from 0 to 10^15")
}

// Two rows for one label could be hidden as each other's cover, and their sum would be given away.
fn read_label(cell: Str, line: Int, edit spellings: Spellings) -> Text {
  seen = appearance(cell)
  if seen.is_empty() { fail error.other("line {line}: a label is blank") }
  if seen.equals_no_case_ascii(total_label) {
    fail error.other("line {line}: the label Total is kept for the tables' own totals")
  }

  spellings.get_or_insert(seen, unicode.trim(cell))
}

// A company that was split by its spelling could dominate a figure without being noticed, whereas
// taking two for one only hides more. Accents are left out because capitals often lose them, and
// going by way of capitals joins the Turkish ı and İ to i.
fn company_key(name: Str) -> Text {
  letters = unicode.nfkd(unicode.fold_full(unicode.upper(unicode.nfkd(appearance(name)))))
  appearance(without(letters, char => char is '\u{300}'..='\u{36f}'))
}

// The same for any two names that differ only in characters that print nothing, or in whether an
// accented letter was typed as one character or two.
fn appearance(name: Str) -> Text { unicode.nfd(without(name, prints_nothing)) }

fn prints_nothing(char: Char) -> Bool {
  char.is_space() or unicode.category(char) is :control or unicode.is_default_ignorable(char)
}

fn without(text: Str, is_dropped: fn(Char) -> Bool) -> Text {
  var kept = ""
  for char in text.chars {
    if not is_dropped(char) { kept.push_char(char) }
  }

  kept
}
