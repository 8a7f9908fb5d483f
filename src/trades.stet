// Reads the confidential trade records that the tables are made from.
import csv
import error
import unicode

// Solvers often compute with doubles, which are exact for every figure up to a few times this.
pub const max_figure = 1_000_000_000_000_000

// The label of each table's last row and last column.
pub const total_label = "Total"

pub type Figure = Int where 0 <= it <= max_figure

pub data Trade {
  company: Text,
  value: Figure,
  labels: List<Text>,  // what the trade has in each of the columns that were asked for
} where labels.all(label => label != total_label)

// Reads CSV that has the columns `company` and `value`, and those in `columns`. The values of the
// trades that it returns add up to a Figure, so every total of them is one too.
pub fn read(text: Str, columns: [Text]) -> List<Trade> {
  var reader = csv.named_reader(text, ',')
  company_at = find_column(reader.names, "company")
  value_at = find_column(reader.names, "value")
  label_positions = columns.map(name => find_column(reader.names, name))

  var trades = List<Trade>(), total: Figure = 0
  while reader.next() {
    value = read_value(reader.row[value_at], reader.line)
    total = Figure.of(total + value)
      else fail error.other("line {reader.line}: the values add up to more than 10^15")

    // A company that was split by its spelling could dominate a figure without being noticed.
    company = unicode.name_key(reader.row[company_at])
    if company.is_empty() { fail error.other("line {reader.line}: the company is blank") }

    labels = label_positions.map(at => read_label(reader.row[at], reader.line))
    trades.push(Trade { company, value, labels })
  }

  if trades.is_empty() { fail error.other("there are no trades") }
  trades
}

fn find_column(names: [Text], name: Str) -> Int {
  names.find_where(each => each == name) else fail error.other("there's no column called {name}")
}

fn read_value(cell: Str, line: Int) -> Figure {
  if cell.trim().parse_digits(10) is some(number) and Figure.of(number) is some(value) {
    return value
  }

  fail error.other("line {line}: the value isn't a whole number from 0 to 10^15")
}

fn read_label(cell: Str, line: Int) -> Text {
  label = unicode.trim(cell)
  if label.is_empty() { fail error.other("line {line}: a label is blank") }
  if label.equals_no_case_ascii(total_label) {
    fail error.other("line {line}: the label Total is kept for the tables' own totals")
  }

  label
}
