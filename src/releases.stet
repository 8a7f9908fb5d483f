// Writes the tables that have passed. Nothing else in the program writes a file.
import csv
import error
import io
import system
import ./audits { Audit, Cleared }
import ./insiders { Approved }
import ./orders { Order }
import ./tables { Table }

const hidden_mark = "x"

// Makes the folder, and keeps other runs out of it until the lock is dropped. It has to be empty,
// or an earlier run's table could pass for one of this run's.
pub fn reserve_folder(folder: Path) -> io.Lock {
  claim never uses files except [files.read, io.make_folders, io.lock]

  io.make_folders(folder)
  lock = io.lock("{folder}/", 0s)
  if not io.list_names(folder).is_empty() { fail error.other("the folder for --out isn't empty") }
  lock
}

pub fn file_name(table: Table) -> Text { "{table.name}.csv" }

// Whether a CSV reader finds the table in `text`, and nothing else: its labels along the top and
// the side, and each cell's entry where its own row and column meet. `rows` has the order.
spec fn shows(text: [u8], audit: Audit, table: Table, rows: [Size]) -> Bool {
  found = csv.table_of(text, ',')
  csv.is_table(text, ',', system.no_limit)
    and found.size == table.row_labels.size + 1
    and every line in found { line.size == table.column_labels.size + 1 }
    and reads_as(found[0][0], table.corner_label)
    and every column, label in table.column_labels { reads_as(found[0][column + 1], label) }
    and rows.size == table.row_labels.size
    and every place, row in rows {
      row < table.row_labels.size
        and reads_as(found[place + 1][0], table.row_labels[row])
        and every column, at in table.grid[row] {
          is_entry(found[place + 1][column + 1], audit, at)
        }
    }
}

spec fn is_entry(found: [u8], audit: Audit, at: Size) -> Bool {
  audit.group.cells.get(at) is some(cell)
    and if audit.is_hidden[at] { reads_as(found, "x") } else { reads_as(found, "{cell.value}") }
}

// That's apart from any mark that stops a spreadsheet from running it as a formula.
spec fn reads_as(found: [u8], expected: Str) -> Bool { csv.reads_back_as(found, expected, true) }

// Saves one of the approved group's tables, whole or not at all.
pub fn save(folder: Path, approved: Approved, index: Size, order: Order) {
  claim never uses files except [io.save_new]
  claim before io.save_new(_, text, _) {
    approved.cleared.audit.group.tables.get(index) is some(table)
      and shows(
        text,
        approved.cleared.audit,
        table,
        orders.list_rows(approved.cleared.audit, table, order),
      )
  }

  name = file_name(approved.cleared.audit.group.tables[index])
  io.save_new("{folder}/{name}", to_csv(approved.cleared, index, order))
}

fn to_csv(cleared: Cleared, index: Size, order: Order) -> Text {
  spec shown = cleared.audit.group.tables[index]
  claim shows(result, cleared.audit, shown, orders.list_rows(cleared.audit, shown, order))

  table = cleared.audit.group.tables[index]
  header = [table.corner_label] + table.column_labels
  rows = orders.list_rows(cleared.audit, table, order)
  body = rows.map(row => [table.row_labels[row]] + entries(cleared, table.grid[row]))
  lines = [header] + body
  text = write_lines(lines)
  proof csv.written_table_reads_back(text, lines, ',', true)
  text
}

fn write_lines(lines: [List<Text>]) -> Text {
  proved require every line in lines { line.size > 0 }
  claim csv.is_written_table(result, lines, ',', true)

  var writer = csv.Writer.for_people(',', line_ending: :lf)
  for at, line in lines {
    spec earlier = writer.pending_text()
    writer.write_row(line)
    proof csv.written_table_grows(writer.pending_text(), earlier, lines, at, writer)
  }

  writer.take_text()
}

// What's printed for these cells. It doesn't depend on which table they're in.
fn entries(cleared: Cleared, line: [Size]) -> List<Text> {
  spec audit = cleared.audit
  claim result.size == line.size
  claim every column, at in line {
    result[column] == if audit.is_hidden[at] { "x" } else { "{audit.group.cells[at].value}" }
  }

  // No company's figure is given away in print.
  claim every column, at in line {
    if audit.group.cells[at].is_sensitive() { result[column] == "x" }
  }

  line.map(at => if cleared.audit.published(at) is some(figure) { "{figure}" } else { hidden_mark })
}
