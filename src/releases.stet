// Writes the tables that have passed. Nothing else in the program writes a file.
import csv
import error
import io
import ./audits { Cleared }
import ./tables { Table }

const hidden_mark = "x"

// Makes the folder, and keeps other runs out of it until the lock is dropped. It has to be empty,
// or an earlier run's table could pass for one of this run's.
pub fn reserve_folder(folder: Path) -> io.Lock {
  io.make_folders(folder)
  lock = io.lock("{folder}/", 0s)
  if not io.list_names(folder).is_empty() { fail error.other("the folder for --out isn't empty") }
  lock
}

pub fn file_name(table: Table) -> Text { "{table.name}.csv" }

// Saves one of the cleared group's tables, whole or not at all.
pub fn save(folder: Path, cleared: Cleared, index: Size) {
  name = file_name(cleared.audit.group.tables[index])
  io.save_new("{folder}/{name}", to_csv(cleared, index))
}

fn to_csv(cleared: Cleared, index: Size) -> Text {
  table = cleared.audit.group.tables[index]
  var writer = csv.Writer.for_people(',', line_ending: :lf)
  writer.write_row([table.corner_label] + table.column_labels)
  for row, line in table.grid {
    writer.write_row([table.row_labels[row]] + entries(cleared, line))
  }

  writer.take_text()
}

// What's printed for these cells. It doesn't depend on which table they're in.
fn entries(cleared: Cleared, line: [Size]) -> List<Text> {
  spec audit = cleared.audit
  claim result.size == line.size
  claim every column, at in line {
    result[column] == if audit.is_hidden[at] { "x" } else { "{audit.group.cells[at].value}" }
  }

  // No company's figure is given away in print.
  claim every column, at in line {
    if audit.group.cells[at].is_sensitive() { result[column] == "x" }
  }

  line.map(at => if cleared.audit.published(at) is some(figure) { "{figure}" } else { hidden_mark })
}
