// Tells the operator what became of each table.
import printf
import ./insiders { Approved }
import ./tables { Table }

pub table Status | exit_code: u8 {
  released       | 0
  withheld       | 1
  unsaved        | 3
}

pub data Entry { status: Status, file_name: Text, detail: Text }

pub fn hidden_counts(approved: Approved, table: Table) -> Text {
  audit = approved.cleared.audit
  shown = table.grid.flat_map(row => row)
  sensitive = shown.count(at => audit.group.cells[at].is_sensitive())
  usual = shown.count(at => approved.usual[at])
  counts = "{shown.size} cells, {sensitive} sensitive, {usual - sensitive} more hidden"
  if not audit.group.policy.insiders { return counts }
  "{counts}, {shown.count(at => audit.is_hidden[at]) - usual} more against insiders"
}

pub fn to_text(entries: [Entry]) -> Text {
  var text = ""
  for entry in entries {
    text.add(
      "{entry.status.name} {entry.file_name}: {printf.replace_control_chars(entry.detail)}\n"
    )
  }

  text
}

// The code of the worst outcome.
pub fn exit_code(entries: [Entry]) -> u8 {
  entries.map(entry => entry.status.exit_code).max() else 0
}
