// The command's own search for figures that show a range to be wide enough. Such figures pass a
// company's range without a solver, and catch out a solver that has found a range too narrow.
//
// A chain of tables is a network, so a change in one cell can be made up for along paths through
// other hidden cells. That finds the figures whenever there are any, if the tables form one chain.
// Otherwise it takes the chains one after another, and can miss them.
//
// This only proposes figures. They're judged just as a solver's are.
import ./audits { Audit }
import ./chains
import ./networks { Network }
import ./questions { Answer }
import ./tables { Group }

pub type Shifter { networks: List<Network> }

// It also works on the group as any company sees it.
pub fn Shifter.new(group: Group) -> Shifter {
  Shifter { networks: chains.find(group, min_tables: 1).map(chain => chain.network()) }
}

// Unlike a solver's, this answer goes no further each way than it has to, and changes few cells.
pub fn Shifter.answer(self, audit: Audit, at: Size) -> Answer? {
  reach = audit.reach_needed(at)
  Answer {
    lowest: try @shift(audit, at, -reach.below),
    highest: try @shift(audit, at, reach.above),
  }
}

// Returns the value of each unknown, with this cell changed by `amount`.
fn Shifter.shift(self, audit: Audit, at: Size, amount: Int) -> List<Int>? {
  var figures: List<Int> = audit.group.cells.map(cell => cell.value), is_free = audit.is_hidden
  figures[at] += amount
  is_free[at] = false
  while @networks.first_where(each => each.surpluses(figures).any(left => left > 0))
      is some(network) {
    var surpluses = network.surpluses(figures)
    if not network.balance(edit figures, edit surpluses, is_free) { return none }
    for edge in network.edges { is_free[edge.at] = false }
  }

  var values = List<Int>()
  for cell, figure in figures {
    if audit.is_hidden[cell] { values.push(figure - 1) }
  }

  values
}
