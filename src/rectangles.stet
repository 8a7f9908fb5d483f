// Chooses more cells to hide around a sensitive one.
//
// If all four corners of a rectangle are hidden, an amount can be moved around it without changing
// any published figure. If another table shows one of those corners, the amount has to move there
// too, around a rectangle in that table. A pattern is a rectangle with all those that it leads to.
//
// This only proposes cells. Whether they're enough is for the next check to say.
import ./audits { Audit }
import ./tables { Group, Table }

// Readers miss a total more than an inner cell, and the grand total most of all.
const total_weight = 5

type Place { table: Size, row: Size, column: Size }

// Where each of a group's cells is shown, and how much it costs to hide.
pub type Finder { places: List<List<Place>>, weights: List<Int> }

type Pattern {
  corners: List<Size>,
  cost: Int,         // the weight of the corners that aren't hidden yet
  value_lost: i128,  // the sum of their figures
  room: Int,         // how much can move around it, up to the margin that's needed

  // False if it's held back by a small corner that's already hidden, whose room may be used up.
  is_promising: Bool,
}

pub fn Finder.new(group: Group) -> Finder {
  var places = List.filled(group.cells.size, List<Place>())
  var weights = List.filled(group.cells.size, 1)
  for table, shown in group.tables {
    for row, line in shown.grid {
      for column, at in line {
        places[at].push(Place { table, row, column })
        weights[at] =
          total_weight.pow(Int(row == shown.grid.size - 1) + Int(column == line.size - 1))
      }
    }
  }

  Finder { places, weights }
}

// Returns published cells to hide for a sensitive cell whose range is too narrow. It returns none
// of them only if what's hidden by now is sure to be enough.
pub fn Finder.cells_to_hide(self, audit: Audit, at: Size) -> List<Size> {
  margin = audit.group.cells[at].margin else panic("only a sensitive cell needs protecting")
  nearby = best_of(@patterns_around(audit, at, margin))
    else panic("a cell that has trade is on a pattern with the grand total")
  if nearby.cost > 0 { return nearby.published_corners(audit) }
  if nearby.room == margin { return [] }

  // The patterns around it are used up, so look further. Every cell that has trade is on a pattern
  // with the grand total, and once they're all hidden, the figures could be anything.
  grid = audit.group.tables[0].grid
  grand_total = grid[grid.size - 1][grid[0].size - 1]
  further = @patterns_around(audit, grand_total, margin).filter(pattern => pattern.cost > 0)
  best_of(further)?.published_corners(audit) else []
}

fn Finder.patterns_around(self, audit: Audit, at: Size, margin: Int) -> List<Pattern> {
  @places[at].flat_map(place => {
    rectangles_through(audit.group, [place]).filter_map(rectangle => {
      corners = try @with_linked_rectangles(audit, rectangle, place.table, margin)
      @appraise(audit, corners, margin)
    })
  })
}

// Adds a rectangle in each other table that shares a corner. Returns none if one of those tables
// has no trade in the cells that would be needed.
fn Finder.with_linked_rectangles(
  self,
  audit: Audit,
  take corners: List<Size>,
  first_table: Size,
  margin: Int,
) -> List<Size>? {
  var done: List<Size> = [first_table]
  while @next_shared_places(corners, done) is some(shared) {
    choices = rectangles_through(audit.group, shared).map(each => @appraise(audit, each, margin))
    for corner in (try best_of(choices)).corners { _ = corners.push_unique(corner) }
    done.push(shared[0].table)
  }

  corners
}

// Finds the table, of those that aren't done, that shows the most corners, and says where it does.
// A table that shares only the grand total thus comes last, when its other corners are still free.
fn Finder.next_shared_places(self, corners: [Size], done: [Size]) -> List<Place>? {
  open = corners.flat_map(at => @places[at].filter(place => not done.has(place.table)))
  fullest = try open.max_by(place => open.count(other => other.table == place.table))
  open.filter(place => place.table == fullest.table)
}

// Returns the rectangles that have a corner at each of these places, which are one place in a table
// or two in the same row or column. Cells with no trade are never used.
fn rectangles_through(group: Group, places: [Place]) -> List<List<Size>> {
  (first, last) = (places[0], places[places.size - 1])
  grid = group.tables[first.table].grid
  var rectangles = List<List<Size>>()
  for row in opposite_lines(first.row, last.row, grid.size) {
    for column in opposite_lines(first.column, last.column, grid[0].size) {
      (near, far) = (grid[first.row], grid[row])
      corners = [near[first.column], near[column], far[first.column], far[column]]
      if corners.all(at => group.cells[at].value > 0) { rectangles.push(corners) }
    }
  }

  rectangles
}

// The rows or columns that a rectangle's far side can be in, if it has to reach both of these.
fn opposite_lines(first: Size, last: Size, count: Size) -> List<Size> {
  if first != last { return [last] }
  var lines = List<Size>()
  for line in 0..count {
    if line != first { lines.push(line) }
  }

  lines
}

fn Finder.appraise(self, audit: Audit, take corners: List<Size>, margin: Int) -> Pattern {
  cells = audit.group.cells
  smallest = corners.min_by(at => cells[at].value) else panic("a pattern has corners")
  room = min(cells[smallest].value, margin)
  is_promising = room == margin or not audit.is_hidden[smallest]
  cost = corners.sum(at => if audit.is_hidden[at] { 0 } else { @weights[at] })
  value_lost = corners.sum(at => if audit.is_hidden[at] { 0 } else { i128(cells[at].value) })
  Pattern { corners, cost, value_lost, room, is_promising }
}

// Prefers the pattern that hides least for the room that it gives. One that has too little room and
// hides nothing new comes last.
fn best_of(patterns: [Pattern]) -> read Pattern? {
  patterns.min_by(pattern => {
    rank = if pattern.is_promising { 0 } else if pattern.cost > 0 { 1 } else { 2 }
    (rank, F64(pattern.cost) / F64(pattern.room), pattern.value_lost)
  })
}

fn Pattern.published_corners(self, audit: Audit) -> List<Size> {
  @corners.filter(at => not audit.is_hidden[at])
}
