// Chooses more cells to hide around a sensitive one.
//
// If all four corners of a rectangle are hidden, an amount can be moved around it without changing
// any published figure. If another table shows one of those corners, the amount has to move there
// too, around a rectangle in that table. A pattern is a rectangle with all those that it leads to.
//
// This only proposes cells. Whether they're enough is for the next check to say.
import ./audits { Audit, Reach }
import ./tables { Group, Table }

// Readers miss a total more than an inner cell, and the grand total most of all.
const total_weight = 5

type Place { table: Size, row: Size, column: Size }

// Where each of a group's cells is shown, and how much it costs to hide.
pub type Finder { places: List<List<Place>>, weights: List<Int> }

// An opposed corner falls when the cell that its pattern was found for rises. The others rise too.
type Corner { at: Size, is_opposed: Bool }

type Pattern {
  corners: List<Corner>,
  cost: Int,         // the weight of the corners that aren't hidden yet
  value_lost: i128,  // the sum of their figures
  room: Int,         // how much can move around it, up to the cell's margin

  // False if it's held back by a small corner that's already hidden, whose room may be used up.
  is_promising: Bool,
}

// The best rectangle through some shared places, by those and whether the first is opposed. Many
// patterns share the same ones, so without this a search could try every pair of two tables' cells.
type BestRectangles = Map<(List<Place>, Bool), Pattern?>

pub fn Finder.new(group: Group) -> Finder {
  var places = List.filled(group.cells.size, List<Place>())
  var weights = List.filled(group.cells.size, 1)
  for table, shown in group.tables {
    for row, line in shown.grid {
      for column, at in line {
        places[at].push(Place { table, row, column })
        weights[at] =
          total_weight.pow(Int(row == shown.grid.size - 1) + Int(column == line.size - 1))
      }
    }
  }

  Finder { places, weights }
}

// Returns published cells to hide for a sensitive cell whose range is too narrow. It returns none
// of them only if what's hidden by now is sure to be enough, or nothing is left to hide.
pub fn Finder.cells_to_hide(self, audit: Audit, at: Size) -> List<Size> {
  reach = audit.reach_needed(at)
  nearby = best_of(@patterns_around(audit, at, reach))
    else panic("a cell that has trade is on a pattern with the grand total")
  if nearby.cost > 0 { return nearby.published_corners(audit) }
  if nearby.room == reach.above { return [] }

  // The patterns around it are used up, so look further. Every cell that has trade is on a pattern
  // with the grand total, and once they're all hidden, the figures are as free as they can be.
  grid = audit.group.tables[0].grid
  grand_total = grid[grid.size - 1][grid[0].size - 1]
  further = @patterns_around(audit, grand_total, reach).filter(pattern => pattern.cost > 0)
  best_of(further)?.published_corners(audit) else []
}

fn Finder.patterns_around(self, audit: Audit, at: Size, reach: Reach) -> List<Pattern> {
  var known = BestRectangles()
  @places[at].flat_map(place => {
    rectangles_through(audit.group, [place], is_opposed: false).filter_map(rectangle => {
      corners = try @with_other_tables(audit, rectangle, place.table, reach, edit known)
      @appraise(audit, corners, reach)
    })
  })
}

// Adds a rectangle in each other table that shares a corner. Returns none if one of those tables
// has no trade in the cells that would be needed.
fn Finder.with_other_tables(
  self,
  audit: Audit,
  take corners: List<Corner>,
  first_table: Size,
  reach: Reach,
  edit known: BestRectangles,
) -> List<Corner>? {
  var done: List<Size> = [first_table]
  while @next_shared_places(corners, done) is some(shared) {
    Place { table, row, column } = shared[0]
    first_shared = audit.group.tables[table].grid[row][column]
    is_opposed = corners.any(corner => corner.at == first_shared and corner.is_opposed)
    best = known.get_or_insert_by((shared, is_opposed), () => {
      rectangles = rectangles_through(audit.group, shared, is_opposed)
      copy best_of(rectangles.map(each => @appraise(audit, each, reach)))
    })

    for corner in (try best).corners { _ = corners.push_unique(corner) }
    done.push(table)
  }

  corners
}

// Finds the table, of those that aren't done, that shows the most corners, and says where it does.
// A table that shares only the grand total thus comes last, when its other corners are still free.
fn Finder.next_shared_places(self, corners: [Corner], done: [Size]) -> List<Place>? {
  open = corners.flat_map(corner => @places[corner.at].filter(place => not done.has(place.table)))
  fullest = try open.max_by(place => open.count(other => other.table == place.table))
  open.filter(place => place.table == fullest.table)
}

// Returns the rectangles that have a corner at each of these places, which are one place in a table
// or two in the same row or column. Cells with no trade are never used. `is_opposed` is about the
// first of the places.
fn rectangles_through(group: Group, places: [Place], is_opposed: Bool) -> List<List<Corner>> {
  (first, last) = (places[0], places[places.size - 1])
  grid = group.tables[first.table].grid
  var rectangles = List<List<Corner>>()
  for row in opposite_lines(first.row, last.row, grid.size) {
    for column in opposite_lines(first.column, last.column, grid[0].size) {
      (near, far) = (grid[first.row], grid[row])

      // Two parts of a sum move in opposite ways, but a part and its total move together.
      flips_across = max(first.column, column) < near.size - 1
      flips_down = max(first.row, row) < grid.size - 1
      corners = [
        Corner { at: near[first.column], is_opposed },
        Corner { at: near[column], is_opposed: is_opposed != flips_across },
        Corner { at: far[first.column], is_opposed: is_opposed != flips_down },
        Corner { at: far[column], is_opposed: is_opposed != (flips_across != flips_down) },
      ]

      if corners.all(corner => group.cells[corner.at].value > 0) { rectangles.push(corners) }
    }
  }

  rectangles
}

// The rows or columns that a rectangle's far side can be in, if it has to reach both of these.
fn opposite_lines(first: Size, last: Size, count: Size) -> List<Size> {
  if first != last { return [last] }
  var lines = List<Size>()
  for line in 0..count {
    if line != first { lines.push(line) }
  }

  lines
}

fn Finder.appraise(self, audit: Audit, take corners: List<Corner>, reach: Reach) -> Pattern {
  cells = audit.group.cells
  tightest = corners.min_by(corner => corner.room(cells[corner.at].value, reach))
    else panic("a pattern has corners")
  room = tightest.room(cells[tightest.at].value, reach)
  is_promising = room == reach.above or (room > 0 and not audit.is_hidden[tightest.at])
  cost = corners.sum(corner => if audit.is_hidden[corner.at] { 0 } else { @weights[corner.at] })
  value_lost =
    corners.sum(corner => if audit.is_hidden[corner.at] { 0 } else { i128(cells[corner.at].value) })
  Pattern { corners, cost, value_lost, room, is_promising }
}

// A hidden corner can fall to 1. If that's as far as it needs to, it allows the whole margin.
fn Corner.room(self, value: Int, reach: Reach) -> Int {
  fall_needed = if @is_opposed { reach.above } else { reach.below }
  if value - 1 >= fall_needed { reach.above } else { value - 1 }
}

// Prefers the pattern that hides least for the room that it gives. One that has too little room and
// hides nothing new comes last.
fn best_of(patterns: [Pattern]) -> read Pattern? {
  patterns.min_by(pattern => {
    rank = if pattern.is_promising { 0 } else if pattern.cost > 0 { 1 } else { 2 }
    (rank, pattern.room == 0, F64(pattern.cost) / F64(max(pattern.room, 1)), pattern.value_lost)
  })
}

fn Pattern.published_corners(self, audit: Audit) -> List<Size> {
  @corners.map(corner => corner.at).filter(at => not audit.is_hidden[at])
}
