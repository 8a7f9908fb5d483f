// Works out how low each figure could seem to be, however many cells were hidden.
//
// An empty cell is never hidden, so a reader knows that every other cell is at least 1, and that a
// total of three such cells is at least 3. No check can ask for doubt below that floor.
import ./tables { Group, Sum }

// Whether `figures` fit what a reader always knows: which cells are empty, and that tables add up.
pub spec fn is_conceivable(group: Group, figures: [Int]) -> Bool {
  figures.size == group.cells.size
    and every at, cell in group.cells {
      if cell.value == 0 { figures[at] == 0 } else { figures[at] >= 1 }
    }
    and every table in group.tables { table.adds_up(figures) }
}

// Whether a reader would know that no figure is below its floor, even if all but the zeros were
// hidden.
pub spec fn are_floors(group: Group, floors: [Int]) -> Bool {
  floors.size == group.cells.size and every figures: [Int] {
    if is_conceivable(group, figures) {
      every at, floor in floors { floor <= figures[at] }
    }
  }
}

// In a chain of three tables or more, a total's real floor can be higher than the one that's found
// here. That errs on the safe side, since its check then asks for more doubt.
pub fn find(group: Group) -> List<Int> {
  claim are_floors(group, result)

  var floors: List<Int> = group.cells.map(cell => min(cell.value, 1))
  loop {
    earlier = copy floors
    for sum in group.sums {
      raise_total(edit floors, group, sum)
      raise_only_part(edit floors, group, sum)
    }

    if floors == earlier { return floors }
  }
}

// A total is at least as much as its parts.
fn raise_total(edit floors: List<Int>, group: Group, sum: Sum) {
  proved require group.sums.has(sum) and are_floors(group, floors)
  claim are_floors(group, floors)

  least = sum.parts.sum(part => floors[part])

  floors[sum.total] = max(floors[sum.total], least)
}

// If only one part has trade, it's as much as the total, which another table may have raised.
fn raise_only_part(edit floors: List<Int>, group: Group, sum: Sum) {
  proved require group.sums.has(sum) and are_floors(group, floors)
  claim are_floors(group, floors)

  [only] = sum.parts.filter(part => group.cells[part].value > 0) else return
  prove every figures: [Int] {
    if is_conceivable(group, figures) {
      (figures.get(only) else 0) == (figures.get(sum.total) else 0)
    }
  } by {
    sum_same(
      sum.parts,
      part => figures.get(part) else 0,
      part => if group.cells[part].value > 0 { figures.get(part) else 0 } else { 0 },
    )
  }

  floors[only] = max(floors[only], floors[sum.total])
}
