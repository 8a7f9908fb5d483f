// Works out how low each figure could seem to be, however many cells were hidden.
//
// An empty cell is never hidden, so a reader knows that every other cell is at least 1, and that a
// total of three such cells is at least 3. No check can ask for doubt below that floor.
import ./chains { Cut }
import ./tables { Group, Sum }

// Whether `figures` fit what a reader always knows: which cells are empty, and that tables add up.
pub spec fn is_conceivable(group: Group, figures: [Int]) -> Bool {
  figures.size == group.cells.size
    and every at, cell in group.cells {
      if cell.value == 0 { figures[at] == 0 } else { figures[at] >= 1 }
    }
    and every table in group.tables { table.adds_up(figures) }
}

// Whether a reader would know that no figure is below its floor, even if all but the zeros were
// hidden.
pub spec fn are_floors(group: Group, floors: [Int]) -> Bool {
  floors.size == group.cells.size and every figures: [Int] {
    if is_conceivable(group, figures) {
      every at, floor in floors { floor <= figures[at] }
    }
  }
}

// If a table branches off a chain of four or more, a total's real floor can be higher than the one
// that's found here. That errs on the safe side, since its check then asks for more doubt.
pub fn find(group: Group) -> List<Int> {
  claim are_floors(group, result)

  all_chains = chains.find(group, min_tables: 3)
  var floors: List<Int> = group.cells.map(cell => min(cell.value, 1))
  loop {
    earlier = copy floors
    for sum in group.sums {
      raise_total(edit floors, group, sum)
      raise_only_part(edit floors, group, sum)
    }

    for chain in all_chains {
      for cut in chain.cuts(floors) { raise_to_cut(edit floors, group, cut) }
    }

    if floors == earlier { return floors }
  }
}

// A total is at least as much as its parts.
fn raise_total(edit floors: List<Int>, group: Group, sum: Sum) {
  proved require group.sums.has(sum) and are_floors(group, floors)
  claim are_floors(group, floors)

  least = sum.parts.sum(part => floors[part])

  floors[sum.total] = max(floors[sum.total], least)
}

// If only one part has trade, it's as much as the total, which another table may have raised.
fn raise_only_part(edit floors: List<Int>, group: Group, sum: Sum) {
  proved require group.sums.has(sum) and are_floors(group, floors)
  claim are_floors(group, floors)

  [only] = sum.parts.filter(part => group.cells[part].value > 0) else return
  prove every figures: [Int] {
    if is_conceivable(group, figures) {
      (figures.get(only) else 0) == (figures.get(sum.total) else 0)
    }
  } by {
    sum_same(
      sum.parts,
      part => figures.get(part) else 0,
      part => if group.cells[part].value > 0 { figures.get(part) else 0 } else { 0 },
    )
  }

  floors[only] = max(floors[only], floors[sum.total])
}

fn raise_to_cut(edit floors: List<Int>, group: Group, cut: Cut) {
  proved require are_floors(group, floors)
  claim are_floors(group, floors)

  if not follows_from_sums(cut, group) { panic("a cut adds up to its total") }
  floors[cut.total] = max(floors[cut.total], cut.cells.sum(cell => floors[cell]))
}

spec fn amount(cells: [Size], figures: [Int]) -> Int { cells.sum(at => figures.get(at) else 0) }

// Adds up the cut's sums as equations, and sees whether all that has trade cancels out but the cut.
fn follows_from_sums(cut: Cut, group: Group) -> Bool {
  claim every figures: [Int] {
    if result and is_conceivable(group, figures) {
      amount(cut.cells, figures) == (figures.get(cut.total) else 0)
    }
  }

  (split_totals, split_parts) = sides_of(cut.split, group)
  (gathered_totals, gathered_parts) = sides_of(cut.gathered, group)
  with_trade(split_totals + gathered_parts + cut.cells, group)
    == with_trade(split_parts + gathered_totals + [cut.total], group)
}

// Returns the totals of these sums, and all their parts.
fn sides_of(sums: [Size], group: Group) -> (List<Size>, List<Size>) {
  claim every figures: [Int] {
    if is_conceivable(group, figures) { amount(result.0, figures) == amount(result.1, figures) }
  }

  var totals = List<Size>(), parts = List<Size>()
  for at in sums {
    totals.push(group.sums[at].total)
    parts.extend(group.sums[at].parts)
  }

  (totals, parts)
}

// Returns those of the cells that have trade, in order.
fn with_trade(cells: [Size], group: Group) -> List<Size> {
  claim every figures: [Int] {
    if is_conceivable(group, figures) { amount(result, figures) == amount(cells, figures) }
  }

  cells.filter(at => group.cells[at].value > 0).sorted()
}
