// Decides which cells are sensitive, and how much doubt each of those needs.
import ./trades { Figure }

pub type Percent = Int where 1 <= it <= 100

pub data Policy {
  dominance: Percent,  // the share at which one company dominates a figure
  margin: Percent,     // how far each way a reader has to be in doubt about such a figure
}

// Which trades a cell covers, as a label for each of the plan's columns. It has "Total" for a
// column that the cell isn't broken down by, so it's the same in every table that shows the cell.
pub type Coverage = List<Text>

pub data Cell {
  name: Text,
  coverage: Coverage,
  value: Figure,

  // Only a sensitive cell has this. A reader mustn't be able to rule out a figure that's this much
  // lower than the true one, nor one that's this much higher.
  margin: Figure?,
} where margin is none or value > 0

// `shares` has each company's total in the cell.
pub fn Cell.new(name: Str, coverage: [Text], shares: [Figure], policy: Policy) -> Cell {
  claim result.coverage == coverage and result.value == shares.sum()
  claim result.is_sensitive()
    == any share in shares { share > 0 and share * 100 >= policy.dominance * shares.sum() }
  claim if result.margin is some(margin) { margin * 100 >= policy.margin * result.value }

  // Whatever the policy, a figure that's all one company's is sensitive.
  claim if shares.size == 1 and shares[0] > 0 { result.is_sensitive() }

  // However small a figure is, it can't pass while it can be worked out exactly.
  claim if result.margin is some(margin) { margin > 0 }

  // No check asks for a negative figure, which would keep its tables back forever.
  claim if result.margin is some(margin) { margin <= result.value }

  value = Figure.of(shares.sum()) else panic("all the trades add up to a Figure")
  is_dominated = shares.any(share => share > 0 and share * 100 >= policy.dominance * value)
  margin: Figure? = if is_dominated { (value * policy.margin).ceil_div(100) } else { none }
  Cell { name, coverage, value, margin }
}

pub fn Cell.is_sensitive(self) -> Bool { @margin is not none }
