// Decides which cells are sensitive or kept from a company, and how much doubt each of those needs.
import ./trades { Figure }

pub type Percent = Int where 1 <= it <= 100

pub data Policy {
  dominance: Percent,      // the share at which one company dominates a figure
  margin: Percent,         // how far each way a reader has to be in doubt about such a figure
  insiders: Bool = false,  // whether each company counts as a reader too
}

pub fn Policy.margin_for(self, value: Figure) -> Figure { (value * @margin).ceil_div(100) }

fn Policy.is_dominant(self, share: Figure, value: Figure) -> Bool {
  share > 0 and share * 100 >= @dominance * value
}

// Which trades a cell covers, as a label for each of the plan's columns. It has "Total" for a
// column that the cell isn't broken down by, so it's the same in every table that shows the cell.
pub type Coverage = List<Text>

pub data Cell {
  name: Text,
  coverage: Coverage,
  value: Figure,

  // Only a sensitive cell has this. A reader mustn't be able to rule out a figure that's this much
  // lower than the true one, nor one that's this much higher.
  margin: Figure?,

  // The total of each company that has trade here. It's only filled in against insiders.
  shares: Map<Text, Figure> = Map(),
} where margin is none or value > 0, shares.all((_, share) => 0 < share <= value)

// `shares` has each company's total in the cell.
pub fn Cell.new(name: Str, coverage: [Text], shares: Map<Text, Figure>, policy: Policy) -> Cell {
  spec amounts = shares.values()
  claim result.coverage == coverage and result.value == amounts.sum()
  claim result.is_sensitive() == any share in amounts {
    share > 0 and share * 100 >= policy.dominance * amounts.sum()
  }

  claim if result.margin is some(margin) { margin * 100 >= policy.margin * result.value }

  // Whatever the policy, a figure that's all one company's is sensitive.
  claim if amounts.size == 1 and amounts[0] > 0 { result.is_sensitive() }

  // However small a figure is, it can't pass while it can be worked out exactly.
  claim if result.margin is some(margin) { margin > 0 }

  // No check asks for a negative figure, which would keep its tables back forever.
  claim if result.margin is some(margin) { margin <= result.value }

  value = Figure.of(shares.values().sum()) else panic("all the trades add up to a Figure")
  is_dominated = shares.any((_, share) => policy.is_dominant(share, value))
  margin: Figure? = if is_dominated { policy.margin_for(value) } else { none }
  kept: Map<Text, Figure> = if policy.insiders {
    shares.filter((_, share) => share > 0)
  } else {
    Map()
  }

  Cell { name, coverage, value, margin, shares: kept }
}

pub fn Cell.is_sensitive(self) -> Bool { @margin is not none }

pub fn Cell.share_of(self, company: Text) -> Figure { @shares.get(company) else 0 }

pub fn Cell.has_two_companies(self) -> Bool { @shares.size == 2 }

// Whether another company dominates the cell, or this one and just one other have trade in it.
pub spec fn Cell.is_kept_from(self, company: Text, policy: Policy) -> Bool {
  (@shares.size == 2 and @shares.has(company)) or any other, share in @shares {
    other != company and share * 100 >= policy.dominance * @value
  }
}

pub fn Cell.dominators(self, policy: Policy) -> List<Text> {
  @shares.keys().filter(company => policy.is_dominant(@share_of(company), @value))
}

// Returns those of the companies that mustn't be able to narrow this cell down.
pub fn Cell.kept_from(self, companies: [Text], policy: Policy) -> List<Text> {
  claim every company: Text {
    result.has(company) == (companies.has(company) and @is_kept_from(company, policy))
  }

  dominators = @dominators(policy)
  companies.filter(company => {
    (@has_two_companies() and @shares.has(company)) or dominators.any(other => other != company)
  })
}
