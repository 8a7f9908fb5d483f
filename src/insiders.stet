// Keeps track of which companies might still narrow down a cell that's kept from them.
//
// Once a company has taken its own trades out of every figure, it's a reader like any other of what
// is left. So its ranges are asked about and judged by an ordinary audit of that.
import ./audits { Audit, Cleared }
import ./floors
import ./questions { Answer }
import ./tables { Group }

// Whether `figures` fit what a company knows of its own trades. It knows a cell that has no others,
// and that any other cell is at least 1 more than its share.
spec fn fit_shares(group: Group, company: Text, figures: [Int]) -> Bool {
  figures.size == group.cells.size and every at, cell in group.cells {
    share = cell.share_of(company)
    if share < cell.value { figures[at] > share } else { figures[at] == cell.value }
  }
}

spec fn could_be(group: Group, is_hidden: [Bool], company: Text, figures: [Int]) -> Bool {
  audits.could_be(group, is_hidden, figures) and fit_shares(group, company, figures)
}

// Whether no hiding could make the cell seem lower than `figure` to the company.
spec fn is_rock_bottom(group: Group, company: Text, at: Int, figure: Int) -> Bool {
  every figures: [Int] {
    if floors.is_conceivable(group, figures) and fit_shares(group, company, figures) {
      figure <= (figures.get(at) else 0)
    }
  }
}

// Whether the cell could, for all that the company can tell, be a whole margin higher, and also
// either a whole margin lower or as low as any hiding could make it seem.
spec fn is_in_doubt(group: Group, is_hidden: [Bool], company: Text, at: Int) -> Bool {
  group.cells.get(at) is some(cell)
    and any lower: [Int] {
      could_be(group, is_hidden, company, lower)
        and ((cell.value - lower[at]) * 100 >= group.policy.margin * cell.value
          or is_rock_bottom(group, company, at, lower[at]))
    }
    and any higher: [Int] {
      could_be(group, is_hidden, company, higher)
        and (higher[at] - cell.value) * 100 >= group.policy.margin * cell.value
    }
}

// Whether the audit hides at least the cells in `usual`.
spec fn hides_all(audit: Audit, usual: [Bool]) -> Bool {
  usual.size == audit.is_hidden.size and every at, is_hidden in usual {
    if is_hidden { audit.is_hidden[at] }
  }
}

// A company, and a cell that's kept from it.
pub data Check { company: Text, at: Size }

pub Check is Ordered

pub type Inquiry {
  pub readonly audit: Audit,
  pub readonly usual: List<Bool>,  // which cells would be hidden if there were no insiders
  pending: Set<Check>,
}
  claim hides_all(@audit, @usual)
  claim every at, cell in @audit.group.cells {
    every company in @audit.group.insiders {
      if cell.is_kept_from(company, @audit.group.policy) {
        @pending.has(Check { company, at })
          or is_in_doubt(@audit.group, @audit.is_hidden, company, at)
      }
    }
  }

// The tables as one company sees them, for as long as just these cells are hidden.
pub type View {
  pub readonly audit: Audit,
  company: Text,
  group: ProofOnly<Group>,
  is_hidden: ProofOnly<List<Bool>>,
}

// Shows that a company is in doubt about a cell, for as long as just these cells are hidden.
pub type Pass { group: ProofOnly<Group>, is_hidden: ProofOnly<List<Bool>>, check: Check }
  claim is_in_doubt(@group, @is_hidden, @check.company, @check.at)

// Tables that have passed for every reader. They can only be saved from one of these.
pub type Approved { pub readonly cleared: Cleared, pub readonly usual: List<Bool> }
  claim hides_all(@cleared.audit, @usual)
  claim every at, cell in @cleared.audit.group.cells {
    every company in @cleared.audit.group.insiders {
      if cell.is_kept_from(company, @cleared.audit.group.policy) {
        @cleared.audit.is_hidden[at]
          and is_in_doubt(@cleared.audit.group, @cleared.audit.is_hidden, company, at)
      }
    }
  }

pub fn Approved.without_insiders(take cleared: Cleared) -> Approved {
  proved require cleared.audit.group.insiders.is_empty()
  claim result.cleared == old cleared and result.usual == old cleared.audit.is_hidden

  Approved { usual: cleared.audit.is_hidden, cleared }
}

// Starts from the cells that any reader needs hidden, and those of two companies. `propose` may
// answer for a sensitive cell's range, which saves checking it for most companies.
pub fn Inquiry.new<E>(cleared: Cleared, propose: fn(Audit, Size) -> Answer? fails E) -> Inquiry {
  claim if succeeds {
    result.audit.group == cleared.audit.group and result.usual == cleared.audit.is_hidden
  }

  group = cleared.audit.group
  var audit = cleared.audit
  for at, cell in group.cells {
    if cell.has_two_companies() { audit.hide(at) }
  }

  var pending = Set<Check>()
  for at in 0..group.cells.size {
    for company in companies_to_check(audit, at, propose) { pending.add(Check { company, at }) }
  }

  Inquiry { audit, usual: cleared.audit.is_hidden, pending }
}

// A sensitive cell is kept from nearly every company. But figures that put it in doubt for other
// readers do so for a company too, unless they go against its own trades.
fn companies_to_check<E>(
  audit: Audit,
  at: Size,
  propose: fn(Audit, Size) -> Answer? fails E,
) -> List<Text> {
  claim every company in audit.group.insiders {
    if succeeds and audit.group.cells[at].is_kept_from(company, audit.group.policy) {
      result.has(company) or is_in_doubt(audit.group, audit.is_hidden, company, at)
    }
  }

  group = audit.group
  cell = group.cells[at]
  if cell.dominators(group.policy).is_empty() {
    return cell.kept_from(cell.shares.keys(), group.policy)
  }

  if propose(audit, at) is some(answer) and audit.ends(at, answer) is some((lower, higher)) {
    return cell.kept_from(ruling_out(group, lower) + ruling_out(group, higher), group.policy)
  }

  cell.kept_from(group.insiders, group.policy)
}

// Returns the companies whose own trades tell them that these figures aren't the real ones.
fn ruling_out(group: Group, figures: [Int]) -> List<Text> {
  claim every company: Text {
    if floors.is_conceivable(group, figures) and not result.has(company) {
      fit_shares(group, company, figures)
    }
  }

  var companies = List<Text>()
  for at, cell in group.cells {
    if figures[at] == cell.value { continue }
    for company, share in cell.shares {
      if share >= min(figures[at], cell.value) { companies.push(company) }
    }
  }

  companies
}

// The checks that have yet to pass, by company and then by cell.
pub fn Inquiry.pending(self) -> List<Check> { @pending.keys().sorted() }

pub fn Inquiry.hide(edit self, at: Size) {
  require @audit.group.cells[at].value > 0
  claim @audit.group == old @audit.group and @usual == old @usual

  @audit.hide(at)
}

pub fn Inquiry.view(self, company: Text) -> View {
  claim result.is_for(self) and result.audit.group.link == @audit.group.link

  group = @audit.group
  shares: List<Int> = group.cells.map(cell => cell.share_of(company))
  if not group.sums.all(sum => audits.adds_up(sum, shares)) { panic("a company's shares add up") }
  View {
    audit: Audit.new(group.seen_by(company, @audit.is_hidden)),
    company,
    group: proof_only(group),
    is_hidden: proof_only(@audit.is_hidden),
  }
}

pub spec fn View.is_for(self, inquiry: Inquiry) -> Bool {
  @group == inquiry.audit.group and @is_hidden == inquiry.audit.is_hidden
}

pub spec fn Pass.is_for(self, inquiry: Inquiry) -> Bool {
  @group == inquiry.audit.group and @is_hidden == inquiry.audit.is_hidden
}

// Returns a pass if the answer shows that the company's range for the cell is wide enough.
pub fn View.judge(self, at: Size, answer: Answer) -> Pass? {
  claim if result is some(pass) { pass.group == @group and pass.is_hidden == @is_hidden }

  if @audit.judge(at, answer) is none { return none }
  Pass { group: @group, is_hidden: @is_hidden, check: Check { company: @company, at } }
}

pub fn Inquiry.record(edit self, pass: Pass) {
  proved require pass.is_for(self)
  claim @audit == old @audit and @usual == old @usual

  _ = @pending.swap_remove(pass.check)
}

pub fn Inquiry.approved(self) -> Approved? {
  claim if result is some(approved) {
    approved.cleared.audit == @audit and approved.usual == @usual
  }

  if not @pending.is_empty() { return none }
  Approved { cleared: try @audit.cleared(), usual: @usual }
}
