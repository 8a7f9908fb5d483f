// Keeps track of which companies might still narrow down a cell that's kept from them.
//
// Once a company has taken its own trades out of every figure, it's a reader like any other of what
// is left. So its ranges are asked about and judged by an ordinary audit of that.
import ./audits { Audit, Cleared }
import ./floors
import ./questions { Answer }
import ./tables { Group }

// Whether `figures` fit what a company knows of its own trades. It knows a cell that has no others,
// and that any other cell is at least 1 more than its share.
spec fn fit_shares(group: Group, company: Text, figures: [Int]) -> Bool {
  figures.size == group.cells.size and every at, cell in group.cells {
    share = cell.share_of(company)
    if share < cell.value { figures[at] > share } else { figures[at] == cell.value }
  }
}

spec fn could_be(group: Group, is_hidden: [Bool], company: Text, figures: [Int]) -> Bool {
  audits.could_be(group, is_hidden, figures) and fit_shares(group, company, figures)
}

// Whether no hiding could make the cell seem lower than `figure` to the company.
spec fn is_rock_bottom(group: Group, company: Text, at: Int, figure: Int) -> Bool {
  every figures: [Int] {
    if floors.is_conceivable(group, figures) and fit_shares(group, company, figures) {
      figure <= (figures.get(at) else 0)
    }
  }
}

// Whether the cell could, for all that the company can tell, be a whole margin higher, and also
// either a whole margin lower or as low as any hiding could make it seem.
spec fn is_in_doubt(group: Group, is_hidden: [Bool], company: Text, at: Int) -> Bool {
  group.cells.get(at) is some(cell)
    and any lower: [Int] {
      could_be(group, is_hidden, company, lower)
        and ((cell.value - lower[at]) * 100 >= group.policy.margin * cell.value
          or is_rock_bottom(group, company, at, lower[at]))
    }
    and any higher: [Int] {
      could_be(group, is_hidden, company, higher)
        and (higher[at] - cell.value) * 100 >= group.policy.margin * cell.value
    }
}

// Whether the audit hides at least the cells in `usual`.
spec fn hides_all(audit: Audit, usual: [Bool]) -> Bool {
  usual.size == audit.is_hidden.size and every at, is_hidden in usual {
    if is_hidden { audit.is_hidden[at] }
  }
}

// A company, and a cell that's kept from it.
pub data Check { company: Text, at: Size }

pub Check is Ordered

pub type Inquiry {
  pub readonly audit: Audit,
  pub readonly usual: List<Bool>,  // which cells would be hidden if there were no insiders
  pending: Set<Check>,
}
  claim hides_all(@audit, @usual)
  claim every at in 0..@audit.group.cells.size { is_settled_or_pending(@audit, @pending, at) }

spec fn is_settled_or_pending(audit: Audit, pending: Set<Check>, at: Size) -> Bool {
  audit.group.cells.get(at) is some(cell) and every company in audit.group.insiders {
    if cell.is_kept_from(company, audit.group.policy) {
      pending.has(Check { company, at }) or is_in_doubt(audit.group, audit.is_hidden, company, at)
    }
  }
}

// The tables as one company sees them, for as long as just these cells are hidden.
pub type View {
  pub readonly audit: Audit,
  company: Text,
  shares: List<Int>,
  group: ProofOnly<Group>,
  is_hidden: ProofOnly<List<Bool>>,
}
  claim is_rest_of(@audit.group, @group, @company) and @shares == shares_of(@group, @company)
  claim @is_hidden.size == @group.cells.size and every at, cell in @audit.group.cells {
    @audit.is_hidden[at] == (@is_hidden[at] and cell.value > 0)
      and if @is_hidden[at] { @group.cells[at].value > 0 }
      and if cell.margin is some(margin) {
        margin * 100 >= @group.policy.margin * @group.cells[at].value
      }
  }

spec fn shares_of(group: Group, company: Text) -> [Int] {
  group.cells.map(cell => Int(cell.share_of(company)))
}

// Whether `rest` is the group less the company's shares, which add up by themselves.
spec fn is_rest_of(rest: Group, group: Group, company: Text) -> Bool {
  rest.tables == group.tables
    and rest.cells.size == group.cells.size
    and every at, cell in group.cells {
      rest.cells[at].value == cell.value - cell.share_of(company)
    }
    and every sum in group.sums { sum.holds(shares_of(group, company)) }
}

// Shows that a company is in doubt about a cell, for as long as just these cells are hidden.
pub type Pass { group: ProofOnly<Group>, is_hidden: ProofOnly<List<Bool>>, check: Check }
  claim is_in_doubt(@group, @is_hidden, @check.company, @check.at)

// Tables that have passed for every reader. They can only be saved from one of these.
pub type Approved { pub readonly cleared: Cleared, pub readonly usual: List<Bool> }
  claim hides_all(@cleared.audit, @usual)
  claim every at, cell in @cleared.audit.group.cells {
    every company in @cleared.audit.group.insiders {
      if cell.is_kept_from(company, @cleared.audit.group.policy) {
        @cleared.audit.is_hidden[at]
          and is_in_doubt(@cleared.audit.group, @cleared.audit.is_hidden, company, at)
      }
    }
  }

pub fn Approved.without_insiders(take cleared: Cleared) -> Approved {
  proved require cleared.audit.group.insiders.is_empty()
  claim identical(result.cleared, old cleared) and result.usual == old cleared.audit.is_hidden

  Approved { usual: cleared.audit.is_hidden, cleared }
}

// Starts from the cells that any reader needs hidden, and those of two companies. `propose` may
// answer for a sensitive cell's range, which saves checking it for most companies.
pub fn Inquiry.new<E>(cleared: Cleared, propose: fn(Audit, Size) -> Answer? fails E) -> Inquiry {
  claim if succeeds {
    identical(result.audit.group, cleared.audit.group) and result.usual == cleared.audit.is_hidden
  }

  group = cleared.audit.group
  var audit = cleared.audit
  for at, cell in group.cells {
    if cell.has_two_companies() { audit.hide(at) }
  }

  var pending = Set<Check>()
  for at in 0..group.cells.size {
    invariant every done in 0..at { is_settled_or_pending(audit, pending, done) }

    pending.extend(companies_to_check(audit, at, propose).map(company => Check { company, at }))
  }

  Inquiry { audit, usual: cleared.audit.is_hidden, pending }
}

// A sensitive cell is kept from nearly every company. But figures that put it in doubt for other
// readers do so for a company too, unless they go against its own trades.
fn companies_to_check<E>(
  audit: Audit,
  at: Size,
  propose: fn(Audit, Size) -> Answer? fails E,
) -> List<Text> {
  claim every company in audit.group.insiders {
    if succeeds and audit.group.cells[at].is_kept_from(company, audit.group.policy) {
      result.has(company) or is_in_doubt(audit.group, audit.is_hidden, company, at)
    }
  }

  group = audit.group
  cell = group.cells[at]
  if cell.dominators(group.policy).is_empty() {
    return cell.kept_from(cell.shares.keys(), group.policy)
  }

  if propose(audit, at) is some(answer) and audit.ends(at, answer) is some((lower, higher)) {
    return cell.kept_from(ruling_out(group, lower) + ruling_out(group, higher), group.policy)
  }

  cell.kept_from(group.insiders, group.policy)
}

// Returns the companies whose own trades tell them that these figures aren't the real ones.
fn ruling_out(group: Group, figures: [Int]) -> List<Text> {
  claim every company: Text {
    if floors.is_conceivable(group, figures) and not result.has(company) {
      fit_shares(group, company, figures)
    }
  }

  var companies = List<Text>()
  for at, cell in group.cells {
    if figures[at] == cell.value { continue }
    for company, share in cell.shares {
      if share >= min(figures[at], cell.value) { companies.push(company) }
    }
  }

  companies
}

// The checks that have yet to pass, by company and then by cell.
pub fn Inquiry.pending(self) -> List<Check> { @pending.keys().sorted() }

pub fn Inquiry.hide(edit self, at: Size) {
  require @audit.group.cells[at].value > 0
  claim identical(@audit.group, old @audit.group) and @usual == old @usual

  @audit.hide(at)
}

pub fn Inquiry.view(self, company: Text) -> View {
  claim result.is_for(self) and result.audit.group.link == @audit.group.link

  group = @audit.group
  shares: List<Int> = group.cells.map(cell => cell.share_of(company))
  if not group.sums.all(sum => audits.adds_up(sum, shares)) { panic("a company's shares add up") }
  View {
    audit: Audit.new(group.seen_by(company, @audit.is_hidden)),
    company,
    shares,
    group: proof_only(group),
    is_hidden: proof_only(@audit.is_hidden),
  }
}

// Tables that would look the same in print give the same question for any companies that know the
// same, whatever their names, the hidden figures and the other companies' shares.
pub proof fn questions_hold_what_one_company_knows(one: View, other: View, at: Size) {
  require one.group.tables == other.group.tables and one.is_hidden == other.is_hidden
  require one.shares == other.shares
  require every cell, is_hidden in one.is_hidden {
    (value, other_value) = (one.group.cells[cell].value, other.group.cells[cell].value)
    (is_hidden or value == other_value)
      and (value == one.shares[cell]) == (other_value == one.shares[cell])
  }

  claim if one.audit.question(at) returns asked and other.audit.question(at) returns also_asked {
    asked == also_asked
  }

  audits.questions_hold_what_the_tables_show_so_far(one.audit, other.audit, at)
}

pub spec fn View.is_for(self, inquiry: Inquiry) -> Bool {
  identical(@group, inquiry.audit.group) and @is_hidden == inquiry.audit.is_hidden
}

pub spec fn Pass.is_for(self, inquiry: Inquiry) -> Bool {
  identical(@group, inquiry.audit.group) and @is_hidden == inquiry.audit.is_hidden
}

// Returns a pass if the answer shows that the company's range for the cell is wide enough.
pub fn View.judge(self, at: Size, answer: Answer) -> Pass? {
  claim if result is some(pass) {
    identical(pass.group, @group) and pass.is_hidden == @is_hidden
  }

  (rest_lower, rest_higher) = try @audit.ends(at, answer)
  spec floor = rest_lower[at]
  lower = try @with_shares(rest_lower)
  _ = try @with_shares(rest_higher)
  prove every figures: [Int] {
    if audits.is_rock_bottom(@audit.group, at, floor)
        and floors.is_conceivable(@group, figures)
        and fit_shares(@group, @company, figures) {
      lower[at] <= (figures.get(at) else 0)
    }
  } by {
    floor_with_share(self, at, floor, figures)
  }

  Pass { group: @group, is_hidden: @is_hidden, check: Check { company: @company, at } }
}

// Puts the company's trades back. A solver chooses these figures, so the result may not fit in an
// Int.
fn View.with_shares(self, rest: [Int]) -> List<Int>? {
  proved require audits.could_be(@audit.group, @audit.is_hidden, rest)
  claim if result is some(whole) {
    is_with_shares(whole, rest, @group, @company) and could_be(@group, @is_hidden, @company, whole)
  }

  var whole = List<Int>()
  for at, figure in rest { whole.push(try figure.checked_add(@shares[at])) }
  proof both_add_up(self, whole, rest)
  whole
}

// Whether `whole` is `rest` with the company's shares put back.
spec fn is_with_shares(whole: [Int], rest: [Int], group: Group, company: Text) -> Bool {
  whole.size == group.cells.size
    and rest.size == group.cells.size
    and every at, cell in group.cells { whole[at] == rest[at] + cell.share_of(company) }
}

proof fn both_add_up(view: View, whole: [Int], rest: [Int]) {
  require is_with_shares(whole, rest, view.group, view.company)
  claim (every table in view.group.tables { table.adds_up(whole) })
    == (every table in view.group.tables { table.adds_up(rest) })

  prove every sum in view.group.sums { sum.holds(whole) == sum.holds(rest) } by {
    sum_of_both(sum.parts, whole, rest, view.shares)
  }
}

proof fn sum_of_both(parts: [Size], whole: [Int], rest: [Int], shares: [Int]) {
  require whole.size == rest.size and whole.size == shares.size
  require every at, figure in whole { figure == rest[at] + shares[at] }
  claim parts.sum(part => whole.get(part) else 0)
    == parts.sum(part => rest.get(part) else 0) + parts.sum(part => shares.get(part) else 0)
}

proof fn floor_with_share(view: View, at: Size, floor: Int, whole: [Int]) {
  require at < view.group.cells.size and audits.is_rock_bottom(view.audit.group, at, floor)
  require floors.is_conceivable(view.group, whole) and fit_shares(view.group, view.company, whole)
  claim floor + view.group.cells[at].share_of(view.company) <= whole[at]

  rest = range_list(0, whole.size)
    .map(each => whole[each] - view.group.cells[each].share_of(view.company))
  both_add_up(view, whole, rest)

  // So the floor that was found without the company's trades applies.
  prove floors.is_conceivable(view.audit.group, rest)
}

pub fn Inquiry.record(edit self, pass: Pass) {
  proved require pass.is_for(self)
  claim identical(@audit, old @audit) and @usual == old @usual

  _ = @pending.swap_remove(pass.check)
}

pub fn Inquiry.approved(self) -> Approved? {
  claim if result is some(approved) {
    identical(approved.cleared.audit, @audit) and approved.usual == @usual
  }

  if not @pending.is_empty() { return none }
  Approved { cleared: try @audit.cleared(), usual: @usual }
}
