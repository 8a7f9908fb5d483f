// Sorts the trades into their groups, and searches each of those for linked columns.
import error
import system
import ./cells { Policy }
import ./links { Link }
import ./plans { Plan }
import ./trades { Trade }

// What one group's tables are made from.
pub data GroupTrades { each_labels: List<Text>, trades: List<Trade>, link: Link? }

pub type GroupedTrades {
  pub readonly all_trades: ProofOnly<List<Trade>>,
  pub readonly plan: Plan,
  pub readonly policy: Policy,
  pub readonly groups: List<GroupTrades>,  // in the order of their labels, as in the report
}
  claim every group in @groups {
    group.trades == @all_trades.filter(
      trade => trade.labels.first_items(@plan.each_count) == group.each_labels
    ) and (group.link is not none) == @plan.has_link(group.trades, @policy)
  }

pub fn GroupedTrades.new(all_trades: [Trade], plan: Plan, policy: Policy) -> GroupedTrades {
  claim result.all_trades == all_trades and result.plan == plan and result.policy == policy

  // No group is left out or counted twice.
  spec expected = plan.trades_by_group(all_trades).values()
  claim result.groups.size == expected.size
    and result.groups.count(group => group.link is not none)
      == expected.count(own => plan.has_link(own, policy))

  var groups = List<GroupTrades>()
  for each_labels, own in take plan.trades_by_group(all_trades) {
    groups.push(GroupTrades { link: plan.find_link(own, policy), each_labels, trades: own })
  }

  groups.sort_by(group => group.each_labels[..])
  GroupedTrades { all_trades: proof_only(all_trades), plan, policy, groups }
}

// Fails if at least half of the groups have linked columns. A few small ones can have them by
// chance, but so many suggest a real classification, whose exceptions hide it in the rest.
pub fn GroupedTrades.refuse_common_links(self) {
  spec linked = @groups.count(group => @plan.has_link(group.trades, @policy))
  claim fails == (@groups.size > 0 and 2 * linked >= @groups.size)

  if 2 * @groups.count(group => group.link is not none) < @groups.size { return }
  for group in @groups {
    link = group.link else continue
    reason = system.unquoted_line(link.message())
    labels = group.each_labels
    fail error.other(if labels.is_empty() { "{reason}" } else { "in {labels.join(" ")}, {reason}" })
  }
}
