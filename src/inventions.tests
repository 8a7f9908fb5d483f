import ./plans { Plan }
import ./samples
import ./trades

fn invented(options: Options) -> Text {
  var text = ""
  write(options, line => text.add(line.utf8_lossy()))
  text
}

test "the seed decides the trades" {
  expect invented(Options { trades: 20 }) == invented(Options { trades: 20 })
  expect invented(Options { trades: 20 }) != invented(Options { trades: 20, seed: 2 })
}

test "there are as many trades and labels as were asked for" {
  all = trades.read(invented(Options { products: 12, partners: 3 }), ["product", "partner"])
  expect all.size == 3000
  expect Set.of(all.map(trade => trade.labels[0])).size == 12
  expect Set.of(all.map(trade => trade.labels[1])).size == 3
}

test "by default, some of the shared totals are sensitive, and most cells aren't" {
  plan = Plan.new(["product,partner", "product,port"], ["year"])
  all = trades.read(invented(Options {}), plan.columns)
  cells = samples.groups_from(all, plan, samples.policy).flat_map(group => group.cells)
  expect cells.any(cell => cell.name == "product=tin" and cell.is_sensitive())
  expect cells.count(cell => cell.is_sensitive()) < cells.size / 3
}
