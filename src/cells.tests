fn margin_for(shares: [Figure]) -> Figure? {
  var by_company = Map<Text, Figure>()
  for company, share in shares { by_company["{company}"] = share }
  Cell.new("tea", ["tea"], by_company, Policy { dominance: 70, margin: 15 }).margin
}

test "a company dominates from exactly the policy's share" {
  expect margin_for([69, 31]) is none
  expect margin_for([30, 70]) == 15
  expect margin_for([50, 50]) is none
}

test "a cell with no trade isn't sensitive" {
  expect margin_for([]) is none
  expect margin_for([0]) is none
}

test "the margin is rounded up" {
  expect margin_for([1]) == 1
  expect margin_for([101]) == 16
  expect margin_for([trades.max_figure]) == 150_000_000_000_000
}
