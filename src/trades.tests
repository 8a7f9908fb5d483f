fn refusal(text: Str) -> Text {
  _ = read(text, ["product"]) catch e { return "{e}" }
  "accepted"
}

test "columns are found by name, and the others are ignored" {
  text = "value,note,partner,product,company\n12,,Norland, tea ,Acme\n"
  expect read(text, ["product", "partner"])
    == [Trade { company: "acme", value: 12, labels: ["tea", "Norland"] }]
}

test "a company is the same whatever its case and the spaces around it" {
  trades = read("company,value\nÅkers,1\n åKERS ,2\n", [])
  expect trades[0].company == trades[1].company
}

test "a value has to be a whole number in range" {
  value = each("", "-1", "1.5", "1e3", "1000000000000001", "99999999999999999999999")
  expect refusal("company,product,value\na,tea,{value}\n")
    == "line 2: the value isn't a whole number from 0 to 10^15"
}

test "the values may add up to the limit, but not beyond it" {
  at_limit = "company,product,value\na,tea,999999999999999\nb,tea,1\n"
  expect refusal(at_limit) == "accepted"
  expect refusal("{at_limit}c,tea,1\n") == "line 4: the values add up to more than 10^15"
}

test "missing parts are refused" {
  expect refusal("company,value\na,1\n") == "there's no column called product"
  expect refusal("company,product,value\n") == "there are no trades"
  expect refusal("company,product,value\n ,tea,1\n") == "line 2: the company is blank"
  expect refusal("company,product,value\na, ,1\n") == "line 2: a label is blank"
  expect refusal("company,product,value\na,tea\n").contains("line 2")
}

test "a row of totals isn't taken for a trade" {
  expect refusal("company,product,value\na,TOTAL,1\n")
    == "line 2: the label Total is kept for the tables' own totals"
}
