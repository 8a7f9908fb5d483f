fn refusal(text: Str) -> Text {
  _ = read(text, ["product"]) catch e { return "{e}" }
  "accepted"
}

test "columns are found by name, and the others are ignored" {
  text = "value,note,partner,product,company\n12,,Norland, tea ,Acme\n"
  expect read(text, ["product", "partner"])
    == [Trade { company: "acme", value: 12, labels: ["tea", "Norland"] }]
}

test "a company is the same whatever its case and the spaces around it" {
  trades = read("company,value\nÅkers,1\n åKERS ,2\n", [])
  expect trades[0].company == trades[1].company
}

// Ways to type a name differently that leave it looking the same.
type Retyping =
  | composed
  | decomposed
  | spaced(Space)  // with this before, between and after its words
  | invisible(Invisible, after_words: Bool)

type Space = Char where it is ' ' | '\t' | '\n' | '\u{a0}' | '\u{202f}' | '\u{3000}'
type Invisible = Char where it is '\u{ad}' | '\u{200b}'..='\u{200f}' | '\u{2060}' | '\u{feff}'

fn retyped(take name: Text, retypings: [Retyping]) -> Text {
  for retyping in retypings {
    name = match retyping {
      :composed => unicode.nfc(name)
      :decomposed => unicode.nfd(name)
      :spaced(space) => "{space}{name.replace(" ", "{space}{space}")}{space}"
      :invisible(mark, true) => "{name.replace(" ", "{mark} ")}{mark}"
      :invisible(mark, false) => name.char_list().map(char => "{mark}{char}").join("")
    }
  }

  name
}

type Retypings = List<Retyping> where it.size <= 4

// Reads two trades, each of which has one of these as both its company and its label.
fn read_pair(one: Str, other: Str) -> (Trade, Trade) {
  lines =
    [one, other].map(name => "\"{name.replace("\"", "\"\"")}\"").map(cell => "{cell},{cell},1\n")
  trades = read("company,product,value\n{lines.join("")}", ["product"])
  (trades[0], trades[1])
}

test "names that look the same are one company, and one label" (text: Text, retypings: Retypings) {
  name = "Côte {text} 한국"
  (one, other) = read_pair(name, retyped(name, retypings))
  expect one == other and one.labels == [name]
}

// Every space and every control character, by Unicode's categories.
fn fillers() -> List<Char> {
  var found = List<Char>()
  for code in 0..=0x10ffff {
    char = Char.of(u32(code)) else continue
    if unicode.category(char).label is "Zs" | "Zl" | "Zp" | "Cc" { found.push(char) }
  }

  found
}

// Returns the name with the filler in each possible place, and then in all of them.
fn with_filler(name: Str, filler: Char) -> List<Text> {
  pieces: List<Text> = [""] + name.char_list().map(char => "{char}")
  singly = List.filled_by(pieces.size, at => {
    "{pieces[..at + 1].join("")}{filler}{pieces[at + 1..].join("")}"
  })

  singly + [pieces.map(piece => "{piece}{filler}").join("")]
}

// The last name's two accents are out of their usual order, and one turns into a letter in
// capitals.
test "a space or a control character counts for nothing, wherever it is" {
  name: Str = each("JPMorgan", "三菱商事", "Co\u{302}te", "한국", "\u{3b1}\u{345}\u{5b0}")
  for filler in fillers() {
    for spaced in with_filler(name, filler) {
      (one, other) = read_pair(name, spaced)
      expect one == other and one.labels == [name]
    }
  }
}

test "a space or a control character makes no name of nothing, and no other label of Total" {
  for filler in fillers() {
    expect refusal("company,product,value\n\"{filler}\",tea,1\n").ends_with("company is blank")
    expect refusal("company,product,value\na,\"{filler}\",1\n").ends_with("a label is blank")
    for total in with_filler("Total", filler) {
      expect refusal("company,product,value\na,\"{total}\",1\n").ends_with("tables' own totals")
    }
  }
}

test "a company is the same in capitals, in any language" {
  for code in 0..0x1f000 {
    letter = Char.of(u32(code)) else continue
    if not unicode.is_upper(letter) and not unicode.is_lower(letter) { continue }
    for recased in [unicode.upper("{letter}"), unicode.lower("{letter}")] {
      (one, other) = read_pair("{letter}", recased)
      expect one.company == other.company
    }
  }

  // Turkish has capitals of its own, and Greek and French ones often lose their accents.
  for (name, capitals) in [("ipek", "İPEK"), ("Οδός", "ΟΔΟΣ"), ("Société", "SOCIETE")] {
    (one, other) = read_pair(name, capitals)
    expect one.company == other.company and one.labels != other.labels
  }
}

test "names that differ in a letter, a digit or punctuation stay apart" {
  names = [
    "Acme", "Acne", "Acme.", "Acme 1", "Acme 12", "Acme 1-2", "Łodz", "Lodz", "कल", "काल", "カス",
    "ガス",
  ]

  (at, other_at) = (each(0..names.size), each(0..names.size))
  (one, other) = read_pair(names[at], names[other_at])
  expect (one.company == other.company) == (at == other_at)
  expect (one.labels == other.labels) == (at == other_at)
}

test "a name that looks blank, or a label that looks like Total, is refused" (
  retypings: Retypings,
) {
  (blank, total) = (retyped(" ", retypings), retyped("Total", retypings))
  expect refusal("company,product,value\n\"{blank}\",tea,1\n").ends_with("the company is blank")
  expect refusal("company,product,value\na,\"{blank}\",1\n").ends_with("a label is blank")
  expect refusal("company,product,value\na,\"{total}\",1\n").ends_with("the tables' own totals")
}

test "a value has to be a whole number in range" {
  value = each("", "-1", "1.5", "1e3", "1000000000000001", "99999999999999999999999")
  expect refusal("company,product,value\na,tea,{value}\n")
    == "line 2: the value isn't a whole number from 0 to 10^15"
}

test "the values may add up to the limit, but not beyond it" {
  at_limit = "company,product,value\na,tea,999999999999999\nb,tea,1\n"
  expect refusal(at_limit) == "accepted"
  expect refusal("{at_limit}c,tea,1\n") == "line 4: the values add up to more than 10^15"
}

test "a missing column, field, company or label is refused, and so is a file with no trades" {
  expect refusal("company,value\na,1\n") == "there's no column called product"
  expect refusal("company,product,value\n") == "there are no trades"
  expect refusal("company,product,value\n ,tea,1\n") == "line 2: the company is blank"
  expect refusal("company,product,value\na, ,1\n") == "line 2: a label is blank"
  expect refusal("company,product,value\na,tea\n").contains("line 2")
}

test "a row of totals isn't taken for a trade" {
  expect refusal("company,product,value\na,TOTAL,1\n")
    == "line 2: the label Total is kept for the tables' own totals"
}
