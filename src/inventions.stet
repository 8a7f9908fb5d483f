// Invents trades to try the command on.
import cli
import random

const years = [2024, 2025, 2026]
const ports = ["Eastquay", "Gullhaven", "Northdock", "Saltmouth", "Westferry"]

const goods = [
  "barley", "copper", "glass", "linen", "paper", "salt", "tea", "timber", "tin", "wool",
]

const countries = ["Arvel", "Brenna", "Corvia", "Dunmark", "Estra", "Fennor", "Galt", "Hollin"]

const companies_per_product = 8

pub type Count = u32 where it >= 1

pub data Options {
  seed: Int = 1,         // the same seed gives the same trades
  trades: Size = 3000,   // how many trades to print
  products: Count = 10,  // how many products they're spread over
  partners: Count = 8,   // how many countries they're spread over
}

pub Options is cli.Cli

// Passes `add` the lines of a CSV file. Later labels get less trade, and one product in ten has a
// giant, so that both small cells and totals turn out to be sensitive.
pub fn write<E>(options: Options, add: fn([u8]) fails E) {
  var rng = random.new(options.seed)
  add("company,year,product,partner,port,value\n")
  for _ in 0..options.trades {
    product_number = skewed(edit rng, options.products)
    rank = rng.below(companies_per_product)
    is_giant = product_number % 10 == 8 and rank == 0
    value = rng.between(10, 999) * if is_giant { 40 } else { 1 }

    product = label(goods, product_number)
    partner = label(countries, skewed(edit rng, options.partners))
    (year, port) = (years[rng.below(years.size)], ports[skewed(edit rng, ports.size)])
    add("{product} trader {rank + 1},{year},{product},{partner},{port},{value}\n")
  }
}

// A number below `count`, more often a low one.
fn skewed(edit rng: random.Rng, count: Count) -> Size { min(rng.below(count), rng.below(count)) }

// Once the names run out, they're used again with a number.
fn label(names: [Str], number: Size) -> Text {
  name = names[number % names.size]
  if number < names.size { name } else { "{name} {number / names.size + 1}" }
}
