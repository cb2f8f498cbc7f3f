// What customers pay, in cents.
import ./row { Doughnut }

pub const golden_letter_cents = 5

// Why a customer wants a word, and what that adds to its price.
pub table Demand | cents: Int {
  featured       | 100
  side           | 25
  passing        | 0
}

pub table for_length(letters: Int) -> Int {
  6    => 50
  5    => 35
  4    => 20
  else => 10
}

// The price of the word that's on top of these doughnuts.
pub fn for_word(doughnuts: [Doughnut], demand: Demand) -> Int {
  claim result > 0
  claim if 3 <= doughnuts.size <= 6 { result == listed_price(doughnuts, demand) }

  golden_letters = doughnuts.count(doughnut => doughnut.top.is_golden())
  for_length(doughnuts.size) + demand.cents + golden_letters * golden_letter_cents
}

// The price list in README.md, with its figures written out so that a slip above can't change it.
pub spec fn listed_price(doughnuts: [Doughnut], demand: Demand) -> Int {
  for_letters = match doughnuts.size {
    3 => 10
    4 => 20
    5 => 35
    6 => 50
    else => 0
  }

  for_order = match demand {
    :featured => 100
    :side => 25
    :passing => 0
  }

  for_letters + for_order + 5 * doughnuts.count(it => 3 <= it.top.shade <= 5)
}

// How a doughnut has turned out, and the tip that it earns when it's served.
pub table Finish | label: Str  | cents: Int {
  perfect        | "perfect"   | 30
  even           | "even"      | 20
  patchy         | "patchy"    | 10
  underdone      | "underdone" | 0
  burnt          | "burnt"     | 0
}

pub fn finish_of(doughnut: Doughnut) -> Finish {
  claim (result.cents > 0) == doughnut.is_golden()
  claim result.cents == listed_tip(doughnut)

  if doughnut.is_burnt() { return :burnt }
  if not doughnut.is_golden() { return :underdone }
  match (doughnut.top.shade - doughnut.under.shade).abs() {
    0 => :perfect
    1 => :even
    else => :patchy
  }
}

// A doughnut that's golden on both faces earns 30¢, less 10¢ for each shade between them.
pub spec fn listed_tip(doughnut: Doughnut) -> Int {
  is_golden = 3 <= doughnut.top.shade <= 5 and 3 <= doughnut.under.shade <= 5
  if is_golden { 30 - 10 * gap(doughnut) } else { 0 }
}

// Cooking more evenly never earns a smaller tip, and it doesn't matter which way up it's served.
pub proof fn evenness_pays(a: Doughnut, b: Doughnut) {
  claim finish_of(a) == finish_of(a.turned())
  claim if a.is_golden() and gap(a) <= gap(b) { finish_of(a).cents >= finish_of(b).cents }
}

spec fn gap(doughnut: Doughnut) -> Int {
  max(doughnut.top.shade, doughnut.under.shade) - min(doughnut.top.shade, doughnut.under.shade)
}

pub fn money(cents: Int) -> Text {
  if cents < 100 { "{cents}¢" } else { "${cents / 100}.{(cents % 100).zero_pad(2)}" }
}

expect [0, 99, 100, 305, 1250].map(money) == ["0¢", "99¢", "$1.00", "$3.05", "$12.50"]
