// The batches that can be played, and how each is named and made.
import json { Json }
import time { Date }
import ./batch { Batch }
import ./invent { Brief }
import ./words

pub const batch_count = 18
pub const shift_size = 6

pub type Number = Int where 1 <= it <= batch_count

pub type Pick = numbered(Number) | daily(Date) | surprise(seed: u32)
pub Pick is Json

pub table Shift | title: Str    | blurb: Str {
  early         | "Early shift" | "The featured word is a flip or two away."
  lunch         | "Lunch rush"  | "Three flips away, with two side orders."
  night         | "Night shift" | "At least four flips away, and little time to even out."
}

pub fn Shift.numbers(self) -> List<Number> {
  List.filled_by(shift_size, i => Int(self) * shift_size + i + 1)
}

// Each is the featured word, the flip that shows it, and the number of side orders.
const numbered: List<(Text, Int, Int)> = [
  ("GLAZED", 1, 1), ("SUGARY", 1, 1), ("DONUTS", 2, 1),
  ("BATTER", 2, 1), ("CRUMBS", 2, 1), ("COFFEE", 2, 2),
  ("GOLDEN", 3, 2), ("PASTRY", 3, 2), ("CRISPY", 3, 2),
  ("NUTMEG", 3, 2), ("ECLAIR", 3, 2), ("SIZZLE", 3, 2),
  ("CHURRO", 4, 2), ("ALMOND", 4, 2), ("TWISTS", 4, 2),
  ("POWDER", 4, 3), ("BAKERY", 5, 3), ("DEVOUR", 5, 3),
]

const featured_list: Str = embed "words/featured.txt"
const featured_words: List<Text> = words.split(featured_list)

// The days step through the featured words by this much, so that they don't come alphabetically.
const daily_stride = 37

pub fn Pick.batch(self) -> Batch {
  match self {
    :numbered(number) => {
      (featured, depth, side_count) = numbered[number - 1]
      invent.batch(Brief { featured, depth, side_count }, number)
    }
    :daily(date) => from_seed(date.day_number() * daily_stride, depth: 3)
    :surprise(seed) => from_seed(seed, depth: 3 + seed % 2)
  }
}

fn from_seed(seed: Int, depth: Int) -> Batch {
  featured = featured_words[seed.floor_mod(featured_words.size)]
  invent.batch(Brief { featured, depth, side_count: 2 }, seed)
}

pub fn featured_word(number: Number) -> Text { numbered[number - 1].0 }

pub fn Pick.title(self) -> Text {
  match self {
    :numbered(number) => "Batch {number}"
    :daily(date) => "Special for {date}"
    :surprise(_) => "Surprise batch"
  }
}
