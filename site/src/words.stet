// The built-in words, which are the only ones that can be sold.

pub const shortest_word = 3

const three: Str = embed "words/three.txt"
const four: Str = embed "words/four.txt"
const five: Str = embed "words/five.txt"
const six: Str = embed "words/six.txt"

// Every word, in capitals and in alphabetical order.
pub const all: List<Text> = split("{three} {four} {five} {six}").sorted()

pub fn split(text: Str) -> List<Text> {
  var found = List<Text>()
  for word in text.words() { found.push(word) }
  found
}

pub fn is_built_in(word: Str) -> Bool {
  all.get(all.partition_point(other => other < word)) == word
}

// The built-in words that these letters spell with no gap, longest first and then from the left.
pub fn found_in(letters: Str) -> List<Text> {
  var found = List<Text>()
  for size in reverse shortest_word..=letters.size {
    for start in 0..=letters.size - size {
      word = letters[start..start + size]
      if is_built_in(word) and not found.has(word) { found.push(word) }
    }
  }

  found
}
