// The built-in words, which are the only ones that can be sold.

pub const shortest_word = 3

const three: Str = embed "words/three.txt"
const four: Str = embed "words/four.txt"
const five: Str = embed "words/five.txt"
const six: Str = embed "words/six.txt"

// These came after batches were first dealt. Dealing takes no notice of them, so that a number, a
// date or a seed goes on giving the same batch.
const added_list: Str = embed "words/added.txt"
pub const added: List<Text> = split(added_list)

// A proof knows a large constant by its type, so this says what looking a word up relies on.
pub type WordList { pub readonly list: List<Text> }
  claim every word in @list { word.size >= 3 }
  claim every a in 0..@list.size {
    every b in 0..a { @list[b] <= @list[a] }
  }

fn WordList.new(text: Str) -> WordList {
  list = split(text).sorted()
  if list.any(word => word.size < shortest_word) { panic("a listed word is too short to sell") }
  WordList { list }
}

// Every word, in capitals and in alphabetical order.
pub const all = WordList("{three} {four} {five} {six} {added_list}")

pub fn split(text: Str) -> List<Text> {
  var found = List<Text>()
  for word in text.words() { found.push(word) }
  found
}

pub fn is_built_in(word: Str) -> Bool {
  claim result == all.list.has(word)
  claim if result { word.size >= 3 }

  all.list.get(all.list.partition_point(other => other < word)) == word
}

// The built-in words that these letters spell with no gap, longest first and then from the left.
pub fn found_in(letters: Str) -> List<Text> {
  claim every word in all.list {
    if letters.contains(word) { result.has(word) }
  }

  claim every word in result { is_built_in(word) and letters.contains(word) }
  claim every a in 0..result.size {
    every b in 0..a { result[a] != result[b] }
  }

  var found = List<Text>()
  for size in reverse shortest_word..=letters.size {
    invariant is_sound(found, letters)

    for start in 0..=letters.size - size {
      invariant is_sound(found, letters)
      invariant every word in all.list {
        if word.size > size and letters.contains(word) { found.has(word) }
      }

      invariant every word in all.list {
        every at in 0..start {
          if word.size == size and appears_at(letters, word, at) { found.has(word) }
        }
      }

      word = letters[start..start + size]
      if is_built_in(word) and not found.has(word) { found.push(word) }
    }
  }

  found
}

spec fn is_sound(found: [Text], letters: Str) -> Bool {
  (every word in found { is_built_in(word) and letters.contains(word) })
    and every a in 0..found.size {
      every b in 0..a { found[a] != found[b] }
    }
}
