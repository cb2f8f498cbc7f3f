// A list of the built-in words that this batch's doughnuts can spell.
import ./distances { spellable }
import ./overlay { Card }
import ./prices { for_length, money }
import ./row { row_size }
import ./shop
import ./words

pub view WordBook() {
  live possible = spellable(shop.batch.start, words.all.list)

  <Card title="Words in this batch">
    <p>
      "These doughnuts can spell {@possible.size} of the {words.all.list.size.with_commas()} built-in words. "
      "You won't reach them all before something burns, so choose."
    </p>
    for size in reverse words.shortest_word..=row_size {
      group = @possible.filter(word => word.size == size)
      if group.is_empty() { continue }
      <h3>"{size} letters " <small>"from {money(for_length(size))}"</small></h3>
      <ul aria-label="Words of {size} letters">
        for word in group {
          <li>
            if shop.game.has_sold(word) { <mark>"{word} ✓"</mark> } else { {word} }
          </li>
        }
      </ul>
    }
  </Card>
}
