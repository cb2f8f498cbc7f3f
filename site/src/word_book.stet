// The words that are within reach, and all the built-in ones that this batch's doughnuts can spell.
import ./distances { spellable }
import ./overlay { Card }
import ./prices { for_length, money }
import ./reach { within_reach }
import ./row { row_size }
import ./shop
import ./words

pub view WordBook() {
  live possible = spellable(shop.batch.start, words.all.list)

  <Card title="Words in this batch">
    <WithinReach/>
    <p class="spellable">
      "These doughnuts can spell {@possible.size} of the {words.all.list.size.with_commas()} built-in words. "
      "You won't reach them all before something burns, so choose."
    </p>
    for size in reverse words.shortest_word..=row_size {
      group = @possible.filter(word => word.size == size)
      if group.is_empty() { continue }
      <h3>"{size} letters " <small>"from {money(for_length(size))}"</small></h3>
      <ul class="by-length" aria-label="Words of {size} letters">
        for word in group {
          <li>
            if shop.game.has_sold(word) { <mark>"{word} ✓"</mark> } else { {word} }
          </li>
        }
      </ul>
    }
  </Card>
}

view WithinReach() {
  live reach = within_reach(shop.game)

  <section class="reach" aria-label="Within reach">
    if @reach.one_flip.is_empty() and @reach.two_flips.is_empty() {
      <p>"No word is within two flips."</p>
    } else {
      <Near title="One flip away" list={@reach.one_flip} if_empty="No word is one flip away."/>
      <Near title="Two flips away" list={@reach.two_flips} if_empty="No word is two flips away."/>
    }
  </section>
}

view Near(title: Str, list: [Text], if_empty: Str) {
  <h3>{title}</h3>
  if list.is_empty() {
    <p>{if_empty}</p>
  } else {
    <ul aria-label={title}>
      for word in list { <li>{word}</li> }
    </ul>
  }
}
