// A batch is one puzzle: six raw doughnuts, the words on order, and a recipe that makes them.
import ./row { Row, Run, row_size }
import ./words

// The fields are private to write, so the only way to get a Batch is through `Batch.verified`.
pub type Batch {
  pub readonly start: Row,
  pub readonly featured: Text,
  pub readonly sides: List<Text>,
  pub readonly recipe: List<Run>,
}
  claim every place in 0..row_size {
    doughnut = @start.doughnuts[place]
    doughnut.id == place and doughnut.top.shade == 0 and doughnut.under.shade == 0
  }
  // Every doughnut has a different letter on each face.
  claim every doughnut in @start.doughnuts { doughnut.top.letter != doughnut.under.letter }
  // The recipe shows the featured word and every side order, and they can all be sold.
  claim words.is_built_in(@featured)
  claim any flips in 0..=@recipe.size { @start.after(@recipe[..flips]).shows(@featured) }
  claim every side in @sides { words.is_built_in(side) and makes(@start, @recipe, side) }
  // Nothing burns at any point of it, and it leaves every face golden.
  claim every flips in 0..=@recipe.size { not @start.after(@recipe[..flips]).is_burnt() }
  claim every doughnut in @start.after(@recipe).doughnuts { doughnut.is_golden() }

// Cooks the recipe, and returns a batch only if that goes as promised.
pub fn Batch.verified(start: Row, featured: Str, sides: [Text], recipe: [Run]) -> Batch? {
  claim if result is some(batch) {
    batch.start == start
      and batch.featured == featured
      and batch.sides == sides
      and batch.recipe == recipe
  }

  if not is_fresh(start) { return none }
  if start.doughnuts.any(it => it.top.letter == it.under.letter) { return none }
  if not words.is_built_in(featured) or not makes(start, recipe, featured) { return none }
  if not sides.all(side => words.is_built_in(side) and makes(start, recipe, side)) { return none }
  if burns(start, recipe) or not start.after(recipe).is_golden() { return none }
  Batch { start, featured, sides, recipe }
}

// The featured word, and then the side orders.
pub fn Batch.orders(self) -> List<Text> { [@featured] + @sides }

fn is_fresh(row: Row) -> Bool {
  for place, doughnut in row.doughnuts {
    if doughnut.id != place or doughnut.top.shade > 0 or doughnut.under.shade > 0 { return false }
  }

  true
}

fn makes(start: Row, recipe: [Run], word: Str) -> Bool {
  claim result == any flips in 0..=recipe.size { start.after(recipe[..flips]).shows(word) }

  for flips in 0..=recipe.size {
    if start.after(recipe[..flips]).shows(word) { return true }
  }

  false
}

fn burns(start: Row, recipe: [Run]) -> Bool {
  for flips in 0..=recipe.size {
    if start.after(recipe[..flips]).is_burnt() { return true }
  }

  false
}
