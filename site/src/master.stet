// The master baker, whose recipe for a batch sets the takings for its gold rosette.
import ./batch { Batch }
import ./game { chef_takings, following }
import ./rich_recipe
import ./rosettes { Marks }
import ./row { Run }

pub type Master {
  pub readonly batch: Batch,
  pub readonly recipe: List<Run>,
  pub readonly cents: Int,
}
  // A player who sells whatever shows as the batch opens, and then sells all after each of these
  // flips, wins three stars and these takings.
  claim following(@batch, @recipe).flips == @recipe
  claim following(@batch, @recipe).stars() == 3
  claim following(@batch, @recipe).takings() == @cents
  claim @cents >= chef_takings(@batch)

// Gold is never out of reach: the master's own recipe wins it, unless it has been given up.
pub proof fn the_recipe_wins_gold(master: Master, marks: Marks) {
  require marks.master == master.cents and not marks.is_gold_given_up
  claim marks.won_by(following(master.batch, master.recipe)) == :gold

  // Serving finds nothing left to sell.
  cooked = following(master.batch, master.recipe)
  prove identical(cooked.as_served(), cooked)
}

// The search is too slow to make while a batch opens.
pub fn Master.new(batch: Batch) -> Master {
  claim result.batch == batch

  Master.choosing(batch, rich_recipe.search(batch) else batch.recipe)
}

// Cooks the proposed recipe, and keeps it if it wins three stars and beats the chef's.
fn Master.choosing(batch: Batch, proposed: [Run]) -> Master {
  cooked = following(batch, proposed)
  chef_cents = chef_takings(batch)
  if cooked.stars() == 3 and cooked.takings() > chef_cents {
    Master { batch, recipe: proposed, cents: cooked.takings() }
  } else {
    Master { batch, recipe: batch.recipe, cents: chef_cents }
  }
}
