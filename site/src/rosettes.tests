import ./game { following }
import ./menu { Pick }
import ./samples { run }

// These are made up, and aren't any batch's.
const sample_marks = Marks { chef: 475, master: 940 }

test "silver is halfway, rounded up to 5¢" {
  expect Rosette.all.map(it => sample_marks.needed_for(it)) == [480, 710, 940]
  expect Marks { chef: 475, master: 935 }.needed_for(:silver) == 705
}

test "takings win the highest rosette that they meet" {
  expect [475, 480, 705, 710, 935, 940, 990].map(cents => sample_marks.met_by(cents))
    == [none, :bronze, :bronze, :silver, :silver, :gold, :gold]
}

test "the master's takings win gold, even if they're no better than the chef's, or only just" {
  level = Marks { chef: 475, master: 475 }
  expect level.met_by(470) is none and level.met_by(475) == :gold
  expect Rosette.all.map(it => level.needed_for(it)) == [475, 475, 475]
  close = Marks { chef: 475, master: 480 }
  expect close.met_by(475) is none and close.met_by(480) == :gold
}

test "words that still show count toward a rosette" {
  batch = Pick.numbered(1).batch()
  var game = following(batch, batch.recipe)
  marks = Marks { ..sample_marks, chef: game.takings() }
  expect marks.won_by(game) is none
  game.flip(run(3, 5))
  expect game.takings() <= marks.chef and marks.won_by(game) == :bronze
}

test "no takings win a rosette without three stars" {
  game = following(Pick.numbered(1).batch(), [run(1, 4), run(4, 5)])
  expect game.stars() == 2 and Marks { chef: 5, master: 10 }.won_by(game) is none
}

test "the next rosette is the one at the nearest mark above" {
  expect sample_marks.gap_from(300) == Gap { rosette: :bronze, cents: 180 }
  expect sample_marks.gap_from(480) == Gap { rosette: :silver, cents: 230 }
  expect sample_marks.gap_from(935) == Gap { rosette: :gold, cents: 5 }
  expect sample_marks.gap_from(940) is none
  expect Marks { chef: 475, master: 475 }.gap_from(400) == Gap { rosette: :gold, cents: 75 }
}

test "once gold is given up, silver is the best and the last" {
  marks = Marks { ..sample_marks, is_gold_given_up: true }
  expect [480, 710, 940].map(cents => marks.met_by(cents)) == [:bronze, :silver, :silver]
  expect marks.gap_from(480) == Gap { rosette: :silver, cents: 230 } and marks.gap_from(710) is none
}
