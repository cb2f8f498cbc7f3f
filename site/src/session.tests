import ./samples { glazed, recipe, run }

fn undone(steps: [Step]) -> List<Step> {
  var session = Session { steps }
  session.undo(glazed())
  session.steps
}

test "Undo keeps what was sold before the last flip, and does nothing before the first" {
  opening: List<Step> = [:flip(run(2, 4)), :sell("ZED")]
  expect undone(opening + [:flip(run(1, 6)), :sell("JAM")]) == opening
  expect undone([]) == [] and undone([:sell("JAM")]) == [:sell("JAM")]
}

test "Undo passes over flips that were saved after a burn" {
  first = Step.flip(run(1, 1))
  expect undone(List.filled(each(6, 7, 9), first)) == List.filled(5, first)
}

type Word = glazed | laze | jam | glaz
type Action = flip(Run) | follow_recipe | sell(Word) | undo

// The model keeps a copy of the whole game from before each flip.
test "a session matches a stack of earlier games" (actions: List<Action>) {
  batch = glazed()
  var session = Session {}, game = Game(batch), earlier = List<Game>()
  for action in actions {
    match action {
      :flip(_) | :follow_recipe => {
        next = if action is :flip(chosen) { chosen } else { recipe(11)[game.flips.size] }
        session.steps.push(:flip(next))
        if not game.row.is_burnt() { earlier.push(game) }
        game.flip(next)
      }
      :sell(word) => {
        session.steps.push(:sell(word.name.upper_ascii()))
        game.sell(word.name.upper_ascii())
      }
      :undo => {
        session.undo(batch)
        if earlier.pop() is some(before) { game = before }
      }
    }

    expect session.play(batch) == game
  }
}
