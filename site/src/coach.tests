import ./samples { glazed, recipe, run, selling_all }

test "the advice follows a batch from start to finish" {
  expect advice(selling_all([])).ends_with("Fry GLAZED!")
  expect advice(selling_all([run(1, 1)])).starts_with("Work toward GLAZED")
  expect advice(selling_all(recipe(0))).starts_with("Work toward JAM")
  expect advice(selling_all(recipe(1))).starts_with("The orders are sold.")
  expect advice(selling_all(recipe(5))).ends_with("Serve them!")
}

test "the advice names the doughnuts that are in danger" {
  expect advice(selling_all(List.filled(5, run(2, 4))))
    == "Careful! The next flip has to turn doughnuts 1, 5 and 6."
  expect advice(selling_all(List.filled(6, run(2, 6)))).starts_with("You've burnt doughnut 1!")
  expect advice(selling_all(List.filled(10, run(1, 6))))
    .starts_with("Any flip now would burn something.")
}

expect forecast(glazed().start, run(2, 4)) == "Flipping 2 to 4 makes GLAZED."
