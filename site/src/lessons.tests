test "each lesson is solved by the technique that it teaches" {
  techniques =
    all.map(lesson => lesson.puzzle().deductions.map(found => found.technique.name).join(" "))
  expect techniques == [
    "",
    "",
    "",
    "steps steps steps steps",
    "corners corners",
    "one_circuit one_circuit",
    "look_ahead corners",
  ]
}
