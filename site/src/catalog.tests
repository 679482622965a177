test "a puzzle's name leads back to it" (entry: Entry) { expect named(entry.name()) == entry }

test "a name that's on no shelf is refused" {
  expect named(each("", "coil", "coil-", "coil-0", "coil--1", "coil-10000", "lesson-8", "fuse-1"))
    is none
}

test "the lessons lead on to the easiest level" {
  expect first.next().name() == "lesson-2"
  expect Entry { shelf: :lessons, number: 7 }.next().name() == "spark-1"
}
