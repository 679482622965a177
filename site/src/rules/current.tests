import ./helpers { puzzle_of, sketch_of, walk }

fn run_of(strands: [Strand]) -> Run { from_battery(sketch_of(puzzle_of(". . / . -1"), strands)) }

test "the current goes straight through a crossing, and back to the battery" {
  eight = walk(0, 0, "ESSENWWN")
  expect run_of(eight) == Run { path: eight, is_closed: true }
}

test "the current stops at a gap, and where it would have to share a corner" {
  expect run_of(walk(1, 0, "S") + walk(0, 1, "N"))
    == Run { path: walk(0, 0, "ES"), is_closed: false }
  expect run_of(walk(0, 0, "ESESWNWN")) == Run { path: walk(0, 0, "ES"), is_closed: false }
}
