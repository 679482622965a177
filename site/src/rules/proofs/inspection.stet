part of inspection

spec fn looks_right(sketch: Sketch, numbers: Numbers) -> Bool {
  (every peg: Peg {
    if peg.is_on(numbers.size) { not is_collision(sketch, peg) }
  })
    and (every strand in sketch.strands {
      if rise(numbers, strand) is some(step) { step == 1 }
    })
    and every strand: Strand {
      if strand.from.is_on(numbers.size) and rise(numbers, strand) is some(step) { step <= 1 }
    }
}

spec fn has_no_loop(sketch: Sketch) -> Bool {
  every path: List<Strand> { not current.is_loop(sketch, path) }
}

proof fn right_work_looks_right(sketch: Sketch, answer: Circuit, numbers: Numbers) {
  require sketch.is_part_of(answer) and numbers.fit(answer)
  claim looks_right(sketch, numbers)

  prove every one in sketch.strands {
    every other in sketch.strands {
      if other.heading == one.heading.opposite() {
        one.from != other.from and one.to() != other.to()
      }
    }
  } by {
    never_opposed(answer, one, other)
  }

  prove every peg: Peg {
    if peg.is_on(numbers.size) { not is_collision(sketch, peg) }
  }

  prove every strand: Strand {
    if strand.from.is_on(numbers.size) and rise(numbers, strand) is some(step) {
      step <= 1 and (step == 1 or not answer.path.has(strand))
    }
  } by {
    known_is_right(numbers, answer, strand.left())
    known_is_right(numbers, answer, strand.right())
    if strand.is_on(numbers.size) { step_rule(answer, strand) }
  }
}

proof fn never_opposed(answer: Circuit, one: Strand, other: Strand) {
  require answer.path.has(one)
    and answer.path.has(other)
    and other.heading == one.heading.opposite()
  claim one.from != other.from and one.to() != other.to()

  if answer.path.find(one) is some(i) and answer.path.find(other) is some(j) {
    if one.from == other.from { fork_is_straight(answer, i, j) }
    prove one.to() != other.to() or answer.path[after(answer.path, i)] == other.reversed()
  }
}

proof fn right_wire_stays_open(sketch: Sketch, answer: Circuit) {
  require sketch.is_part_of(answer)
  claim sketch.is_drawing_of(answer)
    or has_half_a_crossing(sketch, answer.path)
    or has_no_loop(sketch)

  if not has_half_a_crossing(sketch, answer.path) {
    prove every path: List<Strand> {
      if current.is_loop(sketch, path) { sketch.is_drawing_of(answer) }
    } by {
      loop_is_the_answer(sketch, answer, path)
    }
  }
}

proof fn loop_is_the_answer(sketch: Sketch, answer: Circuit, path: [Strand]) {
  require sketch.is_part_of(answer) and not has_half_a_crossing(sketch, answer.path)
  require current.is_loop(sketch, path)
  claim sketch.is_drawing_of(answer)

  prove every i in 0..path.size { sketch.strands.has(path[i]) } by {
    prove current.next(sketch, path[before(path, i)]) == path[i]
  }

  prove is_never_left(path, answer.path) by {
    prove every i in 0..answer.path.size {
      if path.has(answer.path[i]) { path.has(answer.path[after(answer.path, i)]) }
    } by {
      current_follows_the_answer(sketch, answer, i)
    }
  }

  if answer.path.find(path[0]) is some(start) {
    // The answer stays in the loop up to its last strand, and so comes round to its first in it.
    stays_within(path, answer.path, start, answer.path.size - 1)

    // From there, it stays in the loop all the way.
    prove every i in 0..answer.path.size { path.has(answer.path[i]) } by {
      stays_within(path, answer.path, 0, i)
    }
  }
}

proof fn current_follows_the_answer(sketch: Sketch, answer: Circuit, i: Int) {
  spec path = answer.path

  require sketch.is_part_of(answer) and not has_half_a_crossing(sketch, path)
  require 0 <= i < path.size and sketch.strands.has(path[i])

  claim if current.next(sketch, path[i]) is some(onward) { onward == path[after(path, i)] }

  if current.next(sketch, path[i]) is some(onward)
      and path.find(onward) is some(j)
      and j != after(path, i) {
    fork_is_straight(answer, j, after(path, i))
  }
}

spec fn is_never_left(strands: [Strand], path: [Strand]) -> Bool {
  every i in 0..path.size {
    if strands.has(path[i]) { strands.has(path[after(path, i)]) }
  }
}

proof fn stays_within(strands: [Strand], path: [Strand], from: Int, to: Int) {
  require is_never_left(strands, path) and 0 <= from <= to < path.size and strands.has(path[from])
  claim strands.has(path[to])

  if from < to { stays_within(strands, path, from, to - 1) }
}
