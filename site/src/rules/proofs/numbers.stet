part of numbers

proof fn next_is_right(numbers: Numbers, circuit: Circuit, i: Int) {
  spec path = circuit.path

  require numbers.fit(circuit) and 0 <= i < path.size

  claim if numbers.next(path[i]) is some(next) { next == path[after(path, i)] }

  spec straight_on = Strand { from: path[i].to(), heading: path[i].heading }
  if numbers.next(path[i]) is some(next) {
    called_for_is_wire(numbers, circuit, next)
    if path.find(next) is some(j) and j != after(path, i) {
      fork_is_straight(circuit, after(path, i), j)
      prove path[after(path, i)] == straight_on
      known_is_right(numbers, circuit, straight_on.left())
      known_is_right(numbers, circuit, straight_on.right())
      step_rule(circuit, straight_on)
    }
  }
}

proof fn loop_goes_on(numbers: Numbers, circuit: Circuit, loop_path: [Strand], i: Int) {
  spec path = circuit.path

  require numbers.fit(circuit) and numbers.is_loop(loop_path)
  require 0 <= i < path.size and loop_path.has(path[i])

  claim loop_path.has(path[after(path, i)])

  next_is_right(numbers, circuit, i)
}

proof fn stays_in_loop(
  numbers: Numbers,
  circuit: Circuit,
  loop_path: [Strand],
  from: Int,
  to: Int,
) {
  require numbers.fit(circuit) and numbers.is_loop(loop_path)
  require 0 <= from <= to < circuit.path.size and loop_path.has(circuit.path[from])
  claim loop_path.has(circuit.path[to])

  if from < to {
    stays_in_loop(numbers, circuit, loop_path, from, to - 1)
    loop_goes_on(numbers, circuit, loop_path, to - 1)
  }
}

proof fn never_pull_apart(numbers: Numbers, circuit: Circuit, from: Peg, heading: Heading) {
  require numbers.fit(circuit) and from.is_on(numbers.size)
  claim not numbers.pull_apart(from, heading)

  spec one = Strand { from, heading }
  spec other = Strand { from, heading: heading.opposite() }
  called_for_is_wire(numbers, circuit, one)
  called_for_is_wire(numbers, circuit, other)
  if circuit.path.find(one) is some(i) and circuit.path.find(other) is some(j) {
    fork_is_straight(circuit, j, i)
  }
}
