import ./grid
import ./helpers { walk }

fn all_laps(size: BoardSize, path: [Strand]) -> List<Int> {
  grid.cells(size).map(cell => laps(path, cell))
}

test "clockwise laps count up, and counterclockwise laps count down" {
  expect all_laps(2, walk(0, 0, "ESWN")) == [1, 0, 0, 0]
  expect all_laps(2, walk(0, 0, "SENW")) == [-1, 0, 0, 0]
}

test "a figure of eight has one lobe of each sign" {
  eight = walk(0, 0, "ESSENWWN")
  expect Circuit.of(2, eight) is not none
  expect all_laps(2, eight) == [1, 0, 0, -1]
}

test "a curl inside a loop is circled twice" {
  curl = walk(0, 0, "EESSWNEESSWWWNNN")
  expect Circuit.of(3, curl) is not none
  expect all_laps(3, curl) == [1, 1, 0, 1, 2, 1, 1, 1, 1]
}

test "a wire has to close, stay on the board and use each edge once" {
  expect Circuit.of(2, []) is none
  expect Circuit.of(2, walk(0, 0, "ESW")) is none
  expect Circuit.of(2, walk(2, 0, "ESWN")) is none
  expect Circuit.of(2, walk(0, 0, "EW")) is none
  expect Circuit.of(2, walk(0, 0, "ESWNESWN")) is none
}

test "a wire can't touch itself and turn away" {
  expect Circuit.of(2, walk(0, 0, "ESESWNWN")) is none
}
