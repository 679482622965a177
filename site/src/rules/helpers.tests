import ./grid { Heading, Peg, Strand }

// The strands that leave the peg at (x, y) and follow compass letters, as in "ESWN".
pub fn walk(x: Int, y: Int, letters: Str) -> List<Strand> {
  var path = List<Strand>(), from = Peg { x, y }
  for letter in letters.chars {
    heading: Heading = match letter {
      'N' => :north
      'E' => :east
      'S' => :south
      else => :west
    }

    strand = Strand { from, heading }
    path.push(strand)
    from = strand.to()
  }

  path
}
