// Rigidity by linear algebra, with no pebbles, for the tests to compare against.
//
// The dots are put at random places. Each strand gives one equation on their velocities, which says
// that its length doesn't change. Two dots are held rigid if their own equation follows from the
// others. The arithmetic is exact, modulo a large prime.
import random
import ./dots { Strand }

const prime = 2_147_483_647

// Each row is zero at the pivots of the rows before it.
data Row { pivot: Int, terms: List<Int> }

pub type Framework { places: List<[Int; 2]>, rows: List<Row> = [], strands: List<Strand> = [] }

pub fn Framework.new(dot_count: Size) -> Framework {
  var rng = random.new(1)
  Framework { places: List.filled_by(dot_count, _ => [rng.below(prime), rng.below(prime)]) }
}

// What's left of the equation for two dots, once the known ones are taken out.
fn Framework.remainder(self, one: Int, other: Int) -> List<Int> {
  var terms = List.filled(2 * @places.size, 0)
  for axis in 0..2 {
    gap = @places[one][axis] - @places[other][axis]
    terms[2 * one + axis] = gap.floor_mod(prime)
    terms[2 * other + axis] = (-gap).floor_mod(prime)
  }

  for row in @rows {
    factor = terms[row.pivot]
    if factor == 0 { continue }
    for at in 0..terms.size {
      terms[at] = (terms[at] * row.terms[row.pivot] - row.terms[at] * factor).floor_mod(prime)
    }
  }

  terms
}

pub fn Framework.holds(self, one: Int, other: Int) -> Bool {
  @remainder(one, other).all(term => term == 0)
}

pub fn Framework.add(edit self, strand: Strand) {
  @strands.push(strand)
  terms = @remainder(strand.low, strand.high)
  if terms.find_where(term => term != 0) is some(pivot) { @rows.push(Row { pivot, terms }) }
}

// Whether the only motions left are those of the whole sheet: two slides and a turn.
pub fn Framework.is_rigid(self) -> Bool { @rows.size == 2 * @places.size - 3 }

// The dots that are held to both ends of a strand.
pub fn Framework.piece_of(self, strand: Strand) -> List<Int> {
  List
    .filled_by(@places.size, dot => Int(dot))
    .filter(dot => @holds(dot, strand.low) and @holds(dot, strand.high))
}

// The letters of each piece, in alphabetical order.
pub fn Framework.piece_names(self) -> List<Text> {
  var pieces = List<List<Int>>()
  for strand in @strands {
    if not pieces.any(piece => piece.has(strand.low) and piece.has(strand.high)) {
      pieces.push(@piece_of(strand))
    }
  }

  pieces.map(piece => piece.map(dot => "{Char(u8(Int('A') + dot))}").join("")).sorted()
}
