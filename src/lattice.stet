// The rigid pieces that the strands form, and the dots at which those pieces hinge.
import ./dots { Dot, DotSet, Strand, max_dots }
import ./pebbles { PebbleGame }

// A piece is a rigid group that isn't part of a larger one. A loose strand is a piece of two dots,
// and a dot with no strands is in no piece.
pub type Lattice { pebbles: PebbleGame, pub readonly pieces: List<DotSet> }

// What a new strand did.
pub type Effect =
  | loose              // It's a piece by itself.
  | stiffened(DotSet)  // It made this piece, out of pieces that could move until now.
  | redundant          // It's inside a piece that was already rigid.

// A dot that two or more pieces share.
pub data Hinge { dot: Dot, pieces: List<DotSet> }

pub fn Lattice.new() -> Lattice { Lattice { pebbles: PebbleGame(), pieces: [] } }

pub fn Lattice.add(edit self, strand: Strand) -> Effect {
  piece = @pebbles.brace(strand) else return :redundant
  @pieces.retain(other => not piece.has_all(other))
  @pieces.push(piece)
  if piece == strand.ends() { :loose } else { :stiffened(piece) }
}

pub fn Lattice.pieces_at(self, dot: Dot) -> List<DotSet> { @pieces.filter(piece => piece.has(dot)) }

pub fn Lattice.hinges(self) -> List<Hinge> {
  var hinges = List<Hinge>()
  for dot in 0..max_dots {
    pieces = @pieces_at(dot)
    if pieces.size >= 2 { hinges.push(Hinge { dot, pieces }) }
  }

  hinges
}
