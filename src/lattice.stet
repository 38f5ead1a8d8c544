// The rigid pieces that the strands form, and the dots at which those pieces hinge.
import ./dots { Dot, DotSet, Strand, max_dots }
import ./laman {
  Bracing, are_independent, are_pieces, dot_has_brace, freedom, is_rigid, rigid_is_in_piece,
}
import ./pebbles { PebbleGame }

// A piece is a rigid group that isn't part of a larger one. A loose strand is a piece of two dots,
// and a dot with no strands is in no piece.
pub type Lattice {
  pebbles: PebbleGame,
  pub readonly pieces: List<DotSet>,
  pub readonly strands: ProofOnly<List<Strand>> = proof_only([]),  // These are all that were added.
  braces: ProofOnly<List<Strand>> = proof_only([]),  // These are the ones that weren't redundant.
}
  // The pebbles count just the braces, and each of those is a strand that was added.
  claim every group: DotSet { @pebbles.freedom(group) == freedom(@braces, group) }
  claim every brace in @braces { @strands.has(brace) }
  // Every strand is in a piece.
  claim every strand in @strands {
    any piece in @pieces { piece.spans(strand) }
  }
  // Each piece is rigid.
  claim every piece in @pieces { @pebbles.freedom(piece) == 3 }
  // No group has too many braces, and each rigid group is in a piece.
  claim every group: DotSet, pair: Strand {
    if group.spans(pair) and @pebbles.freedom(group) <= 3 {
      @pebbles.freedom(group) == 3 and any piece in @pieces { piece.has_all(group) }
    }
  }
  // No piece is part of another, or is listed twice.
  claim every at, piece in @pieces {
    every other_at, other in @pieces { at == other_at or not piece.has_all(other) }
  }

// The pieces are the largest groups that the strands hold rigid.
pub proof fn pieces_follow_strands(lattice: Lattice) {
  claim every piece in lattice.pieces { is_rigid(lattice.strands, piece) }
  claim every group: DotSet {
    if is_rigid(lattice.strands, group) {
      any piece in lattice.pieces { piece.has_all(group) }
    }
  } by {
    rigid_is_in_piece(lattice.strands, lattice.braces, lattice.pieces, group)
  }

  // The pebbles' own braces are a choice that holds each piece rigid.
  prove Bracing { braces: lattice.braces }.is_from(lattice.strands)
}

pub proof fn pieces_have_no_bare_dot(lattice: Lattice) {
  claim every piece in lattice.pieces {
    every dot: Dot {
      if piece.has(dot) {
        any strand in lattice.strands { strand.low == dot or strand.high == dot }
      }
    }
  } by {
    dot_has_brace(lattice.braces, piece, dot)
  }
}

// What a new strand did.
pub type Effect =
  | loose              // It's a piece by itself.
  | stiffened(DotSet)  // It made this piece, out of pieces that could move until now.
  | redundant          // It's inside a piece that was already rigid.

// A dot that two or more pieces share.
pub data Hinge { dot: Dot, pieces: List<DotSet> }

pub fn Lattice.new() -> Lattice {
  claim result.strands.is_empty()

  Lattice { pebbles: PebbleGame(), pieces: [] }
}

pub spec fn Lattice.is_inside_piece(self, strand: Strand) -> Bool {
  any piece in @pieces { piece.has(strand.low) and piece.has(strand.high) }
}

pub fn Lattice.add(edit self, strand: Strand) -> Effect {
  claim @strands == old @strands + [strand]
  claim (result is :redundant) == (old self).is_inside_piece(strand)
  claim every piece in @pieces {
    (old @pieces).has(piece)
      or result == :stiffened(piece)
      or (result is :loose and piece == strand.ends())
  }

  claim match result {
    :redundant => @pieces == old @pieces
    :loose => @pieces.has(strand.ends())
    :stiffened(piece) => @pieces.has(piece) and piece.spans(strand) and piece != strand.ends()
  }

  @strands = proof_only(@strands + [strand])
  piece = @pebbles.brace(strand) else return :redundant
  @braces = proof_only(@braces + [strand])
  @pieces.retain(other => not piece.has_all(other))
  @pieces.push(piece)
  if piece == strand.ends() { :loose } else { :stiffened(piece) }
}

pub fn Lattice.pieces_at(self, dot: Dot) -> List<DotSet> { @pieces.filter(piece => piece.has(dot)) }

pub spec fn Lattice.is_hinge(self, dot: Dot) -> Bool { @pieces.count(piece => piece.has(dot)) >= 2 }

pub fn Lattice.hinges(self) -> List<Hinge> {
  claim every dot: Dot {
    @is_hinge(dot) == any hinge in result { hinge.dot == dot }
  }

  claim every hinge in result {
    hinge.pieces == @pieces.filter(piece => piece.has(hinge.dot))
  }

  var hinges = List<Hinge>()
  for dot in 0..max_dots {
    invariant every hinge in hinges { @is_hinge(hinge.dot) }
    invariant every done in 0..dot {
      if @is_hinge(done) {
        any hinge in hinges { hinge.dot == done }
      }
    }

    pieces = @pieces_at(dot)
    prove @is_hinge(dot) == (pieces.size >= 2)
    if pieces.size >= 2 { hinges.push(Hinge { dot, pieces }) }
  }

  hinges
}
