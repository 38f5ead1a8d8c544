// The rules of the duel: whose turn it is, which strands may be drawn, and who claims them.
import ./dots { DotCount, DotSet, Strand }
import ./lattice { Effect, Lattice }

pub table Cook | title: Str {
  amber        | "Amber"
  cocoa        | "Cocoa"
}

pub fn Cook.rival(self) -> Cook {
  if self is :amber { :cocoa } else { :amber }
}

pub data Drawn { strand: Strand, owner: Cook? }

pub type Refusal = game_over | off_sheet | already_drawn

// What happened in one turn.
pub data Turn { cook: Cook, strand: Strand, effect: Effect, claimed: List<Strand> }

pub type Game {
  pub readonly dot_count: DotCount,
  pub readonly drawn: List<Drawn> = [],  // These are in the order of play.
  pub readonly lattice: Lattice = Lattice(),
  pub readonly to_move: Cook = :amber,
}

pub fn Game.new(dot_count: DotCount) -> Game { Game { dot_count } }

pub fn Game.is_over(self) -> Bool { @lattice.pieces.any(piece => piece.count() == @dot_count) }

pub fn Game.score(self, cook: Cook) -> Int { @drawn.count(each => each.owner == cook) }

// The cook with more strands, or none if they're level.
pub fn Game.leader(self) -> Cook? {
  lead = @score(:amber) - @score(:cocoa)
  if lead > 0 { :amber } else if lead < 0 { :cocoa } else { none }
}

pub fn Game.refusal(self, strand: Strand) -> Refusal? {
  if @is_over() { return :game_over }
  if strand.high >= @dot_count { return :off_sheet }
  if @drawn.any(each => each.strand == strand) { return :already_drawn }
  none
}

pub fn Game.play(edit self, strand: Strand) -> Turn {
  if @refusal(strand) is some(reason) { fail reason }

  cook = @to_move
  @drawn.push(Drawn { strand, owner: none })
  effect = @lattice.add(strand)
  claimed = match effect {
    :stiffened(piece) => claim_piece(edit @drawn, piece, cook)
    :loose | :redundant => List<Strand>()
  }

  @to_move = cook.rival()
  Turn { cook, strand, effect, claimed }
}

// Gives the cook the piece's unclaimed strands, and returns them.
fn claim_piece(edit drawn: [Drawn], piece: DotSet, cook: Cook) -> List<Strand> {
  var claimed = List<Strand>()
  for edit each in drawn {
    if each.owner is none and piece.spans(each.strand) {
      each.owner = cook
      claimed.push(each.strand)
    }
  }

  claimed
}
