// The rules of the duel: whose turn it is, which strands may be drawn, and who claims them.
import ./dots { DotCount, DotSet, Strand, all_strands, is_alphabetical, sheet }
import ./laman { is_rigid }
import ./lattice { Effect, Lattice }

pub table Cook | title: Str {
  amber        | "Amber"
  cocoa        | "Cocoa"
}

pub fn Cook.rival(self) -> Cook {
  if self is :amber { :cocoa } else { :amber }
}

pub data Drawn { strand: Strand, owner: Cook? }

pub type Refusal = game_over | off_sheet | already_drawn

// What happened in one turn.
pub data Turn { cook: Cook, strand: Strand, effect: Effect, claimed: List<Strand> }

pub type Game {
  pub readonly dot_count: DotCount,
  pub readonly drawn: List<Drawn> = [],  // These are in the order of play.
  pub readonly lattice: Lattice = Lattice(),
  pub readonly to_move: Cook = :amber,
}
  // The cooks take turns, one strand each, and Amber begins.
  claim (@to_move is :amber) == (@drawn.size % 2 == 0)
  // The pieces are those of just the strands that were drawn.
  claim @lattice.strands == @drawn.map(each => each.strand)
  // Each strand is on the sheet, and is there once, so it can't count twice.
  claim every each in @drawn { each.strand.high < @dot_count }
  claim every later in 0..@drawn.size {
    every earlier in 0..later { @drawn[earlier].strand != @drawn[later].strand }
  }
  // Once the sheet is one piece, every strand has been claimed.
  claim if @lattice.pieces.has(sheet(@dot_count)) {
    every each in @drawn { each.owner is not none }
  }

pub fn Game.new(dot_count: DotCount) -> Game {
  claim result.dot_count == dot_count and result.drawn.is_empty()

  Game { dot_count }
}

pub fn Game.is_over(self) -> Bool {
  // The game ends just when the strands that were drawn hold the whole sheet rigid.
  claim result == is_rigid(@drawn.map(each => each.strand), sheet(@dot_count))
  claim result == @lattice.pieces.has(sheet(@dot_count))

  proof lattice.pieces_follow_strands(@lattice)
  proof lattice.pieces_have_no_bare_dot(@lattice)
  prove every strand in @lattice.strands { strand.high < @dot_count }
  prove every piece in @lattice.pieces {
    (piece.count() == @dot_count) == piece.has_all(sheet(@dot_count))
      and if piece.count() == @dot_count { piece == sheet(@dot_count) }
  } by {
    dots.fills_sheet(piece, @dot_count)
  }

  @lattice.pieces.any(piece => piece.count() == @dot_count)
}

pub fn Game.score(self, cook: Cook) -> Int {
  // Each claimed strand is worth one point.
  claim result == @drawn.sum(each => Int(each.owner == cook))

  @drawn.count(each => each.owner == cook)
}

// The cook with more strands, or none if they're level.
pub fn Game.leader(self) -> Cook? {
  claim (result == :amber) == (@score(:amber) > @score(:cocoa))
  claim (result == :cocoa) == (@score(:cocoa) > @score(:amber))

  lead = @score(:amber) - @score(:cocoa)
  if lead > 0 { :amber } else if lead < 0 { :cocoa } else { none }
}

pub fn Game.refusal(self, strand: Strand) -> Refusal? {
  // The reason that's given is true.
  claim if result is :game_over { @is_over() }
  claim if result is :off_sheet { strand.high >= @dot_count }
  claim if result is :already_drawn {
    any each in @drawn { each.strand == strand }
  }

  if @is_over() { return :game_over }
  if strand.high >= @dot_count { return :off_sheet }
  if @drawn.any(each => each.strand == strand) { return :already_drawn }
  none
}

// These are in alphabetical order.
pub fn Game.legal_moves(self) -> List<Strand> {
  claim every strand: Strand { result.has(strand) == (@refusal(strand) is none) }
  claim is_alphabetical(result)

  all_strands(@dot_count).filter(strand => @refusal(strand) is none)
}

pub fn Game.play(edit self, strand: Strand) -> Turn {
  // Any new strand on the sheet is accepted until the game ends, and a refusal costs nothing.
  claim succeeds
    == (not (old self).is_over()
      and strand.high < @dot_count
      and every each in old @drawn { each.strand != strand })
  claim if fails { identical(self, old self) }

  // No dot or strand is lost, and claims never change hands.
  claim @dot_count == old @dot_count
  claim @drawn.size == old @drawn.size + Int(succeeds)
  claim every at, before in old @drawn {
    @drawn[at].strand == before.strand
      and (before.owner is none or @drawn[at].owner == before.owner)
  }

  // The cook gets just those unclaimed strands, old or new, that lie in the piece they stiffened.
  claim if succeeds {
    result.cook == old @to_move
      and @drawn.last() == Drawn { strand, owner: claimant(result, strand) }
      and every at, before in old @drawn {
        if before.owner is none { @drawn[at].owner == claimant(result, before.strand) }
      }
  }

  // The turn names the strand that was drawn, and just those that got their owner in it.
  claim if succeeds { result.strand == strand }
  claim if succeeds {
    every named: Strand {
      result.claimed.has(named) == (@is_claimed(named) and not (old self).is_claimed(named))
    }
  }

  // The cook gains a point for each strand in that list, and their rival's score stays as it was.
  claim if succeeds {
    every cook: Cook {
      @score(cook) - (old self).score(cook)
        == if cook == result.cook { result.claimed.size } else { 0 }
    }
  }

  // A strand inside a rigid piece scores nothing.
  claim if succeeds and (old @lattice).is_inside_piece(strand) {
    result.effect is :redundant and @drawn == old @drawn + [Drawn { strand, owner: none }]
  }

  // Any other strand stiffens the piece that it ends up in, unless it's alone there.
  claim if succeeds and not (old @lattice).is_inside_piece(strand) {
    any piece in @lattice.pieces {
      piece.spans(strand)
        and result.effect == if piece == strand.ends() { :loose } else { :stiffened(piece) }
    }
  }

  if @refusal(strand) is some(reason) { fail reason }

  // A sheet has at least three dots, so a loose strand can't end the game.
  prove strand.ends() != sheet(@dot_count)

  cook = @to_move
  @drawn.push(Drawn { strand, owner: none })
  effect = @lattice.add(strand)
  claimed = match effect {
    :stiffened(piece) => claim_piece(edit @drawn, piece, cook)
    :loose | :redundant => List<Strand>()
  }

  @to_move = cook.rival()
  Turn { cook, strand, effect, claimed }
}

// Plays a legal move on a copy. Returns the turn that it would be, and the game after it. The
// master's search spends most of its time here.
pub fn Game.suppose(self, strand: Strand) -> (Turn, Game) {
  claim result.0.strand == strand and is_turn(self, result.0)
  claim result.0.claimed.size == points(self, strand)
  claim identical(result.1, played(self, strand))

  var after = copy self
  turn = after.play(strand) catch _ { panic("the referee allowed this move") }
  (turn, after)
}

// The game as the referee would leave it after this move.
pub spec fn played(game: Game, strand: Strand) -> Game {
  var after = copy game
  _ = after.play(strand) catch _ { return game }
  after
}

// What the cook to move would add to their score by this move.
pub spec fn points(game: Game, strand: Strand) -> Int {
  played(game, strand).score(game.to_move) - game.score(game.to_move)
}

// The referee would accept the turn's strand, and report just this.
pub spec fn is_turn(game: Game, turn: Turn) -> Bool {
  var after = copy game
  real = after.play(turn.strand) catch _ { return false }
  real == turn
}

spec fn Game.is_claimed(self, strand: Strand) -> Bool {
  any each in @drawn { each.strand == strand and each.owner is not none }
}

// Who should have a strand after the turn, if nobody had it before.
spec fn claimant(turn: Turn, strand: Strand) -> Cook? {
  if turn.effect is :stiffened(piece) and piece.has(strand.low) and piece.has(strand.high) {
    turn.cook
  } else {
    none
  }
}

spec fn is_at_stake(drawn: Drawn, piece: DotSet) -> Bool {
  drawn.owner is none and piece.spans(drawn.strand)
}

// Gives the cook the piece's unclaimed strands, and returns them.
fn claim_piece(edit drawn: [Drawn], piece: DotSet, cook: Cook) -> List<Strand> {
  claim every at, before in old drawn {
    drawn[at].strand == before.strand
      and drawn[at].owner == if is_at_stake(before, piece) { cook } else { before.owner }
  }

  claim every strand: Strand {
    result.has(strand)
      == any before in old drawn { before.strand == strand and is_at_stake(before, piece) }
  }

  claim every owner: Cook {
    drawn.count(each => each.owner == owner)
      == (old drawn).count(each => each.owner == owner)
        + if owner == cook { result.size } else { 0 }
  }

  var claimed = List<Strand>()
  for edit each in drawn {
    if each.owner is none and piece.spans(each.strand) {
      each.owner = cook
      claimed.push(each.strand)
    }
  }

  claimed
}

// Nobody may pass, so a cook must never be left without a move.
pub proof fn a_strand_is_always_left(game: Game) {
  require not game.is_over()
  claim any strand: Strand { game.refusal(strand) is none }

  if every strand: Strand { game.refusal(strand) is not none } {
    laman.full_sheet_is_rigid(game.lattice.strands, game.dot_count)
  }
}

// At the end, each strand has been counted once: none is left out, and none is counted twice.
pub proof fn final_scores_add_up(game: Game) {
  require game.is_over()
  claim game.score(:amber) + game.score(:cocoa) == game.drawn.size
}
