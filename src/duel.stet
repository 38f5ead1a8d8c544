// A game in progress, with the random numbers that decide the computer's moves, and the earlier
// states that a take-back can return to.
import random { Rng }
import ./dots { DotCount, Strand }
import ./game { Cook, Game, Turn }
import ./search

// How things stood just before a person's move.
data Checkpoint { game: Game, rng: Rng }

pub type Duel { pub readonly game: Game, rng: Rng, checkpoints: List<Checkpoint> = [] }

pub data Move { cook: Cook, strand: Strand }

pub type UndoRefusal = no_move | claimed

pub fn Duel.new(dot_count: DotCount, take rng: Rng) -> Duel { Duel { game: Game(dot_count), rng } }

// Plays a person's move.
pub fn Duel.draw(edit self, strand: Strand) -> Turn {
  before = Checkpoint { game: @game, rng: @rng }
  turn = @game.play(strand)
  @checkpoints.push(before)
  turn
}

// Plays the computer's move, after looking up to `turns` ahead.
pub fn Duel.think(edit self, turns: Int) -> Turn {
  require not @game.is_over()
  claim succeeds  // The referee accepts the strand that's chosen.

  @game.play(search.choose(@game, turns, edit @rng))
}

// Takes back a person's last move and any reply by the computer. Returns them, newest first.
pub fn Duel.undo(edit self) -> List<Move> {
  before = @checkpoints.last() else fail UndoRefusal.no_move
  since = @game.drawn[before.game.drawn.size..]

  // Claims are for good, and a move that claims anything claims its own strand.
  if since.any(each => each.owner is not none) { fail UndoRefusal.claimed }

  var moves = List<Move>(), cook = @game.to_move
  for each in reverse since {
    cook = cook.rival()
    moves.push(Move { cook, strand: each.strand })
  }

  @game = before.game
  @rng = before.rng
  _ = @checkpoints.pop()
  moves
}
