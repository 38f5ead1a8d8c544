// A game in progress, with the random numbers that decide the computer's moves, and the earlier
// states that a take-back can return to.
import random { Rng }
import ./dots { DotCount, Strand }
import ./game { Cook, Game, Turn, played }
import ./search

// How things stood just before a person's move.
data Checkpoint { game: Game, rng: Rng }

pub type Duel { pub readonly game: Game, rng: Rng, checkpoints: List<Checkpoint> = [] }
  // Each checkpoint is an earlier stage of this game, and of the checkpoints after it.
  claim every before in @checkpoints { leads_to(before.game, @game) }
  claim every later in 0..@checkpoints.size {
    every earlier in 0..later {
      leads_to(@checkpoints[earlier].game, @checkpoints[later].game)
    }
  }

// The later game has more strands. Unless one of those is claimed, the others are as they were.
spec fn leads_to(earlier: Game, later: Game) -> Bool {
  count = earlier.drawn.size
  earlier.dot_count == later.dot_count
    and count < later.drawn.size
    and (later.drawn[..count] == earlier.drawn
      or any at in count..later.drawn.size { later.drawn[at].owner is not none })
}

// A strand that was taken back, and the cook who had drawn it.
pub data TakenBack { cook: Cook, strand: Strand }

pub type UndoRefusal = no_move | claimed

pub fn Duel.new(dot_count: DotCount, take rng: Rng) -> Duel {
  claim result.game.drawn.is_empty() and result.checkpoints.is_empty()

  Duel { game: Game(dot_count), rng }
}

// Plays a person's move.
pub fn Duel.draw(edit self, strand: Strand) -> Turn {
  claim identical(@game, played(old @game, strand)) and identical(@rng, old @rng)

  before = Checkpoint { game: @game, rng: @rng }
  turn = @game.play(strand)
  @checkpoints.push(before)
  turn
}

// Plays the computer's move, after looking up to `turns` ahead.
pub fn Duel.think(edit self, turns: Int) -> Turn {
  require not @game.is_over()
  claim succeeds                                   // The referee accepts the strand that's chosen.
  claim identical(@checkpoints, old @checkpoints)  // Its move can't be taken back by itself.

  @game.play(search.choose(@game, turns, edit @rng))
}

// Takes back a person's last move and any reply by the computer. Returns them, newest first.
pub fn Duel.undo(edit self) -> List<TakenBack> {
  // An undo that takes nothing back changes nothing.
  claim if fails { identical(self, old self) }
  claim (fails UndoRefusal.no_move) == (old @checkpoints).is_empty()

  // Only a claim since the last checkpoint stands in the way.
  claim if (old @checkpoints).last() is some(before) {
    succeeds == is_unclaimed_from(old @game, before.game.drawn.size)
  }

  // Nobody loses a claim, and the strands that stay are just as they were.
  claim @game.drawn == (old @game).drawn[..@game.drawn.size]
  claim every each in (old @game).drawn { each.owner is none or @game.drawn.has(each) }

  // The result names each strand that went, newest first, and the cook who drew it.
  claim if succeeds {
    result.size > 0
      and result.size == (old @game).drawn.size - @game.drawn.size
      and every back, undone in result {
        undone.is_at(old @game, (old @game).drawn.size - 1 - back)
      }
  }

  before = @checkpoints.last() else fail UndoRefusal.no_move
  since = @game.drawn[before.game.drawn.size..]

  // Claims are for good, and a move that claims anything claims its own strand.
  if since.any(each => each.owner is not none) { fail UndoRefusal.claimed }

  var taken_back = List<TakenBack>(), cook = @game.to_move
  for each in reverse since {
    cook = cook.rival()
    taken_back.push(TakenBack { cook, strand: each.strand })
  }

  @game = before.game
  @rng = before.rng
  _ = @checkpoints.pop()
  taken_back
}

spec fn is_unclaimed_from(game: Game, first: Int) -> Bool {
  every at, each in game.drawn { at < first or each.owner is none }
}

spec fn TakenBack.is_at(self, game: Game, at: Int) -> Bool {
  0 <= at < game.drawn.size
    and @strand == game.drawn[at].strand
    and (@cook is :amber) == (at % 2 == 0)
}

// This is only for its claim. A person moves, the computer replies if `rival_turns` is given, and
// then comes undo. If neither claimed, it leaves no trace: the game, the random numbers and the
// checkpoints are all as they were. So the same goes for each further undo.
pub fn undo_leaves_no_trace(duel: Duel, strand: Strand, rival_turns: Int?) -> ProofOnly<Bool> {
  require duel.game.refusal(strand) is none
  claim succeeds and result

  var after = copy duel
  first = after.draw(strand)
  if not first.claimed.is_empty() { return proof_only(true) }
  prove not first.claimed.has(strand)

  if rival_turns is some(turns) and not after.game.is_over() {
    reply = after.think(turns)
    if not reply.claimed.is_empty() { return proof_only(true) }
    prove not reply.claimed.has(strand) and not reply.claimed.has(reply.strand)
  }

  _ = after.undo()
  proof_only(identical(after, duel))
}
