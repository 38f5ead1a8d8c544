// A game in progress, together with the random numbers that decide the computer's moves in it.
import random { Rng }
import ./dots { DotCount, Strand }
import ./game { Game, Turn }
import ./search

pub type Duel { pub readonly game: Game, rng: Rng }

pub fn Duel.new(dot_count: DotCount, take rng: Rng) -> Duel { Duel { game: Game(dot_count), rng } }

// Plays a person's move.
pub fn Duel.draw(edit self, strand: Strand) -> Turn { @game.play(strand) }

// Plays the computer's move, after looking up to `turns` ahead.
pub fn Duel.think(edit self, turns: Int) -> Turn {
  require not @game.is_over()
  claim succeeds  // The referee accepts the strand that's chosen.

  @game.play(search.choose(@game, turns, edit @rng))
}
