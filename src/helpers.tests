import random
import ./dots { DotCount, Strand, all_strands }
import ./game { Game }

// The sheets on which best play can be worked out from the first move.
pub type SmallSheet = Int where 3 <= it <= 7

// Each of those sheets, and Amber's final lead on it with best play on both sides. These were found
// by a separate exhaustive solver, which counted strands and had no pebbles.
pub const known_margins = [(3, 3), (4, -1), (5, -3), (6, 2), (7, 4)]

// The strand with a name such as "AB".
pub fn named(name: Str) -> Strand {
  Strand.between(Int(name[0] - 'A'), Int(name[1] - 'A')) else panic("two different letters")
}

pub fn all_named(names: Str) -> List<Strand> { names.words().map(name => named(name)) }

pub fn shuffled_strands(dot_count: DotCount, seed: Int) -> List<Strand> {
  var strands = all_strands(dot_count), rng = random.new(seed)
  rng.shuffle(edit strands)
  strands
}

pub fn game_after(dot_count: DotCount, names: Str) -> Game {
  var game = Game(dot_count)
  for strand in all_named(names) { _ = game.play(strand) }
  game
}
