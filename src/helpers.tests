import random
import ./dots { DotCount, Strand, all_strands }
import ./game { Game }

// The strand with a name such as "AB".
pub fn named(name: Str) -> Strand {
  Strand.between(Int(name[0] - 'A'), Int(name[1] - 'A')) else panic("two different letters")
}

pub fn all_named(names: Str) -> List<Strand> { names.words().map(name => named(name)) }

pub fn shuffled_strands(dot_count: DotCount, seed: Int) -> List<Strand> {
  var strands = all_strands(dot_count), rng = random.new(seed)
  rng.shuffle(edit strands)
  strands
}

pub fn game_after(dot_count: DotCount, names: Str) -> Game {
  var game = Game(dot_count)
  for strand in all_named(names) { _ = game.play(strand) }
  game
}
