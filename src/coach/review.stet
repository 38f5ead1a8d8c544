// Which moves of a game were worth less than the hint.
part of coach

// A move that was worth less than the hint's.
pub data Misstep { turn_number: Int, cook: Cook, drew: Strand, better: Strand, margin: Int }

// Plays the game again from the start, and asks for a hint before each turn.
pub fn review(game: Game) -> List<Misstep> {
  var replay = Game(game.dot_count), missteps = List<Misstep>()
  for at, drawn in game.drawn {
    best = hint(replay)
    margin = best.worth - worth(replay, drawn.strand)
    (turn, after) = replay.suppose(drawn.strand)
    if margin > 0 {
      missteps.push(Misstep {
        turn_number: at + 1,
        cook: turn.cook,
        drew: turn.strand,
        better: best.strand,
        margin,
      })
    }

    replay = after
  }

  missteps
}
