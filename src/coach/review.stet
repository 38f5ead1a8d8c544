// Which moves of a game were worth less than the hint.
part of coach

// A move that was worth less than the hint's. On a large sheet, it only looks like a mistake.
pub data Mistake { turn_number: Int, cook: Cook, drew: Strand, better: Strand, margin: Int }

// Plays the game again from the start, and asks for a hint before each turn.
pub fn review(game: Game) -> List<Mistake> {
  var replay = Game(game.dot_count), mistakes = List<Mistake>()
  for at, drawn in game.drawn {
    best = hint(replay)
    margin = best.worth - worth(replay, drawn.strand)
    (turn, after) = replay.suppose(drawn.strand)
    if margin > 0 {
      mistakes.push(Mistake {
        turn_number: at + 1,
        cook: turn.cook,
        drew: turn.strand,
        better: best.strand,
        margin,
      })
    }

    replay = after
  }

  mistakes
}
