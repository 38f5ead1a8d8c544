// The coach says what moves would lead to, by playing them on copies of the game.
import ./dots { Strand, all_strands }
import ./game { Game, Turn }

// What a move would claim, and the most that the other cook could claim on the next turn.
pub data Forecast { strand: Strand, claims: Int, risk: Int }

pub fn Forecast.net(self) -> Int { @claims - @risk }

// One for each strand that may be drawn, in alphabetical order.
pub fn forecasts(game: Game) -> List<Forecast> {
  legal_moves(game).map(strand => forecast(game, strand))
}

fn forecast(game: Game, strand: Strand) -> Forecast {
  (turn, after) = suppose(game, strand)
  risk = if strongest_turn(after) is some(reply) { reply.claimed.size } else { 0 }
  Forecast { strand, claims: turn.claimed.size, risk }
}

// The turn that claims most, and the first alphabetically of those. It's none if nothing can be
// claimed.
fn strongest_turn(game: Game) -> Turn? {
  var strongest: Turn? = none, most = 0
  for strand in legal_moves(game) {
    (turn, _) = suppose(game, strand)
    if turn.claimed.size > most {
      most = turn.claimed.size
      strongest = turn
    }
  }

  strongest
}

// These are in alphabetical order.
fn legal_moves(game: Game) -> List<Strand> {
  all_strands(game.dot_count).filter(strand => game.refusal(strand) is none)
}

// The turn that a legal move would be, and the game after it.
fn suppose(game: Game, strand: Strand) -> (Turn, Game) {
  var after = copy game
  turn = after.play(strand) catch _ { panic("the referee allowed this move") }
  (turn, after)
}
