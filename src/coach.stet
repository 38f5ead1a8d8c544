// The coach says what moves would lead to, by playing them on copies of the game.
import ./dots { Strand, all_strands }
import ./game { Game, Turn }

// What a move would claim, and the most that the other cook could claim on the next turn.
pub data Forecast { strand: Strand, claims: Int, risk: Int }

pub fn Forecast.net(self) -> Int { @claims - @risk }

// One for each strand that may be drawn, in alphabetical order.
pub fn forecasts(game: Game) -> List<Forecast> {
  legal_moves(game).map(strand => forecast(game, strand))
}

fn forecast(game: Game, strand: Strand) -> Forecast {
  Preview { turn, reply } = preview(game, strand)
  risk = if reply is :strongest(next) { next.claimed.size } else { 0 }
  Forecast { strand, claims: turn.claimed.size, risk }
}

// What a move would do, and what could come of it on the next turn.
pub data Preview { turn: Turn, reply: Reply }

pub type Reply = strongest(Turn) | nothing_to_claim | game_over

pub fn preview(game: Game, strand: Strand) -> Preview {
  require game.refusal(strand) is none

  (turn, after) = suppose(game, strand)
  reply: Reply = match strongest_turn(after) {
    some(next) => :strongest(next)
    none => if after.is_over() { :game_over } else { :nothing_to_claim }
  }

  Preview { turn, reply }
}

// The turn that claims most, and the first alphabetically of those. It's none if nothing can be
// claimed.
fn strongest_turn(game: Game) -> Turn? {
  var strongest: Turn? = none, most = 0
  for strand in legal_moves(game) {
    (turn, _) = suppose(game, strand)
    if turn.claimed.size > most {
      most = turn.claimed.size
      strongest = turn
    }
  }

  strongest
}

// These are in alphabetical order.
fn legal_moves(game: Game) -> List<Strand> {
  all_strands(game.dot_count).filter(strand => game.refusal(strand) is none)
}

// The turn that a legal move would be, and the game after it.
fn suppose(game: Game, strand: Strand) -> (Turn, Game) {
  var after = copy game
  turn = after.play(strand) catch _ { panic("the referee allowed this move") }
  (turn, after)
}
