// What a move and the reply to it would claim, for `moves` and `try`.
part of coach

// What a move would claim, and the most that the other cook could claim on the next turn.
pub data Forecast { strand: Strand, claims: Int, risk: Int }

// A move's net is its claim minus its risk.
pub fn Forecast.net(self) -> Int { @claims - @risk }

// One for each strand that may be drawn, in alphabetical order.
pub fn forecasts(game: Game) -> List<Forecast> {
  claim result.map(each => each.strand) == game.legal_moves()
  claim every each in result { each.is_true(game) }

  game.legal_moves().map(strand => forecast(game, strand))
}

fn forecast(game: Game, strand: Strand) -> Forecast {
  require game.refusal(strand) is none
  claim result.strand == strand and result.is_true(game)

  Preview { turn, reply } = preview(game, strand)
  risk = if reply is :strongest(next) { next.claimed.size } else { 0 }
  Forecast { strand, claims: turn.claimed.size, risk }
}

// What a move would do, and what could come of it on the next turn.
pub data Preview { turn: Turn, reply: Reply }

pub type Reply = strongest(Turn) | nothing_to_claim | game_over

pub fn preview(game: Game, strand: Strand) -> Preview {
  require game.refusal(strand) is none
  claim is_turn(game, result.turn) and result.turn.strand == strand
  claim (result.reply is :game_over) == played(game, strand).is_over()
  claim match result.reply {
    :strongest(next) => is_strongest(played(game, strand), next)
    :nothing_to_claim | :game_over => is_most_points(played(game, strand), 0)
  }

  (turn, after) = game.suppose(strand)
  reply: Reply = match strongest_turn(after) {
    some(next) => :strongest(next)
    none => if after.is_over() { :game_over } else { :nothing_to_claim }
  }

  Preview { turn, reply }
}

// Returns none if nothing can be claimed.
fn strongest_turn(game: Game) -> Turn? {
  claim if result is some(turn) { is_strongest(game, turn) } else { is_most_points(game, 0) }

  var strongest: Turn? = none, most = 0
  moves = game.legal_moves()
  for at, strand in moves {
    invariant every done in moves[..at] { points(game, done) <= most }
    invariant if strongest is some(best) {
      is_turn(game, best)
        and moves[..at].has(best.strand)
        and most > 0
        and most == best.claimed.size == points(game, best.strand)
        and every done in moves[..at] {
          if done.precedes(best.strand) { points(game, done) < most }
        }
    } else {
      most == 0
    }

    (turn, _) = game.suppose(strand)
    if turn.claimed.size > most {
      most = turn.claimed.size
      strongest = turn
    }
  }

  strongest
}
