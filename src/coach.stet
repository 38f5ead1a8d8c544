// The coach says what moves would lead to, by playing them on copies of the game.
import ./dots { Strand }
import ./game { Cook, Game, Turn, is_turn, played, points }
import ./search

// What a move would claim, and the most that the other cook could claim on the next turn.
pub data Forecast { strand: Strand, claims: Int, risk: Int }

// A move's net is its claim minus its risk.
pub fn Forecast.net(self) -> Int { @claims - @risk }

// No move would score more than this, and unless it's 0, some move would score it.
spec fn is_most_points(game: Game, most: Int) -> Bool {
  most >= 0
    and every strand: Strand {
      if game.refusal(strand) is none { points(game, strand) <= most }
    }
    and (most == 0 or any strand: Strand {
      game.refusal(strand) is none and points(game, strand) == most
    })
}

spec fn Forecast.is_true(self, game: Game) -> Bool {
  @claims == points(game, @strand) and is_most_points(played(game, @strand), @risk)
}

// One for each strand that may be drawn, in alphabetical order.
pub fn forecasts(game: Game) -> List<Forecast> {
  claim result.map(each => each.strand) == game.legal_moves()
  claim every each in result { each.is_true(game) }

  game.legal_moves().map(strand => forecast(game, strand))
}

fn forecast(game: Game, strand: Strand) -> Forecast {
  require game.refusal(strand) is none
  claim result.strand == strand and result.is_true(game)

  Preview { turn, reply } = preview(game, strand)
  risk = if reply is :strongest(next) { next.claimed.size } else { 0 }
  Forecast { strand, claims: turn.claimed.size, risk }
}

// What a move would do, and what could come of it on the next turn.
pub data Preview { turn: Turn, reply: Reply }

pub type Reply = strongest(Turn) | nothing_to_claim | game_over

pub fn preview(game: Game, strand: Strand) -> Preview {
  require game.refusal(strand) is none
  claim is_turn(game, result.turn) and result.turn.strand == strand
  claim (result.reply is :game_over) == played(game, strand).is_over()
  claim match result.reply {
    :strongest(next) => is_strongest(played(game, strand), next)
    :nothing_to_claim | :game_over => is_most_points(played(game, strand), 0)
  }

  (turn, after) = game.suppose(strand)
  reply: Reply = match strongest_turn(after) {
    some(next) => :strongest(next)
    none => if after.is_over() { :game_over } else { :nothing_to_claim }
  }

  Preview { turn, reply }
}

// The turn claims something, no other claims more, and it's the first alphabetically of its equals.
spec fn is_strongest(game: Game, turn: Turn) -> Bool {
  is_turn(game, turn)
    and turn.claimed.size == points(game, turn.strand)
    and turn.claimed.size > 0
    and every other: Strand {
      if game.refusal(other) is none {
        points(game, other) + Int(other.precedes(turn.strand)) <= turn.claimed.size
      }
    }
}

// Returns none if nothing can be claimed.
fn strongest_turn(game: Game) -> Turn? {
  claim if result is some(turn) { is_strongest(game, turn) } else { is_most_points(game, 0) }

  var strongest: Turn? = none, most = 0
  moves = game.legal_moves()
  for at, strand in moves {
    invariant every done in moves[..at] { points(game, done) <= most }
    invariant if strongest is some(best) {
      is_turn(game, best)
        and moves[..at].has(best.strand)
        and most > 0
        and most == best.claimed.size == points(game, best.strand)
        and every done in moves[..at] {
          if done.precedes(best.strand) { points(game, done) < most }
        }
    } else {
      most == 0
    }

    (turn, _) = game.suppose(strand)
    if turn.claimed.size > most {
      most = turn.claimed.size
      strongest = turn
    }
  }

  strongest
}

// How far the coach looks to judge what a move is worth.
pub type Horizon = whole_game | two_turns

pub fn horizon(game: Game) -> Horizon {
  if game.dot_count <= 7 { :whole_game } else { :two_turns }
}

// The sheets on which the coach goes by net. This checks `horizon`, so it mustn't call it.
spec fn is_large_sheet(game: Game) -> Bool { game.dot_count > 7 }

fn worth(game: Game, strand: Strand) -> Int {
  require game.refusal(strand) is none
  claim if is_large_sheet(game) { is_net(game, strand, result) }

  match horizon(game) {
    :whole_game => final_lead(game, strand)
    :two_turns => forecast(game, strand).net()
  }
}

spec fn is_net(game: Game, strand: Strand, net: Int) -> Bool {
  is_most_points(played(game, strand), points(game, strand) - net)
}

// The move scores no more than the limit, or some reply brings it down to that.
spec fn is_held_to(game: Game, strand: Strand, limit: Int) -> Bool {
  after = played(game, strand)
  points(game, strand) <= limit or any reply: Strand {
    after.refusal(reply) is none and points(game, strand) - points(after, reply) <= limit
  }
}

pub data Hint { strand: Strand, worth: Int }

// The move of highest worth, and the first alphabetically of those.
pub fn hint(game: Game) -> Hint {
  require not game.is_over()
  claim game.refusal(result.strand) is none
  claim if is_large_sheet(game) { is_best_net(game, result) }

  match horizon(game) {
    :whole_game => hint_by_final_lead(game)
    :two_turns => hint_by_net(game)
  }
}

fn hint_by_final_lead(game: Game) -> Hint {
  claim game.refusal(result.strand) is none

  candidates = game.legal_moves().map(strand => Hint { strand, worth: final_lead(game, strand) })
  candidates.max_by(candidate => candidate.worth) else panic("a move is left")
}

// How far the mover ends up ahead after this move, with best play.
fn final_lead(game: Game, strand: Strand) -> Int {
  (turn, after) = game.suppose(strand)
  after.score(turn.cook) - after.score(turn.cook.rival()) - search.best_gain(after)
}

fn hint_by_net(game: Game) -> Hint {
  claim game.refusal(result.strand) is none and is_best_net(game, result)

  moves = game.legal_moves()
  var best = Hint { strand: moves[0], worth: forecast(game, moves[0]).net() }
  var replies = copy moves
  for at in 1..moves.size {
    invariant moves[..at].has(best.strand) and is_net(game, best.strand, best.worth)
    invariant every done in 0..at { is_no_better(game, moves[done], best) }

    strand = moves[at]
    if nets_at_most(game, strand, best.worth, edit replies) { continue }

    net = forecast(game, strand).net()
    if net > best.worth { best = Hint { strand, worth: net } }
  }

  best
}

// The hint's worth is its move's net, and no legal move is better.
spec fn is_best_net(game: Game, best: Hint) -> Bool {
  is_net(game, best.strand, best.worth) and every other: Strand {
    if game.refusal(other) is none { is_no_better(game, other, best) }
  }
}

// The move nets no more than the hint's, and less if it's earlier in the alphabet.
spec fn is_no_better(game: Game, strand: Strand, best: Hint) -> Bool {
  is_held_to(game, strand, best.worth - Int(strand.precedes(best.strand)))
}

// Whether a move's claim minus its risk is no more than the limit. One strong reply settles that,
// and it tends to answer the next move too, so it goes to the front of `replies`. Trying every
// reply to every move would hold up a review on 26 dots for seven seconds.
fn nets_at_most(game: Game, strand: Strand, limit: Int, edit replies: List<Strand>) -> Bool {
  claim if result { is_held_to(game, strand, limit) }

  (turn, after) = game.suppose(strand)
  excess = turn.claimed.size - limit
  if excess <= 0 { return true }

  for at in 0..replies.size {
    reply = replies[at]
    if after.refusal(reply) is none and after.suppose(reply).0.claimed.size >= excess {
      replies.swap(0, at)
      return true
    }
  }

  false
}

// A move that was worth less than the hint's.
pub data Misstep { turn_number: Int, cook: Cook, drew: Strand, better: Strand, margin: Int }

// Plays the game again from the start, and asks for a hint before each turn.
pub fn review(game: Game) -> List<Misstep> {
  var replay = Game(game.dot_count), missteps = List<Misstep>()
  for at, drawn in game.drawn {
    best = hint(replay)
    margin = best.worth - worth(replay, drawn.strand)
    (turn, after) = replay.suppose(drawn.strand)
    if margin > 0 {
      missteps.push(Misstep {
        turn_number: at + 1,
        cook: turn.cook,
        drew: turn.strand,
        better: best.strand,
        margin,
      })
    }

    replay = after
  }

  missteps
}
