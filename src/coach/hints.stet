// What a move is worth, and which is worth most.
part of coach

// How far the coach looks to judge what a move is worth.
pub type Horizon = whole_game | two_turns

pub fn horizon(game: Game) -> Horizon {
  if game.dot_count <= 7 { :whole_game } else { :two_turns }
}

pub data Hint { strand: Strand, worth: Int }

// The move of highest worth, and the first alphabetically of those.
pub fn hint(game: Game) -> Hint {
  require not game.is_over()
  claim game.refusal(result.strand) is none
  claim if is_large_sheet(game) { is_best_net(game, result) }

  match horizon(game) {
    :whole_game => hint_by_final_lead(game)
    :two_turns => hint_by_net(game)
  }
}

// The mover's final lead with best play, or on a large sheet, the move's net.
fn worth(game: Game, strand: Strand) -> Int {
  require game.refusal(strand) is none
  claim if is_large_sheet(game) { is_net(game, strand, result) }

  match horizon(game) {
    :whole_game => final_lead(game, strand)
    :two_turns => forecast(game, strand).net()
  }
}

fn hint_by_final_lead(game: Game) -> Hint {
  claim game.refusal(result.strand) is none

  candidates = game.legal_moves().map(strand => Hint { strand, worth: final_lead(game, strand) })
  candidates.max_by(candidate => candidate.worth) else panic("a move is left")
}

// How far the mover ends up ahead after this move, with best play.
fn final_lead(game: Game, strand: Strand) -> Int {
  (turn, after) = game.suppose(strand)
  after.score(turn.cook) - after.score(turn.cook.rival()) - search.best_gain(after)
}

fn hint_by_net(game: Game) -> Hint {
  claim game.refusal(result.strand) is none and is_best_net(game, result)

  moves = game.legal_moves()
  var best = Hint { strand: moves[0], worth: forecast(game, moves[0]).net() }
  var replies = copy moves
  for at in 1..moves.size {
    invariant moves[..at].has(best.strand) and is_net(game, best.strand, best.worth)
    invariant every done in 0..at { is_no_better(game, moves[done], best) }

    strand = moves[at]
    if nets_at_most(game, strand, best.worth, edit replies) { continue }

    net = forecast(game, strand).net()
    if net > best.worth { best = Hint { strand, worth: net } }
  }

  best
}

// Whether a move's claim minus its risk is no more than the limit. One strong reply settles that,
// and it tends to answer the next move too, so it goes to the front of `replies`. Trying every
// reply to every move would hold up a review on 26 dots for seven seconds.
fn nets_at_most(game: Game, strand: Strand, limit: Int, edit replies: List<Strand>) -> Bool {
  claim if result { is_held_to(game, strand, limit) }

  (turn, after) = game.suppose(strand)
  excess = turn.claimed.size - limit
  if excess <= 0 { return true }

  for at in 0..replies.size {
    reply = replies[at]
    if after.refusal(reply) is none and after.suppose(reply).0.claimed.size >= excess {
      replies.swap(0, at)
      return true
    }
  }

  false
}
