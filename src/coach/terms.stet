// The terms that the coach's claims are stated in. They check its code, so they stay apart from it.
part of coach

// The sheets on which the coach goes by net. This checks `horizon`, so it mustn't call it.
spec fn is_large_sheet(game: Game) -> Bool { game.dot_count > 7 }

// No move would score more than this, and unless it's 0, some move would score it.
spec fn is_most_points(game: Game, most: Int) -> Bool {
  most >= 0
    and every strand: Strand {
      if game.refusal(strand) is none { points(game, strand) <= most }
    }
    and (most == 0 or any strand: Strand {
      game.refusal(strand) is none and points(game, strand) == most
    })
}

spec fn Forecast.is_true(self, game: Game) -> Bool {
  @claims == points(game, @strand) and is_most_points(played(game, @strand), @risk)
}

// The turn claims something, no other claims more, and it's the first alphabetically of its equals.
spec fn is_strongest(game: Game, turn: Turn) -> Bool {
  is_turn(game, turn)
    and turn.claimed.size == points(game, turn.strand)
    and turn.claimed.size > 0
    and every other: Strand {
      if game.refusal(other) is none {
        points(game, other) + Int(other.precedes(turn.strand)) <= turn.claimed.size
      }
    }
}

spec fn is_net(game: Game, strand: Strand, net: Int) -> Bool {
  is_most_points(played(game, strand), points(game, strand) - net)
}

// The hint's worth is its move's net, and no legal move is better.
spec fn is_best_net(game: Game, best: Hint) -> Bool {
  is_net(game, best.strand, best.worth) and every other: Strand {
    if game.refusal(other) is none { is_no_better(game, other, best) }
  }
}

// The move nets no more than the hint's, and less if it's earlier in the alphabet.
spec fn is_no_better(game: Game, strand: Strand, best: Hint) -> Bool {
  is_held_to(game, strand, best.worth - Int(strand.precedes(best.strand)))
}

// The move scores no more than the limit, or some reply brings it down to that.
spec fn is_held_to(game: Game, strand: Strand, limit: Int) -> Bool {
  after = played(game, strand)
  points(game, strand) <= limit or any reply: Strand {
    after.refusal(reply) is none and points(game, strand) - points(after, reply) <= limit
  }
}
