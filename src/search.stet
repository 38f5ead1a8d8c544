// Chooses a move for the computer, by an alpha-beta search that plays by the referee's own rules.
import random { Rng }
import ./dots { DotSet, Strand, all_strands, max_dots }
import ./game { Game, played, points }

// A strand, and the net number of strands that it wins over the turns that were searched.
data Choice { strand: Strand, gain: Int }

// A strand, the number that it claims at once, and the game after it.
data Trial { strand: Strand, claims: Int, after: Game }

// More than anyone can gain.
const unbeatable = max_dots * max_dots

// Counting trials, and not time, makes a seed give the same game on every machine.
const trials_per_move = 1_000_000

// Given this many turns to look ahead, only the end of the game or of its trials stops a search.
pub const unlimited_turns = Int.max_value()

type Search { strands: List<Strand>, trials_left: Int }
type OutOfTrials {}

// Looks up to `turns` ahead, or as far as its trials last. Ties are broken at random.
pub fn choose(game: Game, turns: Int, edit rng: Rng, trials: Int = trials_per_move) -> Strand {
  require not game.is_over()
  claim game.refusal(result) is none

  var search = Search { strands: all_strands(game.dot_count), trials_left: trials }
  rng.shuffle(edit search.strands)

  // Otherwise each position would try the drawn strands again, in time that no trial counts.
  search.strands.retain(strand => game.refusal(strand) is none)
  turns_left = search.strands.size

  var chosen = search.try_moves(game)[0].strand
  for depth in 2..=min(turns, turns_left) {
    best = search.best(game, depth, -unbeatable, unbeatable) catch OutOfTrials {} { break }
    chosen = best.strand
  }

  chosen
}

// How many more strands the cook to move will go on to claim than their rival, with best play. It
// never gives up, so it only suits a small sheet.
pub fn best_gain(game: Game) -> Int {
  if game.is_over() { return 0 }

  var search = Search { strands: game.legal_moves(), trials_left: Int.max_value() }
  best = search.best(game, search.strands.size, -unbeatable, unbeatable) catch OutOfTrials {} {
    panic("no search has that many trials")
  }

  best.gain
}

// The gain is exact if it's between `floor` and `ceiling`. Outside those, one cook or the other has
// a better move earlier on, so a bound will do.
fn Search.best(edit self, game: Game, depth: Int, floor: Int, ceiling: Int) -> Choice {
  claim if succeeds { game.refusal(result.strand) is none }

  if @trials_left <= 0 { fail OutOfTrials {} }

  trials = @try_moves(game)
  var best = Choice { strand: trials[0].strand, gain: -unbeatable }
  for trial in trials {
    var gain = trial.claims
    if depth > 1 and not trial.after.is_over() {
      gain -= @best(trial.after, depth - 1, gain - ceiling, gain - max(floor, best.gain)).gain
    }

    if gain > best.gain { best = Choice { strand: trial.strand, gain } }
    if gain >= ceiling { break }
  }

  best
}

// Plays one move of each kind. Those that claim the most come first, which prunes the most.
fn Search.try_moves(edit self, game: Game) -> List<Trial> {
  claim every trial in result { game.refusal(trial.strand) is none }

  // What the search counts as a gain is what the cook would really score.
  claim every trial in result { identical(trial.after, played(game, trial.strand)) }
  claim every trial in result { trial.claims == points(game, trial.strand) }

  var trials = List<Trial>()
  for strand in distinct_moves(game, @strands) {
    (turn, after) = game.suppose(strand)
    trials.push(Trial { strand, claims: turn.claimed.size, after })
  }

  @trials_left -= trials.size
  trials.sort_by_int(trial => -trial.claims)
  trials
}

// Moves of one kind lead to the same game, but for the dots' names. All the strands inside a piece
// are alike, and so are dots that lie in the same pieces, which go by the first of them.
type MoveKind = inside(DotSet) | between(Int, Int)

// The first legal move of each kind.
fn distinct_moves(game: Game, strands: [Strand]) -> List<Strand> {
  claim every strand in result { game.refusal(strand) is none }

  pieces_by_dot = List.filled_by(game.dot_count, dot => game.lattice.pieces_at(dot))
  first_alike = pieces_by_dot.map(pieces => pieces_by_dot.find(pieces) else panic("it's listed"))

  var moves = List<Strand>(), kinds = List<MoveKind>()
  for strand in strands {
    (one, other) = (first_alike[strand.low], first_alike[strand.high])
    kind: MoveKind = match pieces_by_dot[strand.low].first_where(piece => piece.has(strand.high)) {
      some(piece) => :inside(piece)
      none => :between(min(one, other), max(one, other))
    }

    if not kinds.has(kind) and game.refusal(strand) is none {
      kinds.push(kind)
      moves.push(strand)
    }
  }

  moves
}
