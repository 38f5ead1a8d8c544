import ./dots { DotCount }
import ./helpers { SmallSheet, known_margins, shuffled_strands }
import ./referee { Referee, Solved }

fn Game.lead(self, cook: Cook) -> Int { @score(cook) - @score(cook.rival()) }

// Checks this position and all that can follow it, except for those whose shape has been seen.
fn check_onward(game: Game, referee: Referee, edit seen: Set<Text>, edit solved: Solved) {
  if game.is_over() or seen.has(referee.shape()) { return }
  seen.add(referee.shape())

  best = hint(game)
  expect (best.strand, best.worth) == referee.best_move(edit solved)
  for strand in referee.legal() {
    expect worth(game, strand) == referee.worth_of(strand, edit solved)
    check_onward(game.suppose(strand).1, referee.after(strand), edit seen, edit solved)
  }
}

test "in every position on up to 7 dots, each move's worth is what trying every line gives" {
  set_time_limit(120s)
  dot_count = each(3..=7)
  var seen = Set<Text>(), solved = Solved()
  check_onward(Game(dot_count), Referee(dot_count), edit seen, edit solved)
}

// The least that the cook can end up leading by if they follow every hint, whatever the rival does.
fn worst_finish(game: Game, cook: Cook) -> Int {
  if game.is_over() { return game.lead(cook) }

  finishes = followed_moves(game, cook).map(strand => worst_finish(game.suppose(strand).1, cook))
  finishes.min() else panic("a move is left")
}

fn followed_moves(game: Game, cook: Cook) -> List<Strand> {
  if game.to_move == cook { [hint(game).strand] } else { game.legal_moves() }
}

test "following every hint ends as well as the first said, against every line of play" (
  dot_count: SmallSheet,
  seed: Int,
) {
  var game = Game(dot_count)
  for strand in shuffled_strands(dot_count, seed) {
    if game.is_over() { break }
    if game.drawn.size >= 2 * dot_count - 8 {
      expect worst_finish(game, game.to_move) == hint(game).worth
    }

    _ = game.play(strand)
  }
}

// The same as `worst_finish`, but it remembers what each shape adds to the lead, which makes it
// quick enough to start from an empty sheet.
fn worst_finish_by_shape(game: Game, referee: Referee, cook: Cook, edit gains: Solved) -> Int {
  if game.is_over() { return game.lead(cook) }
  if gains.get(referee.shape()) is some(gain) { return game.lead(cook) + gain }

  finishes = followed_moves(game, cook).map(strand => {
    worst_finish_by_shape(game.suppose(strand).1, referee.after(strand), cook, edit gains)
  })

  worst = finishes.min() else panic("a move is left")
  gains[referee.shape()] = worst - game.lead(cook)
  worst
}

test "following every hint from the start gives the known margin, whatever the other cook does" {
  set_time_limit(120s)
  (dot_count, margin) = each(known_margins)
  (cook, promised) = each((Cook.amber, margin), (Cook.cocoa, -margin))
  var gains = Solved()
  expect worst_finish_by_shape(Game(dot_count), Referee(dot_count), cook, edit gains) == promised
}

test "on a large sheet, the hint is the first of the moves with the best forecast" (
  dot_count: DotCount,
  seed: Int,
) {
  var game = Game(max(dot_count, 8))
  for at, strand in shuffled_strands(game.dot_count, seed) {
    if game.is_over() { break }
    if at % 8 == seed.floor_mod(8) {
      best = forecasts(game).sorted_by(each => -each.net())[0]
      expect hint(game) == Hint { strand: best.strand, worth: best.net() }
    }

    _ = game.play(strand)
  }
}
