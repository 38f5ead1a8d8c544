import ./helpers { SmallSheet, game_after, known_margins, named, shuffled_strands }

// What a move gains, found by trying every line of play with nothing skipped.
fn plain_gain(game: Game, strand: Strand, depth: Int) -> Int {
  var after = copy game
  claims = after.play(strand).claimed.size
  if depth == 1 { claims } else { claims - plain_best(after, depth - 1) }
}

fn plain_best(game: Game, depth: Int) -> Int {
  legal = all_strands(game.dot_count).filter(strand => game.refusal(strand) is none)
  legal.map(strand => plain_gain(game, strand, depth)).max() else 0
}

type Depth = Int where 1 <= it <= 3

test "the search finds as good a move as trying everything does" (
  dot_count: SmallSheet,
  depth: Depth,
  seed: Int,
) {
  var game = Game(dot_count), rng = random.new(seed)
  for strand in shuffled_strands(dot_count, seed) {
    if game.is_over() { break }
    expect plain_gain(game, choose(game, depth, edit rng), depth) == plain_best(game, depth)
    _ = game.play(strand)
  }
}

test "it plays an ending perfectly" {
  seed = each(0..10)
  var game = Game(6), rng = random.new(seed)
  for strand in shuffled_strands(6, seed)[..6] { _ = game.play(strand) }
  chosen = choose(game, unlimited_turns, edit rng)

  // The plain search has a depth of its own, which no game can outlast.
  depth = all_strands(6).size
  expect plain_gain(game, chosen, depth) == plain_best(game, depth)
}

test "looking two turns ahead finds the only harmless move" (seed: Int) {
  var rng = random.new(seed)
  expect choose(game_after(6, "AB CD"), 2, edit rng) == named("EF")
}

test "a search that runs out of trials still plays legal moves to the end" {
  var game = Game(each(3, 8, 26)), rng = random.new(1)
  trials = each(0, 500)
  while not game.is_over() {
    strand = choose(game, unlimited_turns, edit rng, trials)
    expect game.refusal(strand) is none
    _ = game.play(strand)
  }
}

test "best play on both sides gives Amber the known margin" {
  set_time_limit(120s)
  (dot_count, margin) = each(known_margins)
  var game = Game(dot_count), rng = random.new(1)
  while not game.is_over() { _ = game.play(choose(game, unlimited_turns, edit rng)) }
  expect game.score(:amber) - game.score(:cocoa) == margin
}
