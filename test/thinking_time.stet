// The master stops after a count of trials, so it's only as quick as its slowest trials are. This
// compares them with those of the opening move.
import random
import /src/dots { DotCount, all_strands, max_dots }
import /src/game { Game }
import /src/search
import ./timing

// Each trial copies the game, which makes the last ones about four times as slow as the first.
const max_slowdown = 7.0

fn think(game: Game) {
  var rng = random.new(1)
  _ = search.choose(game, search.unlimited_turns, edit rng, trials: 10_000)
}

fn is_quick(game: Game) -> Bool {
  opening = Game(game.dot_count)
  slowdown = timing.ratio(() => think(game), baseline: () => think(opening))
  Console.print("{game.dot_count} dots, {game.drawn.size} strands: {slowdown.to_fixed(1)} times")
  slowdown <= max_slowdown
}

// The sheet with all the strands among its first few dots.
fn crowded(full_dots: Int) -> Game {
  var game = Game(max_dots)
  for strand in all_strands(max_dots) {
    if strand.high < full_dots { _ = game.play(strand) }
  }

  game
}

// Positions from all through a game between two chefs.
fn stages(dot_count: DotCount, seed: Int) -> List<Game> {
  var game = Game(dot_count), rng = random.new(seed), games = List<Game>()
  while not game.is_over() {
    if game.drawn.size % 20 == 0 { games.push(game) }
    _ = game.play(search.choose(game, 2, edit rng))
  }

  games
}

fn main() -> u8 {
  var games = List<Game>()
  for full_dots in 4..max_dots by 4 { games.push(crowded(full_dots)) }
  for dot_count in [7, 12, 18, 26] { games.append(stages(dot_count, seed: 1)) }
  if games.count(game => not is_quick(game)) == 0 { 0 } else { 1 }
}
