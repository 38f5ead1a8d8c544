// No review may take more than a few seconds, and each one asks for a hint at every turn. This
// compares the slowest reviews that are known with `moves` on the largest empty sheet, which tries
// every reply to every move and takes about a hundredth of a second.
import /src/coach
import /src/dots { DotCount, Strand, all_strands, max_dots }
import /src/game { Game }
import ./timing

const max_ratio = 300.0  // That's three seconds, and the slowest review takes about one.

fn is_quick(game: Game) -> Bool {
  ratio = timing.ratio(() => { _ = coach.review(game) }, baseline: () => {
    _ = coach.forecasts(Game(max_dots))
  })

  Console.print("{game.dot_count} dots, {game.drawn.size} strands: {ratio.to_fixed(1)} times")
  ratio <= max_ratio
}

// The first dots are joined in pairs, and the rest are made one piece, which is then filled in.
// That makes a long game, in which each of the first moves in the alphabet needs a different reply.
fn paired(dot_count: DotCount, paired_dots: Int) -> Game {
  var game = Game(dot_count)
  for low in 0..paired_dots by 2 { _ = game.play(Strand { low, high: low + 1 }) }

  others = all_strands(dot_count).filter(strand => strand.low >= paired_dots)
  for strand in others.sorted_by(strand => strand.high - strand.low) { _ = game.play(strand) }
  game
}

fn main() -> u8 {
  games = [paired(7, 2), paired(7, 4), paired(26, 2), paired(26, 6), paired(26, 10)]
  if games.count(game => not is_quick(game)) == 0 { 0 } else { 1 }
}
