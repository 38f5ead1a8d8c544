import ./dots { all_strands, max_dots }
import ./helpers { game_after }

test "claimed strands are solid, and unclaimed ones are dotted" {
  expect draw(game_after(5, "AB BC AC CD"), in_color: false).lines() == [
    "      A⡤⠤⠤⠤⠤⠤⠤⠤⠤⠤⠤B",
    "       ⠈⠑⠢⢄⡀      ⠈⢆",
    "           ⠈⠑⠢⢄⡀   ⠈⢆",
    "               ⠈⠑⠢⢄⡀⠈⢆",
    "  E                ⠈⠑⡪C",
    "                  ⡀⠄⠁",
    "               ⠄⠂⠁",
    "            D⠂⠁",
  ]
}

test "every size of sheet shows each dot once, within 80 columns" {
  dot_count: DotCount = each(3..=max_dots)
  var game = Game(dot_count)
  for strand in all_strands(dot_count).sorted_by(strand => strand.high) {
    if not game.is_over() { _ = game.play(strand) }
  }

  shown = draw(game, in_color: false)
  for dot in 0..dot_count { expect shown.count("{letter(dot)}") == 1 }
  expect shown.lines().all(line => line.char_count() <= 80)
}

test "a strand takes its owner's color" {
  shown = draw(game_after(5, "AB BC CD AC"), in_color: true)
  expect shown.contains("\u{1b}[0;35m") and not shown.contains("\u{1b}[0;33m")
}
