import ./dots { Strand, all_strands, max_dots }
import ./helpers { game_after }
import ./report

test "claimed strands are solid, and unclaimed ones are dotted" {
  expect draw(game_after(5, "AB BC AC CD"), in_color: false).lines() == [
    "      A⡤⠤⠤⠤⠤⠤⠤⠤⠤⠤⠤B",
    "       ⠈⠑⠢⢄⡀      ⠈⢆",
    "           ⠈⠑⠢⢄⡀   ⠈⢆",
    "               ⠈⠑⠢⢄⡀⠈⢆",
    "  E                ⠈⠑⡪C",
    "                  ⡀⠄⠁",
    "               ⠄⠂⠁",
    "            D⠂⠁",
  ]
}

test "every size of sheet shows each dot once, within 80 columns" {
  dot_count: DotCount = each(3..=max_dots)
  var game = Game(dot_count)
  for strand in all_strands(dot_count).sorted_by(strand => strand.high) {
    if not game.is_over() { _ = game.play(strand) }
  }

  shown = draw(game, in_color: false)
  for dot in 0..dot_count { expect shown.count("{letter(dot)}") == 1 }
  expect shown.lines().all(line => line.char_count() <= 80)
}

// Whether the strand's line enters the place of another dot's letter, and so seems to be joined to
// it.
fn runs_through_a_dot(strand: Strand, dot_count: DotCount) -> Bool {
  var canvas = Canvas(80, 40)
  canvas.line(spot_of(strand.low, dot_count), spot_of(strand.high, dot_count), :solid, :plain)
  rows = canvas.render(in_color: false).split('\n').map(row => row.char_list())
  for dot in 0..dot_count {
    spot = spot_of(dot, dot_count)
    is_inked = rows[spot.row].get(spot.column) is some(glyph) and glyph != ' '
    if is_inked and not strand.ends().has(dot) { return true }
  }

  false
}

test "on any sheet where a strand can run through a third dot, the help warns of the picture" {
  dot_count: DotCount = each(3..=max_dots)
  if all_strands(dot_count).any(strand => runs_through_a_dot(strand, dot_count)) {
    expect report.help(dot_count).contains("the picture can mislead")
  }
}

test "a strand takes its owner's color" {
  shown = draw(game_after(5, "AB BC CD AC"), in_color: true)
  expect shown.contains("\u{1b}[0;35m") and not shown.contains("\u{1b}[0;33m")
}
