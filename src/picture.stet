// Draws the sheet. The dots lie on a ring, so that with up to 12 of them, no strand runs through a
// third dot's letter. Their places are only for show, and have no part in judging rigidity.
import math { tau }
import ./canvas { Canvas, Ink, Spot }
import ./dots { Dot, DotCount, letter }
import ./game { Cook, Game }

const left_margin = 2

pub table ink_of(owner: Cook?) -> Ink {
  none         => :plain
  some(:amber) => :yellow
  some(:cocoa) => :magenta
}

// Whether the ring is so crowded that a strand can seem to be joined to a dot that it only passes.
pub fn can_mislead(dot_count: DotCount) -> Bool { dot_count > 12 }

// The ring grows with the number of dots, and the largest just fits in 80 columns.
fn radius(dot_count: DotCount) -> Spot {
  rows = 2 + dot_count / 2
  Spot { column: rows * 5 / 2, row: rows }
}

// The dots go clockwise, with A and B on either side of the top.
fn spot_of(dot: Dot, dot_count: DotCount) -> Spot {
  angle = tau * (F64(dot) - 0.5) / F64(dot_count)
  reach = radius(dot_count)
  Spot {
    column: left_margin + along(reach.column, angle.sin()),
    row: along(reach.row, -angle.cos()),
  }
}

// Scales a coordinate from -1 to 1 so that it goes from 0 to twice the radius.
fn along(reach: Int, coordinate: F64) -> Int {
  reach + ((F64(reach) * coordinate).round().to_int() else panic("a sine is finite"))
}

// Unclaimed strands are dotted, and claimed ones are solid.
pub fn draw(game: Game, in_color: Bool) -> Text {
  reach = radius(game.dot_count)
  var canvas = Canvas(left_margin + 2 * reach.column + 1, 2 * reach.row + 1)

  // The unclaimed strands go first, so that they don't break up the colors of the others.
  for each in game.drawn.sorted_by(drawn => drawn.owner is not none) {
    canvas.line(
      spot_of(each.strand.low, game.dot_count),
      spot_of(each.strand.high, game.dot_count),
      if each.owner is none { :dotted } else { :solid },
      ink_of(each.owner),
    )
  }

  for dot in 0..game.dot_count { canvas.label(spot_of(dot, game.dot_count), letter(dot)) }
  canvas.render(in_color).trim_chars("\n")
}
