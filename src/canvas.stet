// A picture made of characters. Lines are drawn in braille, which has 2 by 4 pixels to a character.

// `code` is the terminal's escape code for the color.
pub table Ink | code: Str {
  plain       | "0"
  yellow      | "0;33"
  magenta     | "0;35"
  bold        | "0;1"
}

pub fn Ink.paint(self, text: Str) -> Text {
  if self is :plain { text } else { "\u{1b}[{@code}m{text}\u{1b}[0m" }
}

// `spacing` is the number of pixels from one that's drawn to the next.
pub table Stroke | spacing: Int {
  solid          | 1
  dotted         | 2
}

// The place of a character.
pub data Spot { column: Int, row: Int }

data Cell { pixels: u8 = 0, label: Char? = none, ink: Ink = :plain }

pub type Canvas { rows: List<List<Cell>> }

const cell_width = 2
const cell_height = 4
const blank_braille: u32 = 0x2800
const braille_bits: [[u8; cell_width]; cell_height] = [[1, 8], [2, 16], [4, 32], [64, 128]]

pub fn Canvas.new(columns: Size, rows: Size) -> Canvas {
  Canvas { rows: List.filled(rows, List.filled(columns, Cell {})) }
}

// A character has one color, so the later line's ink wins where two cross.
pub fn Canvas.line(edit self, from: Spot, to: Spot, stroke: Stroke, ink: Ink) {
  require from != to

  across = (to.column - from.column) * cell_width
  down = (to.row - from.row) * cell_height
  steps = max(across.abs(), down.abs())
  for step in 0..=steps by stroke.spacing {
    x = from.column * cell_width + share(across, step, steps)
    y = from.row * cell_height + cell_height / 2 + share(down, step, steps)
    edit cell = @rows[y / cell_height][x / cell_width]
    cell.pixels |= braille_bits[y % cell_height][x % cell_width]
    cell.ink = ink
  }
}

// That fraction of a distance, to the nearest pixel.
fn share(distance: Int, step: Int, steps: Int) -> Int {
  (2 * distance * step + steps).floor_div(2 * steps)
}

pub fn Canvas.label(edit self, spot: Spot, label: Char) {
  @rows[spot.row][spot.column] = Cell { label, ink: :bold }
}

pub fn Canvas.render(self, in_color: Bool) -> Text {
  var lines = List<Text>()
  for row in @rows {
    lines.push(row.map(cell => cell.render(in_color)).join("").trim_end())
  }

  lines.join("\n")
}

fn Cell.render(self, in_color: Bool) -> Text {
  if in_color { @ink.paint("{@glyph()}") } else { "{@glyph()}" }
}

fn Cell.glyph(self) -> Char {
  if @label is some(label) { return label }
  if @pixels == 0 { return ' ' }
  Char.of(blank_braille + @pixels) else panic("all 256 braille patterns are characters")
}
