// What a cook can type.
import ./dots { Dot, Strand }

pub type Command = draw(Strand) | moves | preview(Strand) | hint | undo | board | help | quit

// Why a line is mistyped.
pub type Typo = unknown | same_dot

const separators = ascii_set(" \t-,")

pub fn parse(line: [u8]) -> Command {
  match line.trim().lower_ascii() {
    "moves" => :moves
    "hint" => :hint
    "undo" => :undo
    "board" | "" => :board
    "help" | "?" => :help
    "quit" | "exit" => :quit
    other => match other.strip_prefix("try ") {
      some(rest) => :preview(parse_strand(rest.trim()))
      none => :draw(parse_strand(other))
    }
  }
}

fn parse_strand(lower_case: [u8]) -> Strand {
  [one, other] = lower_case.filter(byte => not separators.has(byte)) else fail Typo.unknown
  Strand.between(parse_dot(one), parse_dot(other)) else fail Typo.same_dot
}

fn parse_dot(letter: u8) -> Dot { Dot.of(Int(letter) - Int('a')) else fail Typo.unknown }
