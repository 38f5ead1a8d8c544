// What a cook can type.
import ./dots { Dot, Strand }

pub type Command = draw(Strand) | moves | preview(Strand) | hint | undo | board | help | quit

pub type Mistake = unknown | same_dot

const separators = ascii_set(" \t-,")

pub fn parse(line: [u8]) -> Command {
  match line.trim().lower_ascii() {
    "moves" => :moves
    "hint" => :hint
    "undo" => :undo
    "board" | "" => :board
    "help" | "?" => :help
    "quit" | "exit" => :quit
    other => match other.strip_prefix("try ") {
      some(rest) => :preview(parse_strand(rest.trim()))
      none => :draw(parse_strand(other))
    }
  }
}

fn parse_strand(lower_case: [u8]) -> Strand {
  [one, other] = lower_case.filter(byte => not separators.has(byte)) else fail Mistake.unknown
  Strand.between(parse_dot(one), parse_dot(other)) else fail Mistake.same_dot
}

fn parse_dot(letter: u8) -> Dot { Dot.of(Int(letter) - Int('a')) else fail Mistake.unknown }
