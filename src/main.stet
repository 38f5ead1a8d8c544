// The command: it reads the cooks' lines, and prints the referee's.
import cli
import io
import terminal
import ./command
import ./dots { DotCount }
import ./game { Game, Turn }
import ./picture
import ./report

// The Caramel Cage: join dots with strands, and claim each group that you stop from flexing.
data Options {
  dots: DotCount = 8,  // how many dots are on the sheet
}

Options is cli.Cli { dots as "-n --dots" }

// Asks until a strand has been played. Returns none if the cook quits, or the input ends.
fn human_turn(edit game: Game, edit input: io.Reader, in_color: Bool) -> Turn? {
  loop {
    Console.print(report.prompt(game))
    line = try input.read_line()
    typed = command.parse(line) catch mistake {
      Console.print(report.mistake(mistake))
      continue
    }

    match typed {
      :draw(strand) => {
        reason = game.refusal(strand) else return game.play(strand)
        Console.print(report.refusal(game, strand, reason))
      }
      :board => show_board(game, in_color)
      :help => Console.print("\n{report.help}\n")
      :quit => return none
    }
  }
}

fn show_board(game: Game, in_color: Bool) {
  Console.print("\n{picture.draw(game, in_color)}\n\n{report.position(game, in_color)}\n")
}

fn run(options: Options) {
  in_color = terminal.palette(:output) is :ansi16 | :ansi256 | :true_color
  var game = Game(options.dots), input = io.stdin()
  Console.print("THE CARAMEL CAGE\n\n{report.help}")
  show_board(game, in_color)
  while not game.is_over() {
    turn = human_turn(edit game, edit input, in_color) else break
    Console.print(report.turn(turn))
    show_board(game, in_color)
  }

  Console.print(report.ending(game))
}

fn main() -> u8 {
  options = cli.read<Options>("caramel-cage") catch e { return cli.report(e) }
  run(options)
  0
}
