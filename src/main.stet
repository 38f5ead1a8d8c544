// The command: it reads the cooks' lines, and prints the referee's.
import cli
import io
import random
import system { Stdout }
import terminal
import ./coach
import ./command
import ./dots { DotCount, Strand }
import ./duel { Duel }
import ./picture
import ./report
import ./search

// In a pipe or a file, what's printed is held back until it's flushed, and is lost if the program
// is stopped. So nothing is held back when the computer, a hint or the review starts to think.
claim before search.choose(_, _, _, _) { is_all_delivered() }
claim before coach.hint(_) { is_all_delivered() }
claim before coach.review(_) { is_all_delivered() }

spec fn is_all_delivered() -> Bool {
  after Console.print(_) returned _ { Stdout.flush called }
}

type Player = human | apprentice | chef | master

// The Caramel Cage: join dots with strands, and claim each group that you stop from flexing.
data Options {
  dots: DotCount = 7,      // how many dots are on the sheet
  amber: Player = :human,  // who moves first
  cocoa: Player = :chef,   // who moves second
  seed: u64?,              // makes the computer's choices repeatable
  review: Bool,            // after the game, list the moves that could have been better
}

Options is cli.Cli { dots as "-n --dots", amber as "--amber", cocoa as "--cocoa" }

type Session { duel: Duel, input: io.Reader, in_color: Bool }

type Action = draw(Strand) | think(turns: Int) | undo

// Returns none if a person quits, or the input ends.
fn Session.next_action(edit self, player: Player) -> Action? {
  // Nothing that's typed changes the game, until it's undo or a strand that the referee accepts.
  claim identical(@duel, old @duel)
  claim if succeeds and result is some(:draw(strand)) { @duel.game.refusal(strand) is none }

  match player {
    :human => @ask()
    :apprentice => :think(turns: 1)
    :chef => :think(turns: 2)
    :master => :think(turns: search.unlimited_turns)
  }
}

// Asks until the cook names a strand that may be drawn, or types undo.
fn Session.ask(edit self) -> Action? {
  // Asking the coach changes neither the game nor what a seeded computer goes on to choose.
  claim identical(@duel, old @duel)

  game = @duel.game
  loop {
    Console.print(report.prompt(game))
    line = try @input.read_line()
    typed = command.parse(line) catch typo {
      Console.print(report.typo(typo))
      continue
    }

    match typed {
      :draw(strand) => {
        reason = game.refusal(strand) else return :draw(strand)
        Console.print(report.refusal(game, strand, reason))
      }
      :moves => Console.print(report.moves(game.to_move, coach.forecasts(game)))
      :preview(strand) => Console.print(match game.refusal(strand) {
        some(reason) => report.refusal(game, strand, reason)
        none => report.preview(coach.preview(game, strand))
      })
      :hint => {
        deliver_output()
        Console.print(report.hint(game, coach.hint(game)))
      }
      :undo => return :undo
      :board => @show_board()
      :help => Console.print("\n{report.help(game.dot_count)}\n")
      :quit => return none
    }
  }
}

fn Session.show_board(self) {
  game = @duel.game
  Console.print("\n{picture.draw(game, @in_color)}\n\n{report.position(game, @in_color)}\n")
}

// A failure needs no handling here, since the runtime reports lost output in the exit code.
fn deliver_output() { _ = Stdout.flush() }

fn run(options: Options) {
  // A game prints in just the one way that `is_all_delivered` knows of.
  claim never uses Console.print except [Console.print]

  var session = Session {
    duel: Duel(options.dots, random.new(options.seed else Random.bytes(8).load_le64(0))),
    input: io.stdin(),
    in_color: terminal.palette(:output) is :ansi16 | :ansi256 | :true_color,
  }

  Console.print(
    "THE CARAMEL CAGE: Amber ({options.amber.name}) against Cocoa ({options.cocoa.name})"
  )
  Console.print("\n{report.help(options.dots)}")
  session.show_board()
  while not session.duel.game.is_over() {
    player = if session.duel.game.to_move is :amber { options.amber } else { options.cocoa }
    action = session.next_action(player) else break
    Console.print(match action {
      :draw(strand) => report.turn(session.duel.draw(strand))
      :think(turns) => {
        deliver_output()
        report.turn(session.duel.think(turns))
      }
      :undo => {
        undone = session.duel.undo() catch reason {
          Console.print(report.undo_refusal(reason))
          continue
        }

        report.take_back(undone)
      }
    })

    session.show_board()
  }

  Console.print(report.ending(session.duel.game))
  if options.review {
    deliver_output()
    Console.print("\n{report.review(session.duel.game, coach.review(session.duel.game))}")
  }
}

fn main() -> u8 {
  options = cli.read<Options>("caramel-cage") catch e { return cli.report(e) }
  run(options)
  0
}
