// The command: it reads the cooks' lines, and prints the referee's.
import cli
import io
import random
import system { Stdout }
import terminal
import ./coach
import ./command
import ./dots { DotCount, Strand }
import ./duel { Duel }
import ./picture
import ./report
import ./search

// In a pipe or a file, what's printed is held back until it's flushed, and is lost if the program
// is stopped. So nothing is held back when the computer, a hint or the review starts to think.
claim before search.choose(_, _, _, _) { is_all_delivered() }
claim before coach.hint(_) { is_all_delivered() }
claim before coach.review(_) { is_all_delivered() }

spec fn is_all_delivered() -> Bool {
  after Console.print(_) returned _ { Stdout.flush called }
}

type Player = human | apprentice | chef | master

// The comments on `Options` and its fields are the text of `--help`, so rewording one changes what
// the program prints. The blank line keeps this comment out of it.

// The Caramel Cage: join dots with strands, and claim each group that you stop from flexing.
data Options {
  dots: DotCount = 7,      // how many dots are on the sheet
  amber: Player = :human,  // who moves first
  cocoa: Player = :chef,   // who moves second
  seed: u64?,              // makes the computer's choices repeatable
  review: Bool,            // after the game, list the moves that could have been better
}

Options is cli.Cli { dots as "-n --dots", amber as "--amber", cocoa as "--cocoa" }

type Session { options: Options, duel: Duel, input: io.Reader, in_color: Bool }

type Action = draw(Strand) | think(turns: Int) | undo

fn Session.new(take options: Options) -> Session {
  Session {
    options,
    duel: Duel(options.dots, random.new(options.seed else Random.bytes(8).load_le64(0))),
    input: io.stdin(),
    in_color: terminal.palette(:output) is :ansi16 | :ansi256 | :true_color,
  }
}

fn Session.introduce(self) {
  Console.print(
    "THE CARAMEL CAGE: Amber ({@options.amber.name}) against Cocoa ({@options.cocoa.name})"
  )
  Console.print("\n{report.help(@options.dots)}")
  @show_board()
}

// Plays until the sheet is rigid, or a person leaves.
fn Session.play(edit self) {
  while not @duel.game.is_over() {
    player = if @duel.game.to_move is :amber { @options.amber } else { @options.cocoa }
    action = @next_action(player) else break
    match action {
      :draw(strand) => @draw(strand)
      :think(turns) => @think(turns)
      :undo => @undo()
    }
  }

  Console.print(report.ending(@duel.game))
}

// Returns none if a person quits, or the input ends.
fn Session.next_action(edit self, player: Player) -> Action? {
  // Nothing that's typed changes the game, until it's undo or a strand that the referee accepts.
  claim identical(@duel, old @duel)
  claim if succeeds and result is some(:draw(strand)) { @duel.game.refusal(strand) is none }

  match player {
    :human => @ask()
    :apprentice => :think(turns: 1)
    :chef => :think(turns: 2)
    :master => :think(turns: search.unlimited_turns)
  }
}

// Asks until the cook names a strand that may be drawn, or types undo.
fn Session.ask(edit self) -> Action? {
  // Asking the coach changes neither the game nor what a seeded computer goes on to choose.
  claim identical(@duel, old @duel)

  game = @duel.game
  loop {
    Console.print(report.prompt(game))
    line = try @input.read_line()
    typed = command.parse(line) catch typo {
      Console.print(report.typo(typo))
      continue
    }

    match typed {
      :draw(strand) | :preview(strand) if game.refusal(strand) is some(reason) =>
        Console.print(report.refusal(game, strand, reason))
      :draw(strand) => return :draw(strand)
      :moves => Console.print(report.moves(game.to_move, coach.forecasts(game)))
      :preview(strand) => Console.print(report.preview(coach.preview(game, strand)))
      :hint => {
        deliver_output()
        Console.print(report.hint(game, coach.hint(game)))
      }
      :undo => return :undo
      :board => @show_board()
      :help => Console.print("\n{report.help(game.dot_count)}\n")
      :quit => return none
    }
  }
}

fn Session.draw(edit self, strand: Strand) {
  Console.print(report.turn(@duel.draw(strand)))
  @show_board()
}

fn Session.think(edit self, turns: Int) {
  require not @duel.game.is_over()

  deliver_output()
  Console.print(report.turn(@duel.think(turns)))
  @show_board()
}

fn Session.undo(edit self) {
  undone = @duel.undo() catch reason {
    Console.print(report.undo_refusal(reason))
    return
  }

  Console.print(report.take_back(undone))
  @show_board()
}

fn Session.review(self) {
  deliver_output()
  Console.print("\n{report.review(@duel.game, coach.review(@duel.game))}")
}

fn Session.show_board(self) {
  game = @duel.game
  Console.print("\n{picture.draw(game, @in_color)}\n\n{report.position(game, @in_color)}\n")
}

// A failure needs no handling here, since the runtime reports lost output in the exit code.
fn deliver_output() { _ = Stdout.flush() }

fn run(options: Options) {
  // A game prints in just the one way that `is_all_delivered` knows of.
  claim never uses Console.print except [Console.print]

  var session = Session(options)
  session.introduce()
  session.play()
  if options.review { session.review() }
}

fn main() -> u8 {
  options = cli.read<Options>("caramel-cage") catch e { return cli.report(e) }
  run(options)
  0
}
