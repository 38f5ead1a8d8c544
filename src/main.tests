// Helpers for running the real main on a simulated machine. The tests that do so are in scenes/,
// with a file for each subject.
import server/scenarios { run_command }
import ./referee { Referee, Solved, letters_of }

pub fn with_program(scene: fn()) { scenarios.run(main, autostart: false, scene) }

// What a run that ends normally prints. Here and in the other helpers, the input is just what's
// typed, with its newlines.
pub fn transcript(arguments: Str, input: [u8]) -> Text {
  ran = run_command(arguments, input: input)
  expect ran.exit_code == 0 and ran.stderr == ""
  ran.stdout
}

// The lines that follow the title and the help, with long lists unwrapped and no pictures.
pub fn spoken_lines(output: Str) -> List<Text> {
  lines = output.replace("\n" + " ".repeat(14), " ").lines().map(line => "{line}")
  first_picture = lines.find_where(line => not line.is_empty() and not has_words(line))
    else panic("a game opens with its sheet")
  lines[first_picture..].filter(has_words)
}

// A picture has no lower-case letters, and none of the plus signs that begin the rows of `moves`.
fn has_words(line: Str) -> Bool { line != line.upper_ascii() or line.contains("+") }

// All that's printed between the last two prompts.
pub fn last_answer(arguments: Str, input: Str) -> Text {
  lines = transcript("--cocoa human {arguments}", input).lines().map(line => "{line}")
  answers = lines.split_where(line => line.contains(", join two dots from A to "))
  answers[answers.size - 2].join("\n")
}

pub type LineKind = draw | moves | preview | hint | undo

// Two people type random lines until the game ends, and all that the program says has to be what
// the plain referee does. Each line's kind is drawn from `kinds`, so a repeated one comes up more.
pub fn check_every_word(
  dot_count: DotCount,
  seed: Int,
  kinds: [LineKind],
  has_review: Bool = false,
) {
  var referee = Referee(dot_count), solved = Solved(), rng = random.new(seed), input = ""
  while not referee.is_done() {
    // Some of these are off the sheet, are already drawn, or name one dot twice.
    letters = min(dot_count + 1, 26)
    (one, other) = (rng.below(letters), rng.below(letters))
    match kinds[rng.below(kinds.size)] {
      :draw => {
        input.add("{letters_of([one, other])}\n")
        referee.hear(one, other)
      }
      :moves => {
        input.add("moves\n")
        referee.hear_moves()
      }
      :preview => {
        input.add("try {letters_of([one, other])}\n")
        referee.hear_try(one, other)
      }
      :hint => {
        input.add("hint\n")
        referee.hear_hint(edit solved)
      }
      :undo => {
        input.add("undo\n")
        referee.hear_undo()
      }
    }
  }

  if has_review { referee.give_review(edit solved) }
  arguments = "--dots {dot_count} --cocoa human" + if has_review { " --review" } else { "" }
  with_program(() => {
    expect spoken_lines(transcript(arguments, input)) == referee.said
  })
}
