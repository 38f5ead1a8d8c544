// Asking the coach for `moves`, `try` and `hint`.
import server/scenarios
import ../helpers { shuffled_strands }
import ../main { LineKind, check_every_word, last_answer, spoken_lines, transcript, with_program }

// The plain referee is slow as a coach. These sheets have both ways of working out a move's worth.
type CoachedSheet = Int where 3 <= it <= 9

// What's printed of the game itself, once the prompts and the coach's answers are left out.
fn without_coaching(output: Str) -> List<Text> {
  answers = ["Amber, ", "Cocoa, ", "What ", "  +", "  Harmless", "Suppose ", "That would", "Hint: "]
  spoken_lines(output).filter(line => {
    not (answers.any(start => line.starts_with(start))
      or line.ends_with("would have nothing to claim.")
      or line.ends_with("has already been drawn."))
  })
}

test "moves lists what each strand claims and gives away" with scenarios {
  (dot_count, input, rows) = each(
    (3, "ab\nbc\nmoves", "  +3 -0       AC"),
    (5, "ab\ncd\nmoves", "  +0 -3       AC AD AE BC BD BE CE DE"),
    (5, "ab\ncd\nbc\nMOVES", "  +3 -2       AC BD\n  +0 -3       AE BE CE DE\n  +0 -5       AD"),
    (5, "ab\ncd\nbc\nad\nmoves", "  +5 -0       AC BD\n  +0 -5       AE BE CE DE"),
    (6, "moves", "  Harmless    AB AC AD AE AF BC BD BE BF CD CE CF DE DF EF"),
    (6, "bd\nbe\nef\nde\ndf\nbf\nmoves", "  Harmless    AC\n  +0 -3       AB AD AE AF BC CD CE CF"),
  )

  with_program(() => {
    expect last_answer("--dots {dot_count}", input).cut('\n').1 == rows
  })
}

test "a long row of moves wraps like the other lists" with scenarios {
  with_program(() => {
    expect last_answer("--dots 10", "ab\nbc\nde\nmoves").lines() == [
      "What Cocoa would claim (+), and the most that Amber could claim next (-):",
      "  +3 -0       AC",
      "  +0 -3       AD AE AF AG AH AI AJ BD BE BF BG BH BI BJ CD CE CF CG CH CI CJ DF",
      "              DG DH DI DJ EF EG EH EI EJ FG FH FI FJ GH GI GJ HI HJ IJ",
    ]
  })
}

test "try shows a move and the reply that claims most" with scenarios {
  square = "ab\nbc\ncd\nad\nac\n"
  (input, first, second) = each(
    ("try ab", "Amber draws AB. Nothing stiffens.", "Cocoa would have nothing to claim."),
    (
      "ab\nTry C-B",
      "Cocoa draws BC. Nothing stiffens.",
      "Suppose Amber draws AC, and ABC sets hard! That claims 3 strands: AB AC BC.",
    ),
    (
      "{square}try b d",
      "Cocoa draws BD inside a piece that's already rigid, and scores nothing.",
      "Amber would have nothing to claim.",
    ),
    (
      "{square}try ae",
      "Cocoa draws AE. Nothing stiffens.",
      "Suppose Amber draws BE, and ABCDE sets hard! That claims 2 strands: AE BE.",
    ),
    (
      "{square}ae\ntry e, b",
      "Amber draws BE, and ABCDE sets hard! That claims 2 strands: AE BE.",
      "That would end the game.",
    ),
    (
      "{square}ae\ntry bd",
      "Amber draws BD inside a piece that's already rigid, and scores nothing.",
      "Suppose Cocoa draws BE, and ABCDE sets hard! That claims 3 strands: AE BD BE.",
    ),
  )

  with_program(() => {
    expect last_answer("--dots 5", input) == "Suppose {first}\n{second}"
  })
}

test "try is refused just as a move is" with scenarios {
  (line, answer) = each(
    ("try ab", "AB has already been drawn."),
    ("try aa", "A strand needs two different dots."),
    ("try af", "There's no dot F among these 5."),
    ("try", "Type two dots, such as A C, or type help."),
    ("try quit", "Type two dots, such as A C, or type help."),
  )

  with_program(() => { expect last_answer("--dots 5", "ab\n{line}") == answer })
}

test "hint names the best move, and on a small sheet, who'd win" with scenarios {
  (dot_count, input, answer) = each(
    (3, "ab\nbc\nhint", "AC. With best play, Amber wins by 3."),
    (5, "hint", "AB. With best play, Cocoa wins by 3."),
    (6, "bd\nbe\nef\nde\ndf\nbf\nhint", "AC. With best play, it's a tie."),
    (7, "hint", "AB. With best play, Amber wins by 4."),
    (7, "ab\nHint", "CD. With best play, Amber wins by 4."),
    (7, "ab\nbc\nhint", "AC. With best play, Amber wins by 6."),
    (7, "ab\nbc\nac\nhint", "DE. With best play, Amber wins by 6."),
    (8, "hint", "AB. That looks only two turns ahead."),
    (10, "ab\nbc\nhint", "AC. That looks only two turns ahead."),
    (10, "ab\nbc\nde\nhint", "AC. That looks only two turns ahead."),
    (10, "ab\nbc\nde\nac\nhint", "FG. That looks only two turns ahead."),
  )

  with_program(() => {
    expect last_answer("--dots {dot_count}", input) == "Hint: {answer}"
  })
}

test "every word from the coach is what a plain referee would say" (
  dot_count: CoachedSheet,
  seed: Int,
) with scenarios {
  set_time_limit(120s)
  questions: List<LineKind> = [:moves, :preview, :preview, :preview, :hint]
  check_every_word(dot_count, seed, questions + List.filled(7, LineKind.draw), has_review: true)
}

test "asking the coach doesn't change the game, or what a seeded computer chooses" (
  dot_count: CoachedSheet,
  seed: u64,
) with scenarios {
  set_time_limit(120s)
  arguments = "--dots {dot_count} --cocoa {each("apprentice", "chef")} --seed {seed}"
  strands = shuffled_strands(dot_count, Int(seed % 1000))
  with_program(() => {
    plain = transcript(arguments, strands.map(strand => "{strand}\n").join(""))
    asking = strands.map(strand => "moves\ntry {strand}\nhint\n{strand}\n").join("")
    expect without_coaching(transcript(arguments, asking)) == without_coaching(plain)
  })
}
