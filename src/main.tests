// These tests run the real main on a simulated machine.
import server/scenarios { becomes_true, run_command, start_command }
import ./game { Game }
import ./helpers { named, shuffled_strands }
import ./referee { Referee, Solved, name_of }
import ./search

fn with_program(scene: fn()) { scenarios.run(main, autostart: false, scene) }

// What a run that ends normally prints. Here and in the other helpers, the input is just what's
// typed, with its newlines.
fn transcript(arguments: Str, input: [u8]) -> Text {
  ran = run_command(arguments, input: input)
  expect ran.exit_code == 0 and ran.stderr == ""
  ran.stdout
}

test "two people play to the end, and see the hinges after each turn" with scenarios {
  with_program(() => {
    output = transcript("--dots 3 --cocoa human", "a b\r\nb c\nc a")
    expect output.contains("Cocoa draws BC. Nothing stiffens.\n")
    expect output.contains("  Hinge at B  AB, BC\n\nAmber, join two dots from A to C:\n")
    expect output.ends_with("The cage is rigid: Amber 3, Cocoa 0. Amber wins!\n")
  })
}

// The lines that follow the title and the help, with long lists unwrapped and no pictures.
fn spoken_lines(output: Str) -> List<Text> {
  lines = output.replace("\n" + " ".repeat(14), " ").lines().map(line => "{line}")
  first_picture = lines.find_where(line => not line.is_empty() and not has_words(line))
    else panic("a game opens with its sheet")
  lines[first_picture..].filter(has_words)
}

// A picture has no lower-case letters, and none of the plus signs that begin the rows of `moves`.
fn has_words(line: Str) -> Bool { line != line.upper_ascii() or line.contains("+") }

type LineKind = draw | moves | preview | hint | undo

// Two people type random lines until the game ends, and all that the program says has to be what
// the plain referee does. Each line's kind is drawn from `kinds`, so a repeated one comes up more.
fn check_every_word(dot_count: DotCount, seed: Int, kinds: [LineKind], has_review: Bool = false) {
  var referee = Referee(dot_count), solved = Solved(), rng = random.new(seed), input = ""
  while not referee.is_done() {
    // Some of these are off the sheet, are already drawn, or name one dot twice.
    letters = min(dot_count + 1, 26)
    (one, other) = (rng.below(letters), rng.below(letters))
    match kinds[rng.below(kinds.size)] {
      :draw => {
        input.add("{name_of([one, other])}\n")
        referee.hear(one, other)
      }
      :moves => {
        input.add("moves\n")
        referee.hear_moves()
      }
      :preview => {
        input.add("try {name_of([one, other])}\n")
        referee.hear_try(one, other)
      }
      :hint => {
        input.add("hint\n")
        referee.hear_hint(edit solved)
      }
      :undo => {
        input.add("undo\n")
        referee.hear_undo()
      }
    }
  }

  if has_review { referee.give_review(edit solved) }
  arguments = "--dots {dot_count} --cocoa human" + if has_review { " --review" } else { "" }
  with_program(() => {
    expect spoken_lines(transcript(arguments, input)) == referee.said
  })
}

test "every word of a whole game is what a plain referee would say" (dot_count: DotCount, seed: Int)
    with scenarios {
  check_every_word(dot_count, seed, [:draw])
}

test "a line that draws nothing leaves the turn with the same cook" with scenarios {
  (line, answer) = each(
    ("b a", "AB has already been drawn."),
    ("a z", "There's no dot Z among these 7."),
    ("c c", "A strand needs two different dots."),
    ("fudge", "Type two dots, such as A C, or type help."),
    ("undo 2", "Type two dots, such as A C, or type help."),
    ("help", "leave the game\n"),
    ("?", "leave the game\n"),
    ("board", "Bare dots   C D E F G\n"),
    ("", "Bare dots   C D E F G\n"),
  )

  with_program(() => {
    expect transcript("--cocoa human", "ab\n{line}\ncd\n")
      .contains("{answer}\nCocoa, join two dots from A to G:\nCocoa draws CD.")
  })
}

test "the prompt comes before the wait, and quit or exit ends the game" with scenarios {
  word = each("quit", "exit")
  with_program(() => {
    process = start_command("")
    expect becomes_true(1s, () => process.stdout().ends_with("from A to G:\n"))
    process.type_text("{word}\n")
    expect process.wait_for_exit(1s) == 0
    expect process.stdout().ends_with("The cage is left unfinished: Amber 0, Cocoa 0.\n")
  })
}

test "any input ends with the score" (input: List<u8>) with scenarios {
  with_program(() => {
    expect transcript("", input).lines().last() is some(last) and last.starts_with("The cage is")
  })
}

test "a sheet has from 3 to 26 dots" with scenarios {
  arguments = each("--dots 2", "--dots 27", "--dots many")
  with_program(() => { expect run_command(arguments).exit_code == 2 })
}

test "any other bad option exits with 2, before the game starts" with scenarios {
  arguments = each("--amber baker", "--cocoa", "--seed -1", "--fudge", "5")
  with_program(() => {
    ran = run_command(arguments)
    expect ran.exit_code == 2 and ran.stdout == "" and ran.stderr.starts_with("caramel-cage: ")
  })
}

// All that's shown of a short game, in which both cooks claim strands.
fn short_game(variables: Str, has_terminal: Bool, has_piped_output: Bool = false) -> Text {
  process = start_command(
    "{variables} --dots 4 --cocoa human",
    piped_input: "ab\ncd\nbc\nac\nad\n",
    has_piped_output: has_piped_output,
    has_terminal: has_terminal,
  )

  expect process.wait_for_exit(1s) == 0
  process.stdout().replace("\r\n", "\n")
}

const color_terminals = ["TERM=xterm", "TERM=xterm-256color", "TERM=xterm COLORTERM=truecolor"]

test "on each kind of color terminal, Amber is yellow and Cocoa magenta" with scenarios {
  variables = each(color_terminals)
  with_program(() => {
    shown = short_game(variables, has_terminal: true)
    expect shown.contains("\u{1b}[0;33m  Amber       2: AD CD\u{1b}[0m\n")
    expect shown.contains("\u{1b}[0;35m  Cocoa       3: AB AC BC\u{1b}[0m\n")

    // These are parts of CD and AB, which lie level in the picture.
    expect shown.contains("\u{1b}[0;33m⠤") and shown.contains("\u{1b}[0;35m⠤")
  })
}

test "there's no color in a pipe, on a dumb terminal, or with NO_COLOR" with scenarios {
  variables = each(color_terminals)
  with_program(() => {
    plain = short_game(variables, has_terminal: false)
    expect not plain.contains("\u{1b}")
    expect short_game(variables, has_terminal: true, has_piped_output: true) == plain
    expect short_game("TERM=dumb", has_terminal: true) == plain
    expect short_game("{variables} NO_COLOR=1", has_terminal: true) == plain
  })
}

test "an empty NO_COLOR counts as unset" with scenarios {
  with_program(() => {
    expect short_game("NO_COLOR=", has_terminal: true) == short_game("", has_terminal: true)
  })
}

test "the computer plays Cocoa unless told otherwise" with scenarios {
  with_program(() => {
    expect transcript("--dots 4", "ab\n").contains("Cocoa draws CD. Nothing stiffens.")
  })
}

test "two computers finish a game, which its seed repeats" with scenarios {
  with_program(() => {
    output = transcript("--amber apprentice --seed 1", "")
    expect output.contains("The cage is rigid")
    expect output == transcript("--amber apprentice --seed 1", "")
    expect output != transcript("--amber apprentice --seed 2", "")
  })
}

// The search's own tests say how well it plays at each depth. No game on six dots lasts 15 turns.
// Five dots are here because looking two and three turns ahead gave the same games on even sheets.
test "an apprentice looks one turn ahead, a chef two, and a master to the end" with scenarios {
  (player, turns) = each(("apprentice", 1), ("chef", 2), ("master", 15))
  dot_count = each(5, 6)
  seed = each(1..=3)
  var game = Game(dot_count), rng = random.new(seed), expected = List<Text>()
  while not game.is_over() {
    expected.push(report.turn(game.play(search.choose(game, turns, edit rng))))
  }

  with_program(() => {
    output = transcript("--dots {dot_count} --amber {player} --cocoa {player} --seed {seed}", "")
    expect output.lines().filter(line => line.contains(" draws ")).join("\n") == expected.join("\n")
  })
}

// All that's printed between the last two prompts.
fn last_answer(arguments: Str, input: Str) -> Text {
  lines = transcript("--cocoa human {arguments}", input).lines().map(line => "{line}")
  answers = lines.split_where(line => line.contains(", join two dots from A to "))
  answers[answers.size - 2].join("\n")
}

test "moves lists what each strand claims and gives away" with scenarios {
  (dot_count, input, rows) = each(
    (3, "ab\nbc\nmoves", "  +3 -0       AC"),
    (5, "ab\ncd\nmoves", "  +0 -3       AC AD AE BC BD BE CE DE"),
    (5, "ab\ncd\nbc\nMOVES", "  +3 -2       AC BD\n  +0 -3       AE BE CE DE\n  +0 -5       AD"),
    (5, "ab\ncd\nbc\nad\nmoves", "  +5 -0       AC BD\n  +0 -5       AE BE CE DE"),
    (6, "moves", "  Harmless    AB AC AD AE AF BC BD BE BF CD CE CF DE DF EF"),
    (6, "bd\nbe\nef\nde\ndf\nbf\nmoves", "  Harmless    AC\n  +0 -3       AB AD AE AF BC CD CE CF"),
  )

  with_program(() => {
    expect last_answer("--dots {dot_count}", input).cut('\n').1 == rows
  })
}

test "a long row of moves wraps like the other lists" with scenarios {
  with_program(() => {
    expect last_answer("--dots 10", "ab\nbc\nde\nmoves").lines() == [
      "What Cocoa would claim (+), and the most that Amber could claim next (-):",
      "  +3 -0       AC",
      "  +0 -3       AD AE AF AG AH AI AJ BD BE BF BG BH BI BJ CD CE CF CG CH CI CJ DF",
      "              DG DH DI DJ EF EG EH EI EJ FG FH FI FJ GH GI GJ HI HJ IJ",
    ]
  })
}

test "try shows a move and the reply that claims most" with scenarios {
  square = "ab\nbc\ncd\nad\nac\n"
  (input, first, second) = each(
    ("try ab", "Amber draws AB. Nothing stiffens.", "Cocoa would have nothing to claim."),
    (
      "ab\nTry C-B",
      "Cocoa draws BC. Nothing stiffens.",
      "Suppose Amber draws AC, and ABC sets hard! That claims 3 strands: AB AC BC.",
    ),
    (
      "{square}try b d",
      "Cocoa draws BD inside a piece that's already rigid, and scores nothing.",
      "Amber would have nothing to claim.",
    ),
    (
      "{square}try ae",
      "Cocoa draws AE. Nothing stiffens.",
      "Suppose Amber draws BE, and ABCDE sets hard! That claims 2 strands: AE BE.",
    ),
    (
      "{square}ae\ntry e, b",
      "Amber draws BE, and ABCDE sets hard! That claims 2 strands: AE BE.",
      "That would end the game.",
    ),
    (
      "{square}ae\ntry bd",
      "Amber draws BD inside a piece that's already rigid, and scores nothing.",
      "Suppose Cocoa draws BE, and ABCDE sets hard! That claims 3 strands: AE BD BE.",
    ),
  )

  with_program(() => {
    expect last_answer("--dots 5", input) == "Suppose {first}\n{second}"
  })
}

test "try is refused just as a move is" with scenarios {
  (line, answer) = each(
    ("try ab", "AB has already been drawn."),
    ("try aa", "A strand needs two different dots."),
    ("try af", "There's no dot F among these 5."),
    ("try", "Type two dots, such as A C, or type help."),
    ("try quit", "Type two dots, such as A C, or type help."),
  )

  with_program(() => { expect last_answer("--dots 5", "ab\n{line}") == answer })
}

test "hint names the best move, and on a small sheet, who'd win" with scenarios {
  (dot_count, input, answer) = each(
    (3, "ab\nbc\nhint", "AC. With best play, Amber wins by 3."),
    (5, "hint", "AB. With best play, Cocoa wins by 3."),
    (6, "bd\nbe\nef\nde\ndf\nbf\nhint", "AC. With best play, it's a tie."),
    (7, "hint", "AB. With best play, Amber wins by 4."),
    (7, "ab\nHint", "CD. With best play, Amber wins by 4."),
    (7, "ab\nbc\nhint", "AC. With best play, Amber wins by 6."),
    (7, "ab\nbc\nac\nhint", "DE. With best play, Amber wins by 6."),
    (8, "hint", "AB. That looks only two turns ahead."),
    (10, "ab\nbc\nhint", "AC. That looks only two turns ahead."),
    (10, "ab\nbc\nde\nhint", "AC. That looks only two turns ahead."),
    (10, "ab\nbc\nde\nac\nhint", "FG. That looks only two turns ahead."),
  )

  with_program(() => {
    expect last_answer("--dots {dot_count}", input) == "Hint: {answer}"
  })
}

test "the help lists the coach's commands, and undo" with scenarios {
  with_program(() => {
    expect last_answer("", "help").contains("""
        A C     join dots A and C (ac and a-c work too)
        moves   list what each move claims and gives away
        try AC  see what a move would do, without making it
        hint    suggest a move
        undo    take back the last move
        board   show the sheet again
      """)
  })
}

test "on more than 12 dots, the help ends by saying to trust the lists" with scenarios {
  dot_count = each(3..=26)
  warning = "On this many dots the picture can mislead, so trust the lists under it."
  last_lines = "  quit    leave the game\n\n" + if dot_count > 12 { "{warning}\n\n" } else { "" }
  with_program(() => {
    output = transcript("--dots {dot_count} --cocoa human", "ac\nhelp\nboard\n?\nquit\n")

    // The sheet follows it at the start of the game, and the prompt after help and ?.
    expect output.count("{last_lines}   ") == 1 and output.count("{last_lines}Cocoa, join") == 2
    expect output.count(warning) == if dot_count > 12 { 3 } else { 0 }
  })
}

// The plain referee is slow as a coach. These sheets have both ways of working out a move's worth.
type CoachedSheet = Int where 3 <= it <= 9

test "every word from the coach is what a plain referee would say" (
  dot_count: CoachedSheet,
  seed: Int,
) with scenarios {
  set_time_limit(120s)
  questions: List<LineKind> = [:moves, :preview, :preview, :preview, :hint]
  check_every_word(dot_count, seed, questions + List.filled(7, LineKind.draw), has_review: true)
}

// What --review adds to the end of a game. It must leave the rest as it was.
fn review_of(arguments: Str, input: Str) -> Text {
  transcript("{arguments} --review", input).strip_prefix(transcript(arguments, input))
    else panic("the review changed the game")
}

test "a review follows a finished game, and lists each move that fell short" with scenarios {
  with_program(() => {
    expect review_of("--dots 6 --cocoa human", "AE\nDE\nBF\nEF\nCE\nAC\nAD\nCF\nAF\nCD\nBE").lines()
      == [
        "",
        "Review, against best play:",
        "  Turn 3: Amber drew BF, but AD was better by 6.",
        "  Turn 4: Cocoa drew EF, but AD was better by 5.",
        "  Turn 5: Amber drew CE, but AF was better by 2.",
        "  Turn 7: Amber drew AD, but AF was better by 2.",
        "  Turn 8: Cocoa drew CF, but BE was better by 2.",
        "  Turn 9: Amber drew AF, but AB was better by 5.",
        "  Turn 10: Cocoa drew CD, but AB was better by 7.",
      ]
  })
}

test "a review follows quit or the end of the input too" with scenarios {
  with_program(() => {
    expect review_of("--dots 6 --cocoa human", "bd\nbe\nef\nde\ndf\nbf\nhint\nmoves\nquit").lines()
      == [
        "",
        "Review, against best play:",
        "  Turn 3: Amber drew EF, but DE was better by 3.",
        "  Turn 6: Cocoa drew BF, but AB was better by 1.",
      ]

    expect review_of("--dots 10 --cocoa human", "moves\nab\nbc\nhint\nde\nhint\nmoves\nac\nhint")
        .lines()
      == [
        "",
        "Review, looking only two turns ahead:",
        "  Turn 2: Cocoa drew BC, but CD looked better by 3.",
        "  Turn 3: Amber drew DE, but AC looked better by 6.",
      ]
  })
}

test "a review says when there were no mistakes" with scenarios {
  (arguments, input) = each(
    ("--dots 3 --cocoa human", "ab\nbc\nmoves\nhint\nac"),
    ("--dots 7", "quit"),
    ("--dots 6 --amber master --cocoa master --seed 1", ""),
  )

  with_program(() => {
    expect review_of(arguments, input) == "\nReview, against best play:\n  No mistakes.\n"
  })
}

test "on more than 7 dots, a review says only how the moves looked" with scenarios {
  (arguments, input, findings) = each(
    // At turn 13, with best play, AD loses by 3 and AE by 5.
    (
      "--dots 8 --cocoa human",
      "bc\nag\nac\ncg\nab\nbg\ndh\nef\naf\nfg\nce\nbe\nad\ndg\nfh",
      "  Turn 3: Amber drew AC, but DE looked better by 3.\n"
        + "  Turn 13: Amber drew AD, but AE looked better by 3.",
    ),
    (
      "--dots 26 --cocoa human",
      "ac\nbc\nab\nquit",
      "  Turn 2: Cocoa drew BC, but BD looked better by 3.",
    ),
    ("--dots 8 --amber chef --seed 1", "", "  No other move looked better."),
    ("--dots 13 --cocoa human", "ac\nhelp\nboard\n?\nquit", "  No other move looked better."),
  )

  with_program(() => {
    expect review_of(arguments, input) == "\nReview, looking only two turns ahead:\n{findings}\n"
  })
}

test "on 7 dots, a review still says which move was better" with scenarios {
  with_program(() => {
    expect review_of("--dots 7 --cocoa human", "ab\nbc\nac\nquit")
      == "\nReview, against best play:\n  Turn 2: Cocoa drew BC, but CD was better by 2.\n"
  })
}

// What the cook to move gains on the other, from this move to the end, with best play. That search
// is compared with the plain referee's in coach.tests, and on an ending it's quick on any sheet.
fn true_gain(game: Game, strand: Strand) -> Int {
  var after = copy game
  claimed = after.play(strand).claimed.size
  claimed - search.best_gain(after)
}

type SolvableSheet = Int where 3 <= it <= 12

test "whatever a review states as a fact about an ending is so with best play" (
  dot_count: SolvableSheet,
  seed: Int,
) with scenarios {
  set_time_limit(120s)

  // An apprentice's games give the review something to list, and a chef's often don't.
  turns_ahead = each(1, 2)
  var game = Game(dot_count), rng = random.new(seed), played = List<(Game, Strand)>()
  while not game.is_over() {
    strand = search.choose(game, turns_ahead, edit rng)
    played.push((game, strand))
    _ = game.play(strand)
  }

  with_program(() => {
    input = played.map(turn => "{turn.1}\n").join("")
    output = transcript("--dots {dot_count} --cocoa human --review", input)
    for (before, drew) in played.last_items(5) {
      opening = "  Turn {before.drawn.size + 1}: "
      for line in output.lines() {
        if line.contains("No mistakes") {
          expect true_gain(before, drew) == search.best_gain(before)
        }

        if line.starts_with(opening) and line.cut_text(" was better by ") is (start, some(end)) {
          margin = true_gain(before, named(start.last_bytes(2))) - true_gain(before, drew)
          expect end == "{margin}."
        }
      }
    }
  })
}

test "a review judges the computer's moves too" with scenarios {
  with_program(() => {
    expect review_of("--dots 8 --cocoa apprentice --seed 3", "ab")
      .ends_with(":\n  Turn 2: Cocoa drew BC, but CD looked better by 3.\n")
  })
}

// What's printed of the game itself, once the prompts and the coach's answers are left out.
fn without_coaching(output: Str) -> List<Text> {
  answers = ["Amber, ", "Cocoa, ", "What ", "  +", "  Harmless", "Suppose ", "That would", "Hint: "]
  spoken_lines(output).filter(line => {
    not (answers.any(start => line.starts_with(start))
      or line.ends_with("would have nothing to claim.")
      or line.ends_with("has already been drawn."))
  })
}

test "asking the coach doesn't change the game, or what a seeded computer chooses" (
  dot_count: CoachedSheet,
  seed: u64,
) with scenarios {
  set_time_limit(120s)
  arguments = "--dots {dot_count} --cocoa {each("apprentice", "chef")} --seed {seed}"
  strands = shuffled_strands(dot_count, Int(seed % 1000))
  with_program(() => {
    plain = transcript(arguments, strands.map(strand => "{strand}\n").join(""))
    asking = strands.map(strand => "moves\ntry {strand}\nhint\n{strand}\n").join("")
    expect without_coaching(transcript(arguments, asking)) == without_coaching(plain)
  })
}

test "the coach's answers have no color, even on a color terminal" with scenarios {
  with_program(() => {
    process = start_command(
      "TERM=xterm --dots 4 --cocoa human --review",
      piped_input: "ab\nbc\nac\nad\nmoves\ntry bd\nhint\n",
      has_terminal: true,
    )

    expect process.wait_for_exit(1s) == 0
    shown = process.stdout()
    (sheets, some(answers)) = shown.cut_text("What Amber") else panic("moves was answered")
    expect sheets.contains("\u{1b}") and not answers.contains("\u{1b}")
    expect answers.contains("Hint: ") and answers.contains("Turn 2: ")
  })
}

const no_move = "There's no move to take back."
const for_good = "That would take back a claim, and claims are for good."

// Each strand that's drawn or taken back, and each refusal of undo, in order.
fn story(arguments: Str, input: Str) -> List<Text> {
  spoken_lines(transcript(arguments, input))
    .filter(line => line.contains(" draws ") or line.contains(" back"))
    .map(line => "{line.trim_suffix(" Nothing stiffens.")}")
}

test "between two people, undo takes back one strand, which either may draw again" with scenarios {
  with_program(() => {
    expect story("--dots 5 --cocoa human", "undo\nab\nad\nundo\ncd\nUNDO\nUndo\nundo\nad\nab\nquit")
      == [
        no_move,
        "Amber draws AB.",
        "Cocoa draws AD.",
        "Cocoa takes back AD.",
        "Cocoa draws CD.",
        "Cocoa takes back CD.",
        "Amber takes back AB.",
        no_move,
        "Amber draws AD.",
        "Cocoa draws AB.",
      ]
  })
}

test "undo takes back the computer's reply too, and the same move gets it again" with scenarios {
  first: List<Text> = ["Amber draws AB.", "Cocoa draws EI."]
  first_back: List<Text> = ["Cocoa takes back EI.", "Amber takes back AB."]
  second: List<Text> = ["Amber draws CD.", "Cocoa draws GH."]
  second_back: List<Text> = ["Cocoa takes back GH.", "Amber takes back CD."]
  other: List<Text> = ["Amber draws EI.", "Cocoa draws FH."]
  other_back: List<Text> = ["Cocoa takes back FH.", "Amber takes back EI."]
  with_program(() => {
    expect story(
      "--dots 9 --seed 3",
      "undo\nab\nundo\nab\ncd\nundo\nundo\nundo\nei\nundo\nab\ncd\nquit",
    )
      == [no_move]
        + first
        + first_back
        + first
        + second
        + second_back
        + first_back
        + [no_move]
        + other
        + other_back
        + first
        + second
  })
}

test "the computer repeats its reply without a seed too" with scenarios {
  with_program(() => {
    replies =
      story("--dots 26", "ab\nundo\n".repeat(5)).filter(line => line.contains("Cocoa draws"))
    expect replies == List.filled(5, replies[0])
  })
}

test "the computer's opening move stays" with scenarios {
  with_program(() => {
    expect story("--amber chef --seed 3 --cocoa human", "undo\nab\nundo\nundo\ncd\nquit") == [
      "Amber draws FG.",
      no_move,
      "Cocoa draws AB.",
      "Amber draws CD.",
      "Amber takes back CD.",
      "Cocoa takes back AB.",
      no_move,
      "Cocoa draws CD.",
      "Amber draws AE.",
    ]
  })
}

test "undo passes over lines that aren't moves, and shows the sheet as board does" with scenarios {
  input = "ab\nbc\nab\ncz\nhint\nundo 2\nundo bc\ntry undo\nundo"
  with_program(() => {
    expect last_answer("--dots 6", input)
      == "Cocoa takes back BC.\n" + last_answer("--dots 6", "ab\nboard")
    for question in ["moves", "try bc"] {
      expect last_answer("--dots 6", "{input}\n{question}")
        == last_answer("--dots 6", "ab\n{question}")
    }
  })
}

test "un and do are still strands" with scenarios {
  with_program(() => {
    expect story("--dots 26 --cocoa human", "un\ndo\nundo\nod\nundo\nundo") == [
      "Amber draws NU.",
      "Cocoa draws DO.",
      "Cocoa takes back DO.",
      "Cocoa draws DO.",
      "Cocoa takes back DO.",
      "Amber takes back NU.",
    ]
  })
}

test "a refused undo prints one line, and the same cook is prompted again" with scenarios {
  (arguments, input, answer, cook) = each(
    ("--cocoa human", "undo", no_move, "Amber"),
    ("--amber chef --cocoa human", "undo", no_move, "Cocoa"),
    ("--cocoa human", "ab\nbc\nac\nundo", for_good, "Cocoa"),
    ("--cocoa human", "ab\nbc\nac\nde\nundo\nundo", for_good, "Cocoa"),

    // In the first of these, only the computer's reply claims. In the second, only the person does.
    ("--dots 9 --seed 3", "ab\nbe\nundo", for_good, "Amber"),
    ("--dots 8 --cocoa apprentice --seed 3", "ab\nac\nundo", for_good, "Amber"),
  )

  prompt = "{cook}, join two dots from A to "
  with_program(() => {
    lines = transcript(arguments, input).lines().map(line => "{line}")
    [before, said, after, _] = lines.last_items(4) else panic("there are more lines than that")
    expect said == answer and before == after and after.starts_with(prompt)
  })
}

test "a slip stands if the computer's reply to it claimed" with scenarios {
  with_program(() => {
    input = "ab\ncd\nad\nundo\nboard\nquit"
    expect story("--seed 2", input).last_items(3) == [
      "Amber draws AD.",
      "Cocoa draws BD, and ABD sets hard! That claims 3 strands: AB AD BD.",
      for_good,
    ]
    expect transcript("--seed 2", input).ends_with("Amber 0, Cocoa 3.\n")
  })
}

test "a review leaves out the strands that were taken back" with scenarios {
  with_program(() => {
    expect review_of("--dots 5 --cocoa human", "ab\nbc\nac\nad\nbd\ncd\nundo\nae\nundo\ncd\nae\nbe")
        .lines()
      == [
        "",
        "Review, against best play:",
        "  Turn 2: Cocoa drew BC, but CD was better by 4.",
        "  Turn 4: Cocoa drew AD, but DE was better by 2.",
        "  Turn 5: Amber drew BD, but BE was better by 1.",
      ]
    expect review_of("--dots 6 --cocoa human", "ab\nbc\nundo\ncd\nef\nundo\nhint\nquit")
      == "\nReview, against best play:\n  No mistakes.\n"
  })
}

test "a game ends as soon as the sheet is rigid, so it's too late for undo" with scenarios {
  with_program(() => {
    expect transcript("--dots 3 --cocoa human", "ab\nbc\nac\nundo\n").ends_with("Amber wins!\n")
  })
}

// The plain referee draws the whole game again for each undo, which is slow in a long one.
type ReplayedSheet = Int where 3 <= it <= 9

test "every word of a game with take-backs is what a plain referee would say" (
  dot_count: ReplayedSheet,
  seed: Int,
) with scenarios {
  check_every_word(dot_count, seed, [:draw, :draw, :undo])
}

// The announcements of the strands that weren't taken back.
fn lasting_turns(told: [Text]) -> List<Text> {
  var turns = List<Text>()
  for line in told {
    if line.contains(" draws ") { turns.push(line) }
    if line.contains(" takes back ") {
      newest = turns.pop() else panic("a strand was drawn")
      expect newest.starts_with(line.replace("takes back", "draws").trim_suffix("."))
      expect not newest.contains("sets hard")
    }
  }

  turns
}

test "against the computer, a game goes on as if the strands taken back had never been drawn" (
  dot_count: DotCount,
  seed: u64,
) with scenarios {
  set_time_limit(120s)
  (person, players) = each(
    ("Amber", "--cocoa apprentice"),
    ("Amber", "--cocoa chef"),
    ("Cocoa", "--amber chef --cocoa human"),
  )

  var rng = random.new(seed), input = ""
  for strand in shuffled_strands(dot_count, Int(seed % 1000)).first_items(12) {
    input.add("{strand}\n" + "undo\n".repeat(rng.below(5) / 2))
  }

  arguments = "--dots {dot_count} {players} --seed {seed}"
  with_program(() => {
    turns = lasting_turns(story(arguments, input))
    kept = turns.filter_map(turn => turn.strip_prefix("{person} draws ")?.first_bytes(2))
    expect story(arguments, kept.join("\n")) == turns
  })
}
