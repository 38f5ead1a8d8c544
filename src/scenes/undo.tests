// Taking moves back.
import random
import server/scenarios
import ../dots { DotCount }
import ../helpers { shuffled_strands }
import ../main { check_every_word, last_answer, spoken_lines, transcript, with_program }

const no_move = "There's no move to take back."
const for_good = "That would take back a claim, and claims are for good."

// The plain referee draws the whole game again for each undo, which is slow in a long one.
type ReplayedSheet = Int where 3 <= it <= 9

// Each strand that's drawn or taken back, and each refusal of undo, in order.
fn story(arguments: Str, input: Str) -> List<Text> {
  spoken_lines(transcript(arguments, input))
    .filter(line => line.contains(" draws ") or line.contains(" back"))
    .map(line => "{line.trim_suffix(" Nothing stiffens.")}")
}

// The announcements of the strands that weren't taken back.
fn lasting_turns(told: [Text]) -> List<Text> {
  var turns = List<Text>()
  for line in told {
    if line.contains(" draws ") { turns.push(line) }
    if line.contains(" takes back ") {
      newest = turns.pop() else panic("a strand was drawn")
      expect newest.starts_with(line.replace("takes back", "draws").trim_suffix("."))
      expect not newest.contains("sets hard")
    }
  }

  turns
}

test "between two people, undo takes back one strand, which either may draw again" with scenarios {
  input = "undo\nab\nad\nundo\ncd\nUNDO\nUndo\nundo\nad\nab\nquit"
  with_program(() => {
    expect story("--dots 5 --cocoa human", input) == [
      no_move,
      "Amber draws AB.",
      "Cocoa draws AD.",
      "Cocoa takes back AD.",
      "Cocoa draws CD.",
      "Cocoa takes back CD.",
      "Amber takes back AB.",
      no_move,
      "Amber draws AD.",
      "Cocoa draws AB.",
    ]
  })
}

test "undo takes back the computer's reply too, and the same move gets it again" with scenarios {
  first: List<Text> = ["Amber draws AB.", "Cocoa draws EI."]
  first_back: List<Text> = ["Cocoa takes back EI.", "Amber takes back AB."]
  second: List<Text> = ["Amber draws CD.", "Cocoa draws GH."]
  second_back: List<Text> = ["Cocoa takes back GH.", "Amber takes back CD."]
  other: List<Text> = ["Amber draws EI.", "Cocoa draws FH."]
  other_back: List<Text> = ["Cocoa takes back FH.", "Amber takes back EI."]
  input = "undo\nab\nundo\nab\ncd\nundo\nundo\nundo\nei\nundo\nab\ncd\nquit"
  with_program(() => {
    expect story("--dots 9 --seed 3", input)
      == [no_move]
        + first
        + first_back
        + first
        + second
        + second_back
        + first_back
        + [no_move]
        + other
        + other_back
        + first
        + second
  })
}

test "the computer repeats its reply without a seed too" with scenarios {
  with_program(() => {
    replies =
      story("--dots 26", "ab\nundo\n".repeat(5)).filter(line => line.contains("Cocoa draws"))
    expect replies == List.filled(5, replies[0])
  })
}

test "the computer's opening move stays" with scenarios {
  with_program(() => {
    expect story("--amber chef --seed 3 --cocoa human", "undo\nab\nundo\nundo\ncd\nquit") == [
      "Amber draws FG.",
      no_move,
      "Cocoa draws AB.",
      "Amber draws CD.",
      "Amber takes back CD.",
      "Cocoa takes back AB.",
      no_move,
      "Cocoa draws CD.",
      "Amber draws AE.",
    ]
  })
}

test "undo passes over lines that aren't moves, and shows the sheet as board does" with scenarios {
  input = "ab\nbc\nab\ncz\nhint\nundo 2\nundo bc\ntry undo\nundo"
  with_program(() => {
    expect last_answer("--dots 6", input)
      == "Cocoa takes back BC.\n" + last_answer("--dots 6", "ab\nboard")
    for question in ["moves", "try bc"] {
      expect last_answer("--dots 6", "{input}\n{question}")
        == last_answer("--dots 6", "ab\n{question}")
    }
  })
}

test "un and do are still strands" with scenarios {
  with_program(() => {
    expect story("--dots 26 --cocoa human", "un\ndo\nundo\nod\nundo\nundo") == [
      "Amber draws NU.",
      "Cocoa draws DO.",
      "Cocoa takes back DO.",
      "Cocoa draws DO.",
      "Cocoa takes back DO.",
      "Amber takes back NU.",
    ]
  })
}

test "a refused undo prints one line, and the same cook is prompted again" with scenarios {
  (arguments, input, answer, cook) = each(
    ("--cocoa human", "undo", no_move, "Amber"),
    ("--amber chef --cocoa human", "undo", no_move, "Cocoa"),
    ("--cocoa human", "ab\nbc\nac\nundo", for_good, "Cocoa"),
    ("--cocoa human", "ab\nbc\nac\nde\nundo\nundo", for_good, "Cocoa"),

    // In the first of these, only the computer's reply claims. In the second, only the person does.
    ("--dots 9 --seed 3", "ab\nbe\nundo", for_good, "Amber"),
    ("--dots 8 --cocoa apprentice --seed 3", "ab\nac\nundo", for_good, "Amber"),
  )

  prompt = "{cook}, join two dots from A to "
  with_program(() => {
    lines = transcript(arguments, input).lines().map(line => "{line}")
    [before, said, after, _] = lines.last_items(4) else panic("there are more lines than that")
    expect said == answer and before == after and after.starts_with(prompt)
  })
}

test "a slip stands if the computer's reply to it claimed" with scenarios {
  with_program(() => {
    input = "ab\ncd\nad\nundo\nboard\nquit"
    expect story("--seed 2", input).last_items(3) == [
      "Amber draws AD.",
      "Cocoa draws BD, and ABD sets hard! That claims 3 strands: AB AD BD.",
      for_good,
    ]
    expect transcript("--seed 2", input).ends_with("Amber 0, Cocoa 3.\n")
  })
}

test "a game ends as soon as the sheet is rigid, so it's too late for undo" with scenarios {
  with_program(() => {
    expect transcript("--dots 3 --cocoa human", "ab\nbc\nac\nundo\n").ends_with("Amber wins!\n")
  })
}

test "every word of a game with take-backs is what a plain referee would say" (
  dot_count: ReplayedSheet,
  seed: Int,
) with scenarios {
  check_every_word(dot_count, seed, [:draw, :draw, :undo])
}

test "against the computer, a game goes on as if the strands taken back had never been drawn" (
  dot_count: DotCount,
  seed: u64,
) with scenarios {
  set_time_limit(120s)
  (person, players) = each(
    ("Amber", "--cocoa apprentice"),
    ("Amber", "--cocoa chef"),
    ("Cocoa", "--amber chef --cocoa human"),
  )

  var rng = random.new(seed), input = ""
  for strand in shuffled_strands(dot_count, Int(seed % 1000)).first_items(12) {
    input.add("{strand}\n" + "undo\n".repeat(rng.below(5) / 2))
  }

  arguments = "--dots {dot_count} {players} --seed {seed}"
  with_program(() => {
    turns = lasting_turns(story(arguments, input))
    kept = turns.filter_map(turn => turn.strip_prefix("{person} draws ")?.first_bytes(2))
    expect story(arguments, kept.join("\n")) == turns
  })
}
