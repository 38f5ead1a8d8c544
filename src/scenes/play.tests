// Drawing strands, from the first prompt to the last line.
import server/scenarios { becomes_true, start_command }
import ../dots { DotCount }
import ../main { check_every_word, transcript, with_program }

test "two people play to the end, and see the hinges after each turn" with scenarios {
  with_program(() => {
    output = transcript("--dots 3 --cocoa human", "a b\r\nb c\nc a")
    expect output.contains("Cocoa draws BC. Nothing stiffens.\n")
    expect output.contains("  Hinge at B  AB, BC\n\nAmber, join two dots from A to C:\n")
    expect output.ends_with("The cage is rigid: Amber 3, Cocoa 0. Amber wins!\n")
  })
}

test "a line that draws nothing leaves the turn with the same cook" with scenarios {
  (line, answer) = each(
    ("b a", "AB has already been drawn."),
    ("a z", "There's no dot Z among these 7."),
    ("c c", "A strand needs two different dots."),
    ("fudge", "Type two dots, such as A C, or type help."),
    ("undo 2", "Type two dots, such as A C, or type help."),
    ("help", "leave the game\n"),
    ("?", "leave the game\n"),
    ("board", "Bare dots   C D E F G\n"),
    ("", "Bare dots   C D E F G\n"),
  )

  with_program(() => {
    expect transcript("--cocoa human", "ab\n{line}\ncd\n")
      .contains("{answer}\nCocoa, join two dots from A to G:\nCocoa draws CD.")
  })
}

test "the prompt comes before the wait, and quit or exit ends the game" with scenarios {
  word = each("quit", "exit")
  with_program(() => {
    process = start_command("")
    expect becomes_true(1s, () => process.stdout().ends_with("from A to G:\n"))
    process.type_text("{word}\n")
    expect process.wait_for_exit(1s) == 0
    expect process.stdout().ends_with("The cage is left unfinished: Amber 0, Cocoa 0.\n")
  })
}

test "any input ends with the score" (input: List<u8>) with scenarios {
  with_program(() => {
    expect transcript("", input).lines().last() is some(last) and last.starts_with("The cage is")
  })
}

test "every word of a whole game is what a plain referee would say" (dot_count: DotCount, seed: Int)
    with scenarios {
  check_every_word(dot_count, seed, [:draw])
}
