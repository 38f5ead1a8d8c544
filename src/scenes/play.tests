// Drawing strands, from the first prompt to the last line.
import server/scenarios { becomes_true, start_command }
import ../dots { DotCount }
import ../main { check_every_word, spoken_lines, transcript, with_program }

test "two people play to the end, and see the hinges after each turn" with scenarios {
  with_program(() => {
    output = transcript("--dots 3 --cocoa human", "a b\r\nb c\nc a")
    expect output.contains("Cocoa draws BC. Nothing stiffens.\n")
    expect output.contains("  Hinge at B  AB, BC\n\nAmber, join two dots from A to C:\n")
    expect output.ends_with("The cage is rigid: Amber 3, Cocoa 0. Amber wins!\n")
  })
}

test "a game can end in a tie" with scenarios {
  with_program(() => {
    output = transcript("--dots 6 --cocoa human", "ab\nbc\ncd\nad\nac\nbd\nae\nef\nbf\naf")
    expect spoken_lines(output).last_items(4) == [
      "Cocoa draws AF, and ABCDEF sets hard! That claims 5 strands: AE AF BD BF EF.",
      "  Amber       5: AB AC AD BC CD",
      "  Cocoa       5: AE AF BD BF EF",
      "The cage is rigid: Amber 5, Cocoa 5. It's a tie.",
    ]
  })
}

test "a strand that locks two claimed pieces together claims only itself" with scenarios {
  with_program(() => {
    output = transcript("--dots 6 --cocoa human", "ac\nae\nce\nbd\nbe\nde\nad\nquit\n")
    expect spoken_lines(output).last_items(9) == [
      "Amber draws AD, and ABCDE sets hard! That claims 1 strand: AD.",
      "  Amber       4: AC AD AE CE",
      "  Cocoa       3: BD BE DE",
      "  Unclaimed   0",
      "  Pieces      ABCDE",
      "  Hinges      none",
      "  Bare dots   F",
      "Cocoa, join two dots from A to F:",
      "The cage is left unfinished: Amber 4, Cocoa 3.",
    ]
  })
}

test "one strand can claim a whole web, and its announcement is never wrapped" with scenarios {
  (dot_count, input, announcement) = each(
    (
      6,
      "ad\nae\naf\nbd\nbe\nbf\ncd\nce\ncf\nundo\n",
      "Amber draws CF, and ABCDEF sets hard! That claims 9 strands: AD AE AF BD BE BF CD CE CF.",
    ),
    (
      11,
      "ac\nbc\nad\nbd\nae\nbe\naf\nbf\nag\nbg\nah\nbh\nai\nbi\naj\nbj\nak\nbk\nab\n",
      "Amber draws AB, and ABCDEFGHIJK sets hard! That claims 19 strands: "
        + "AB AC AD AE AF AG AH AI AJ AK BC BD BE BF BG BH BI BJ BK.",
    ),
  )

  with_program(() => {
    output = transcript("--dots {dot_count} --cocoa human", input)
    expect output.contains("\n{announcement}\n") and output.ends_with(", Cocoa 0. Amber wins!\n")
  })
}

test "lines may be set out loosely, and none is read after exit" with scenarios {
  with_program(() => {
    expect transcript("-n 5 --cocoa human", "A-B\r\nc, d\r\n\r\n\tb c\r\nExit\r\nac\r\n")
      == transcript("--dots 5 --cocoa human", "ab\ncd\nboard\nbc\n")
  })
}

test "a line that draws nothing leaves the turn with the same cook" with scenarios {
  (line, answer) = each(
    ("b a", "AB has already been drawn."),
    ("a z", "There's no dot Z among these 7."),
    ("c c", "A strand needs two different dots."),
    ("fudge", "Type two dots, such as A C, or type help."),
    ("undo 2", "Type two dots, such as A C, or type help."),
    ("help", "leave the game\n"),
    ("?", "leave the game\n"),
    ("board", "Bare dots   C D E F G\n"),
    ("", "Bare dots   C D E F G\n"),
  )

  with_program(() => {
    expect transcript("--cocoa human", "ab\n{line}\ncd\n")
      .contains("{answer}\nCocoa, join two dots from A to G:\nCocoa draws CD.")
  })
}

test "the prompt comes before the wait, and quit or exit ends the game" with scenarios {
  word = each("quit", "exit")
  with_program(() => {
    process = start_command("")
    expect becomes_true(1s, () => process.stdout().ends_with("from A to G:\n"))
    process.type_text("{word}\n")
    expect process.wait_for_exit(1s) == 0
    expect process.stdout().ends_with("The cage is left unfinished: Amber 0, Cocoa 0.\n")
  })
}

test "any input ends with the score" (input: List<u8>) with scenarios {
  with_program(() => {
    expect transcript("", input).lines().last() is some(last) and last.starts_with("The cage is")
  })
}

test "every word of a whole game is what a plain referee would say" (dot_count: DotCount, seed: Int)
    with scenarios {
  check_every_word(dot_count, seed, [:draw])
}
