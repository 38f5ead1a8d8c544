// The help that opens a game, and that `help` shows again.
import server/scenarios
import ../main { last_answer, transcript, with_program }

test "the help lists the coach's commands, and undo" with scenarios {
  with_program(() => {
    expect last_answer("", "help").contains("""
        A C     join dots A and C (ac and a-c work too)
        moves   list what each move claims and gives away
        try AC  see what a move would do, without making it
        hint    suggest a move
        undo    take back the last move
        board   show the sheet again
      """)
  })
}

test "on more than 12 dots, the help ends by saying to trust the lists" with scenarios {
  dot_count = each(3..=26)
  warning = "On this many dots the picture can mislead, so trust the lists under it."
  last_lines = "  quit    leave the game\n\n" + if dot_count > 12 { "{warning}\n\n" } else { "" }
  with_program(() => {
    output = transcript("--dots {dot_count} --cocoa human", "ac\nhelp\nboard\n?\nquit\n")

    // The sheet follows it at the start of the game, and the prompt after help and ?.
    expect output.count("{last_lines}   ") == 1 and output.count("{last_lines}Cocoa, join") == 2
    expect output.count(warning) == if dot_count > 12 { 3 } else { 0 }
  })
}
