// Where there's color, and where there's none.
import server/scenarios { start_command }
import ../main { with_program }

const color_terminals = ["TERM=xterm", "TERM=xterm-256color", "TERM=xterm COLORTERM=truecolor"]

// All that's shown of a short game, in which both cooks claim strands.
fn short_game(variables: Str, has_terminal: Bool, has_piped_output: Bool = false) -> Text {
  process = start_command(
    "{variables} --dots 4 --cocoa human",
    piped_input: "ab\ncd\nbc\nac\nad\n",
    has_piped_output: has_piped_output,
    has_terminal: has_terminal,
  )

  expect process.wait_for_exit(1s) == 0
  process.stdout().replace("\r\n", "\n")
}

test "on each kind of color terminal, Amber is yellow and Cocoa magenta" with scenarios {
  variables = each(color_terminals)
  with_program(() => {
    shown = short_game(variables, has_terminal: true)
    expect shown.contains("\u{1b}[0;33m  Amber       2: AD CD\u{1b}[0m\n")
    expect shown.contains("\u{1b}[0;35m  Cocoa       3: AB AC BC\u{1b}[0m\n")

    // These are parts of CD and AB, which lie level in the picture.
    expect shown.contains("\u{1b}[0;33m⠤") and shown.contains("\u{1b}[0;35m⠤")
  })
}

test "there's no color in a pipe, on a dumb terminal, or with NO_COLOR" with scenarios {
  variables = each(color_terminals)
  with_program(() => {
    plain = short_game(variables, has_terminal: false)
    expect not plain.contains("\u{1b}")
    expect short_game(variables, has_terminal: true, has_piped_output: true) == plain
    expect short_game("TERM=dumb", has_terminal: true) == plain
    expect short_game("{variables} NO_COLOR=1", has_terminal: true) == plain
  })
}

test "an empty NO_COLOR counts as unset" with scenarios {
  with_program(() => {
    expect short_game("NO_COLOR=", has_terminal: true) == short_game("", has_terminal: true)
  })
}

test "the coach's answers have no color, even on a color terminal" with scenarios {
  with_program(() => {
    process = start_command(
      "TERM=xterm --dots 4 --cocoa human --review",
      piped_input: "ab\nbc\nac\nad\nmoves\ntry bd\nhint\n",
      has_terminal: true,
    )

    expect process.wait_for_exit(1s) == 0
    shown = process.stdout()
    (sheets, some(answers)) = shown.cut_text("What Amber") else panic("moves was answered")
    expect sheets.contains("\u{1b}") and not answers.contains("\u{1b}")
    expect answers.contains("Hint: ") and answers.contains("Turn 2: ")
  })
}
