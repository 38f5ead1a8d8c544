// The command line.
import server/scenarios { run_command }
import ../main { transcript, with_program }

test "--help describes each option" with scenarios {
  with_program(() => {
    expect transcript("--help", "") == """
      usage: caramel-cage [options]
      The Caramel Cage: join dots with strands, and claim each group that you stop from flexing.
        -n, --dots N  how many dots are on the sheet (3 to 26) (7 by default)
        --amber NAME  who moves first (one of human, apprentice, chef, master) (human by default)
        --cocoa NAME  who moves second (one of human, apprentice, chef, master) (chef by default)
        --seed N      makes the computer's choices repeatable
        --review      after the game, list the moves that could have been better
        -h, --help

      """
  })
}

test "a sheet has from 3 to 26 dots" with scenarios {
  arguments = each("--dots 2", "--dots 27", "--dots many")
  with_program(() => {
    ran = run_command(arguments, input: "ab\n")
    expect ran.exit_code == 2 and ran.stdout == "" and ran.stderr.contains("--dots")
  })
}

test "any other bad option exits with 2, before the game starts" with scenarios {
  arguments = each("--amber baker", "--cocoa", "--seed -1", "--fudge", "5")
  with_program(() => {
    ran = run_command(arguments)
    expect ran.exit_code == 2 and ran.stdout == "" and ran.stderr.starts_with("caramel-cage: ")
  })
}
