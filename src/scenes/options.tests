// The command line.
import server/scenarios { run_command }
import ../main { with_program }

test "a sheet has from 3 to 26 dots" with scenarios {
  arguments = each("--dots 2", "--dots 27", "--dots many")
  with_program(() => { expect run_command(arguments).exit_code == 2 })
}

test "any other bad option exits with 2, before the game starts" with scenarios {
  arguments = each("--amber baker", "--cocoa", "--seed -1", "--fudge", "5")
  with_program(() => {
    ran = run_command(arguments)
    expect ran.exit_code == 2 and ran.stdout == "" and ran.stderr.starts_with("caramel-cage: ")
  })
}
