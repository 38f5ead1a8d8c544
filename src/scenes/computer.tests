// The computer as a cook.
import random
import server/scenarios
import ../game { Game }
import ../main { transcript, with_program }
import ../report
import ../search

test "the computer plays Cocoa unless told otherwise" with scenarios {
  with_program(() => {
    expect transcript("--dots 4", "ab\n").contains("Cocoa draws CD. Nothing stiffens.")
  })
}

test "two computers finish a game, which its seed repeats" with scenarios {
  with_program(() => {
    output = transcript("--amber apprentice --seed 1", "")
    expect output.contains("The cage is rigid")
    expect output == transcript("--amber apprentice --seed 1", "")
    expect output != transcript("--amber apprentice --seed 2", "")
  })
}

test "a seed gives the game that it always has" with scenarios {
  with_program(() => {
    output = transcript("--dots 6 --amber apprentice --cocoa master --seed 5 --review", "")
    strands = output.lines().filter_map(line => line.cut_text(" draws ").1?.first_bytes(2))
    expect strands.join(" ") == "AB AC BC DF EF DE AF AE CD"
    expect output.lines().last_items(4) == [
      "The cage is rigid: Amber 4, Cocoa 5. Cocoa wins!",
      "",
      "Review, against best play:",
      "  Turn 5: Amber drew EF, but AE was better by 3.",
    ]
  })
}

// The search's own tests say how well it plays at each depth. No game on six dots lasts 15 turns.
// Five dots are here because looking two and three turns ahead gave the same games on even sheets.
test "an apprentice looks one turn ahead, a chef two, and a master to the end" with scenarios {
  (player, turns) = each(("apprentice", 1), ("chef", 2), ("master", 15))
  dot_count = each(5, 6)
  seed = each(1..=3)
  var game = Game(dot_count), rng = random.new(seed), expected = List<Text>()
  while not game.is_over() {
    expected.push(report.turn(game.play(search.choose(game, turns, edit rng))))
  }

  with_program(() => {
    output = transcript("--dots {dot_count} --amber {player} --cocoa {player} --seed {seed}", "")
    expect output.lines().filter(line => line.contains(" draws ")).join("\n") == expected.join("\n")
  })
}
