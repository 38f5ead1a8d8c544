// What --review says. The coach's "every word" test also compares it with the plain referee's.
import random
import server/scenarios
import ../dots { Strand }
import ../game { Game }
import ../helpers { named }
import ../main { transcript, with_program }
import ../search

type SolvableSheet = Int where 3 <= it <= 12

// What --review adds to the end of a game. It must leave the rest as it was.
fn review_of(arguments: Str, input: Str) -> Text {
  transcript("{arguments} --review", input).strip_prefix(transcript(arguments, input))
    else panic("the review changed the game")
}

// What the cook to move gains on the other, from this move to the end, with best play. That search
// is compared with the plain referee's in src/coach.tests, and is quick on any sheet's ending.
fn true_gain(game: Game, strand: Strand) -> Int {
  var after = copy game
  claimed = after.play(strand).claimed.size
  claimed - search.best_gain(after)
}

test "a review follows a finished game, and lists each move that fell short" with scenarios {
  with_program(() => {
    review = review_of("--dots 6 --cocoa human", "AE\nDE\nBF\nEF\nCE\nAC\nAD\nCF\nAF\nCD\nBE")
    expect review.lines() == [
      "",
      "Review, against best play:",
      "  Turn 3: Amber drew BF, but AD was better by 6.",
      "  Turn 4: Cocoa drew EF, but AD was better by 5.",
      "  Turn 5: Amber drew CE, but AF was better by 2.",
      "  Turn 7: Amber drew AD, but AF was better by 2.",
      "  Turn 8: Cocoa drew CF, but BE was better by 2.",
      "  Turn 9: Amber drew AF, but AB was better by 5.",
      "  Turn 10: Cocoa drew CD, but AB was better by 7.",
    ]
  })
}

test "a review follows quit or the end of the input too" with scenarios {
  with_program(() => {
    quit = review_of("--dots 6 --cocoa human", "bd\nbe\nef\nde\ndf\nbf\nhint\nmoves\nquit")
    expect quit.lines() == [
      "",
      "Review, against best play:",
      "  Turn 3: Amber drew EF, but DE was better by 3.",
      "  Turn 6: Cocoa drew BF, but AB was better by 1.",
    ]

    ended = review_of("--dots 10 --cocoa human", "moves\nab\nbc\nhint\nde\nhint\nmoves\nac\nhint")
    expect ended.lines() == [
      "",
      "Review, looking only two turns ahead:",
      "  Turn 2: Cocoa drew BC, but CD looked better by 3.",
      "  Turn 3: Amber drew DE, but AC looked better by 6.",
    ]
  })
}

test "a review says when there were no mistakes" with scenarios {
  (arguments, input) = each(
    ("--dots 3 --cocoa human", "ab\nbc\nmoves\nhint\nac"),
    ("--dots 7", "quit"),
    ("--dots 6 --amber master --cocoa master --seed 1", ""),
  )

  with_program(() => {
    expect review_of(arguments, input) == "\nReview, against best play:\n  No mistakes.\n"
  })
}

test "a review judges the computer's moves too" with scenarios {
  with_program(() => {
    expect review_of("--dots 8 --cocoa apprentice --seed 3", "ab")
      .ends_with(":\n  Turn 2: Cocoa drew BC, but CD looked better by 3.\n")
  })
}

test "a review leaves out the strands that were taken back" with scenarios {
  with_program(() => {
    review =
      review_of("--dots 5 --cocoa human", "ab\nbc\nac\nad\nbd\ncd\nundo\nae\nundo\ncd\nae\nbe")
    expect review.lines() == [
      "",
      "Review, against best play:",
      "  Turn 2: Cocoa drew BC, but CD was better by 4.",
      "  Turn 4: Cocoa drew AD, but DE was better by 2.",
      "  Turn 5: Amber drew BD, but BE was better by 1.",
    ]

    expect review_of("--dots 6 --cocoa human", "ab\nbc\nundo\ncd\nef\nundo\nhint\nquit")
      == "\nReview, against best play:\n  No mistakes.\n"
  })
}

test "on 7 dots, a review still says which move was better" with scenarios {
  with_program(() => {
    expect review_of("--dots 7 --cocoa human", "ab\nbc\nac\nquit")
      == "\nReview, against best play:\n  Turn 2: Cocoa drew BC, but CD was better by 2.\n"
  })
}

test "on more than 7 dots, a review says only how the moves looked" with scenarios {
  (arguments, input, findings) = each(
    // At turn 13, with best play, AD loses by 3 and AE by 5.
    (
      "--dots 8 --cocoa human",
      "bc\nag\nac\ncg\nab\nbg\ndh\nef\naf\nfg\nce\nbe\nad\ndg\nfh",
      "  Turn 3: Amber drew AC, but DE looked better by 3.\n"
        + "  Turn 13: Amber drew AD, but AE looked better by 3.",
    ),
    (
      "--dots 26 --cocoa human",
      "ac\nbc\nab\nquit",
      "  Turn 2: Cocoa drew BC, but BD looked better by 3.",
    ),
    ("--dots 8 --amber chef --seed 1", "", "  No other move looked better."),
    ("--dots 13 --cocoa human", "ac\nhelp\nboard\n?\nquit", "  No other move looked better."),
  )

  with_program(() => {
    expect review_of(arguments, input) == "\nReview, looking only two turns ahead:\n{findings}\n"
  })
}

test "whatever a review states as a fact about an ending is so with best play" (
  dot_count: SolvableSheet,
  seed: Int,
) with scenarios {
  set_time_limit(120s)

  // An apprentice's games give the review something to list, and a chef's often don't.
  turns_ahead = each(1, 2)
  var game = Game(dot_count), rng = random.new(seed), played = List<(Game, Strand)>()
  while not game.is_over() {
    strand = search.choose(game, turns_ahead, edit rng)
    played.push((game, strand))
    _ = game.play(strand)
  }

  with_program(() => {
    input = played.map(turn => "{turn.1}\n").join("")
    output = transcript("--dots {dot_count} --cocoa human --review", input)
    for (before, drew) in played.last_items(5) {
      opening = "  Turn {before.drawn.size + 1}: "
      for line in output.lines() {
        if line.contains("No mistakes") {
          expect true_gain(before, drew) == search.best_gain(before)
        }

        if line.starts_with(opening) and line.cut_text(" was better by ") is (start, some(end)) {
          margin = true_gain(before, named(start.last_bytes(2))) - true_gain(before, drew)
          expect end == "{margin}."
        }
      }
    }
  })
}
