import ./helpers { all_named, game_after, named, shuffled_strands }
import ./model { Framework }

fn Game.scores(self) -> (Int, Int) { (@score(:amber), @score(:cocoa)) }

test "whoever closes a triangle claims it, but not a strand that hangs from it" {
  var game = game_after(5, "AB BC CD")
  expect game.play(named("AC")).claimed == all_named("AB BC AC")
  expect game.scores() == (0, 3)
}

test "stiffening a larger group leaves earlier claims alone" {
  var game = game_after(5, "AB BC CD AC")
  expect game.play(named("AD")).claimed == all_named("CD AD")
  expect game.scores() == (2, 3)
}

test "a strand inside a rigid piece scores nothing, and waits for the piece to grow" {
  var game = game_after(5, "AB BC CD AD AC")
  expect game.play(named("BD")).effect is :redundant
  expect game.scores() == (5, 0)
  _ = game.play(named("AE"))
  expect game.play(named("BE")).claimed == all_named("BD AE BE")
}

test "a second strand inside a rigid piece doesn't claim the first" {
  expect game_after(6, "AB BC CD AD AC AE BE BD CE").scores() == (7, 0)
}

test "a refused move changes nothing" {
  before = game_after(4, "AB")
  var game = copy before
  expect game.play(named("BA")) fails :already_drawn
  expect game.play(named("AE")) fails :off_sheet
  expect game.drawn == before.drawn and game.lattice.pieces == before.lattice.pieces
  expect game.to_move == before.to_move and game.dot_count == before.dot_count
}

test "the game ends when all the dots are one piece" {
  expect not game_after(4, "AB BC AC").is_over()
  var game = game_after(3, "AB BC AC")
  expect game.is_over() and game.leader() == :amber
  expect game.play(named("AB")) fails :game_over
}

test "whole games agree with the spec, judged by linear algebra" (dot_count: DotCount, seed: Int) {
  var game = Game(dot_count), framework = Framework(dot_count), expected = List<Drawn>()
  for number, strand in shuffled_strands(dot_count, seed) {
    cook: Cook = if number % 2 == 0 { :amber } else { :cocoa }
    was_held = framework.holds(strand.low, strand.high)
    framework.add(strand)
    expected.push(Drawn { strand, owner: none })
    group = framework.piece_of(strand)
    if not was_held and group.size >= 3 {
      for edit each in expected {
        if group.has(each.strand.low) and group.has(each.strand.high) {
          each.owner = each.owner else cook
        }
      }
    }

    _ = game.play(strand)
    expect game.drawn == expected
    expect game.is_over() == framework.is_rigid()
    if game.is_over() { break }
  }

  expect game.is_over()
  expect game.score(:amber) + game.score(:cocoa) == expected.size
}
