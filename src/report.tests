import ./helpers { game_after, named }

fn turn_after(names: Str, name: Str) -> Text {
  var game = game_after(6, names)
  turn(game.play(named(name)))
}

test "a turn says what the strand did" {
  expect turn_after("", "AB") == "Amber draws AB. Nothing stiffens."
  expect turn_after("BC AB", "AC")
    == "Amber draws AC, and ABC sets hard! That claims 3 strands: AB AC BC."
  expect turn_after("AC AE CE BD BE DE", "AD")
    == "Amber draws AD, and ABCDE sets hard! That claims 1 strand: AD."
  expect turn_after("AB BC CD AD AC", "BD")
    == "Cocoa draws BD inside a piece that's already rigid, and scores nothing."
}

test "a position lists the claims, the pieces and each hinge" {
  expect position(game_after(9, "CD AB BC AC DE FG"), in_color: false).lines() == [
    "  Amber       0",
    "  Cocoa       3: AB AC BC",
    "  Unclaimed   3: CD DE FG",
    "  Pieces      ABC, CD, DE, FG",
    "  Hinge at C  ABC, CD",
    "  Hinge at D  CD, DE",
    "  Bare dots   H I",
  ]
}

test "a long list carries on under itself" {
  fan = "BCDEFGHIJKLMNOPQRSTUVWXYZ".char_list().map(end => "A{end}").join(" ")
  lines = position(game_after(26, fan), in_color: false).lines()
  expect lines.all(line => line.size <= 80)
  expect lines.last() == "              AR, AS, AT, AU, AV, AW, AX, AY, AZ"
}

test "only a finished game has a winner" {
  expect ending(game_after(4, "AB BC AC")) == "The cage is left unfinished: Amber 3, Cocoa 0."
  expect ending(game_after(4, "AB CD BC AC AD"))
    == "The cage is rigid: Amber 2, Cocoa 3. Cocoa wins!"
  expect ending(game_after(6, "AB BC CD AD AC BD AE EF BF AF"))
    == "The cage is rigid: Amber 5, Cocoa 5. It's a tie."
}

test "rows of moves go by claim minus risk, and then by claim" {
  forecasts = [
    ("AB", 0, 3),
    ("AC", 0, 0),
    ("AD", 2, 5),
    ("AE", 10, 10),
    ("BC", 0, 3),
    ("BD", 1, 0),
  ].map(((name, claims, risk)) => Forecast { strand: named(name), claims, risk })
  expect moves(:cocoa, forecasts).lines() == [
    "What Cocoa would claim (+), and the most that Amber could claim next (-):",
    "  +1 -0       BD",
    "  +10 -10     AE",
    "  Harmless    AC",
    "  +2 -5       AD",
    "  +0 -3       AB BC",
  ]
}
