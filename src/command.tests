test "a strand is two letters, however they're set out" {
  expect parse(each("AC", "ca", "A C", " c - A\t", "a,c")) == :draw(Strand { low: 0, high: 2 })
}

test "a strand can be typed as it's shown" (strand: Strand) {
  expect parse("{strand}") == :draw(strand)
}

test "anything else is a typo" {
  expect parse(each("a", "q", "abc", "a1", "1 2", "a[", "`a", "é", "--")) fails :unknown
  expect parse("a A") fails :same_dot
}

expect parse(" QUIT ") == :quit
expect parse("Exit") == :quit
expect parse("?") == :help
expect parse("") == :board
expect parse(" Moves ") == :moves
expect parse("HINT") == :hint

test "undo stands alone on its line" {
  expect parse(each("undo", "UNDO", " Undo \t")) == :undo
  expect parse(each("undo 2", "undo bc", "undo-", "undo,", "un do", "try undo")) fails :unknown
}

test "what follows try and a space is read as a move is" {
  expect parse(each("try AC", "TRY ca", " Try  c - A\t", "try a,c"))
    == :preview(Strand { low: 0, high: 2 })
  expect parse("try aa") fails :same_dot
  expect parse(each("try", "try ", "try a", "try abc", "try quit", "try try ac")) fails :unknown
  expect parse(each("tryac", "try-ac", "try\tac")) fails :unknown
}
