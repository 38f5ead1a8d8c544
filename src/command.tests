test "a strand is two letters, however they're set out" {
  expect parse(each("AC", "ca", "A C", " c - A\t", "a,c")) == :draw(Strand { low: 0, high: 2 })
}

test "a strand can be typed as it's shown" (strand: Strand) {
  expect parse("{strand}") == :draw(strand)
}

test "anything else is a mistake" {
  expect parse(each("a", "q", "abc", "a1", "1 2", "a[", "`a", "é", "--")) fails :unknown
  expect parse("a A") fails :same_dot
}

expect parse(" QUIT ") == :quit
expect parse("Exit") == :quit
expect parse("?") == :help
expect parse("") == :board
expect parse(" Moves ") == :moves
