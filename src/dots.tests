expect all_strands(4).map(strand => "{strand}").join(" ") == "AB AC AD BC BD CD"
expect all_strands(26).size == 325

test "a strand is the same from either end" (one: Dot, other: Dot) {
  expect Strand.between(one, other) == Strand.between(other, one)
  expect (Strand.between(one, other) is none) == (one == other)
}

test "a set holds each dot once, from A to Z" {
  group = DotSet().plus(25).plus(0).plus(2).plus(0)
  expect "{group}" == "ACZ"
  expect group.count() == 3
  expect "{group.minus(2).minus(3)}" == "AZ"
  expect group.has_all(group.minus(2)) and not group.minus(2).has_all(group)
  expect group.spans(Strand { low: 0, high: 25 }) and not group.spans(Strand { low: 0, high: 1 })
}
