// Lemmas about Laman's count. The main one is `rigid_is_in_piece`, which shows that it doesn't
// matter which strands are chosen as braces.
part of laman

// The pieces are the largest groups that these braces hold rigid.
pub spec fn are_pieces(pieces: [DotSet], braces: [Strand]) -> Bool {
  (every piece in pieces { freedom(braces, piece) == 3 })
    and (every group: DotSet, pair: Strand {
      if group.spans(pair) and freedom(braces, group) <= 3 {
        any piece in pieces { piece.has_all(group) }
      }
    })
    and every at, piece in pieces {
      every other_at, other in pieces { at == other_at or not piece.has_all(other) }
    }
}

spec fn share_no_strand(pieces: [DotSet]) -> Bool {
  every later in 0..pieces.size {
    every earlier in 0..later {
      every strand: Strand {
        not (pieces[earlier].spans(strand) and pieces[later].spans(strand))
      }
    }
  }
}

proof fn union_counts_dots(one: DotSet, other: DotSet, end: End) {
  claim one.union(other).dots_below(end) + one.common(other).dots_below(end)
    == one.dots_below(end) + other.dots_below(end)

  if end > 0 { union_counts_dots(one, other, end - 1) }
}

// The union also holds any braces that run from one group to the other.
proof fn union_loses_freedom(braces: [Strand], one: DotSet, other: DotSet) {
  claim freedom(braces, one.union(other)) + freedom(braces, one.common(other))
    <= freedom(braces, one) + freedom(braces, other)

  union_counts_dots(one, other, max_dots)
  if braces.size > 0 { union_loses_freedom(braces[..braces.size - 1], one, other) }
}

// Two pieces that shared two dots would be rigid together, and so be parts of a larger piece.
proof fn pieces_are_apart(pieces: [DotSet], braces: [Strand]) {
  require are_independent(braces), are_pieces(pieces, braces)
  claim share_no_strand(pieces)

  prove every later in 0..pieces.size {
    every earlier in 0..later {
      every strand: Strand {
        not (pieces[earlier].spans(strand) and pieces[later].spans(strand))
      }
    }
  } by {
    shared_strand(pieces, braces, earlier, later, strand)
  }
}

proof fn shared_strand(pieces: [DotSet], braces: [Strand], one: Int, other: Int, strand: Strand) {
  require are_independent(braces), are_pieces(pieces, braces), 0 <= one < other < pieces.size
  claim not (pieces[one].spans(strand) and pieces[other].spans(strand))

  if pieces[one].spans(strand) and pieces[other].spans(strand) {
    both = pieces[one].union(pieces[other])
    union_loses_freedom(braces, pieces[one], pieces[other])

    // What they share has a freedom of at least three, which leaves no more than that for both.
    prove both.spans(strand) and freedom(braces, both) <= 3
    prove any piece in pieces { piece.has_all(both) }
    prove any piece in pieces { piece.has_all(pieces[one]) and piece.has_all(pieces[other]) }
  }
}

// The group, and each piece in which it has one of these braces.
spec fn grown(group: DotSet, braces: [Strand], pieces: [DotSet]) -> DotSet {
  claim every dot: Dot {
    if group.has(dot) { result.has(dot) }
  }

  piece = pieces.last() else return group
  rest = grown(group, outside(braces, piece), pieces[..pieces.size - 1])
  if any brace in braces { group.spans(brace) and piece.spans(brace) } {
    rest.union(piece)
  } else {
    rest
  }
}

spec fn outside(braces: [Strand], piece: DotSet) -> [Strand] {
  braces.filter(brace => not piece.spans(brace))
}

// A piece has as many of our braces as it can hold, so it does the work of all of theirs inside it.
// Trading theirs for ours, a piece at a time, therefore never frees a group.
proof fn trade_braces(ours: [Strand], theirs: [Strand], pieces: [DotSet], group: DotSet) {
  require are_independent(theirs), share_no_strand(pieces)
  require every piece in pieces { freedom(ours, piece) == 3 }
  require every brace in theirs {
    any piece in pieces { piece.spans(brace) }
  }

  claim freedom(ours, grown(group, theirs, pieces)) <= freedom(theirs, group)
  decreases pieces.size

  if pieces.last() is some(piece) {
    others = pieces[..pieces.size - 1]
    rest = grown(group, outside(theirs, piece), others)
    prove every part: DotSet {
      freedom(outside(theirs, piece), part) >= freedom(theirs, part)
    }

    trade_braces(outside(ours, piece), outside(theirs, piece), others, group)
    split_at_piece(theirs, piece, group)
    split_at_piece(ours, piece, rest)
    if theirs.first_where(brace => group.spans(brace) and piece.spans(brace)) is some(brace) {
      split_at_piece(ours, piece, rest.union(piece))
      union_counts_dots(rest, piece, max_dots)
      prove rest.common(piece).spans(brace)
      larger_holds_more(theirs, group.common(piece), rest.common(piece))
      larger_holds_more(ours, piece, rest.union(piece).common(piece))
      larger_holds_more(outside(ours, piece), rest, rest.union(piece))
    }
  }
}

proof fn split_at_piece(braces: [Strand], piece: DotSet, group: DotSet) {
  claim braces_in(braces, group)
    == braces_in(outside(braces, piece), group) + braces_in(braces, group.common(piece))
}

proof fn larger_holds_more(braces: [Strand], smaller: DotSet, larger: DotSet) {
  require every dot: Dot {
    if smaller.has(dot) { larger.has(dot) }
  }

  claim braces_in(braces, smaller) <= braces_in(braces, larger)
}

// If one choice of braces puts every strand in a piece, no other choice makes anything else rigid.
pub proof fn rigid_is_in_piece(
  strands: [Strand],
  braces: [Strand],
  pieces: [DotSet],
  group: DotSet,
) {
  require are_independent(braces), are_pieces(pieces, braces), is_rigid(strands, group)
  require every strand in strands {
    any piece in pieces { piece.spans(strand) }
  }

  claim any piece in pieces { piece.has_all(group) }

  pieces_are_apart(pieces, braces)
  prove every theirs: Bracing {
    if theirs.is_from(strands) and freedom(theirs.braces, group) == 3 {
      any piece in pieces { piece.has_all(group) }
    }
  } by {
    braced_is_in_piece(braces, theirs.braces, pieces, group)
  }
}

proof fn braced_is_in_piece(ours: [Strand], theirs: [Strand], pieces: [DotSet], group: DotSet) {
  require are_pieces(pieces, ours), share_no_strand(pieces)
  require are_independent(theirs), freedom(theirs, group) == 3
  require every brace in theirs {
    any piece in pieces { piece.spans(brace) }
  }

  claim any piece in pieces { piece.has_all(group) }

  trade_braces(ours, theirs, pieces, group)
  if theirs.first_where(brace => group.spans(brace)) is some(brace) {
    prove grown(group, theirs, pieces).spans(brace)
  }
}

proof fn minus_counts_dots(group: DotSet, dot: Dot, end: End) {
  claim group.minus(dot).dots_below(end)
    == group.dots_below(end) - Int(dot < end and group.has(dot))

  if end > 0 { minus_counts_dots(group, dot, end - 1) }
}

// If a dot had no brace, the rest of its piece would have too many.
pub proof fn dot_has_brace(braces: [Strand], piece: DotSet, dot: Dot) {
  require are_independent(braces), freedom(braces, piece) == 3, piece.has(dot)
  claim any brace in braces { brace.low == dot or brace.high == dot }

  if every brace in braces { brace.low != dot and brace.high != dot } {
    minus_counts_dots(piece, dot, max_dots)
    count_same(braces, brace => piece.spans(brace), brace => piece.minus(dot).spans(brace))
    prove freedom(braces, piece.minus(dot)) == 1
    prove braces_in(braces, piece) > 0
    if braces.first_where(brace => piece.spans(brace)) is some(brace) {
      prove piece.minus(dot).spans(brace)
    }
  }
}

// AB, and each later dot below `end` joined to both A and B.
spec fn fan(end: End) -> [Strand] {
  claim result.size == max(2 * end - 3, 0)
  claim every brace in result { brace.high < end }

  if end < 2 { return [] }
  if end == 2 { return [Strand { low: 0, high: 1 }] }
  fan(end - 1) + [Strand { low: 0, high: end - 1 }, Strand { low: 1, high: end - 1 }]
}

proof fn fan_wastes_nothing(group: DotSet, end: End) {
  claim braces_in(fan(end), group) <= max(2 * group.dots_below(end) - 3, 0)

  if end > 0 {
    fan_wastes_nothing(group, end - 1)
    pair_counts_dots(group, Strand { low: 0, high: 1 }, end - 1)
  }
}

proof fn pair_counts_dots(group: DotSet, pair: Strand, end: End) {
  claim group.dots_below(end)
    >= Int(pair.low < end and group.has(pair.low)) + Int(pair.high < end and group.has(pair.high))

  if end > 0 { pair_counts_dots(group, pair, end - 1) }
}

pub proof fn full_sheet_is_rigid(strands: [Strand], dot_count: DotCount) {
  require every strand: Strand {
    if strand.high < dot_count { strands.has(strand) }
  }

  claim is_rigid(strands, sheet(dot_count))

  prove every group: DotSet, pair: Strand {
    if group.spans(pair) { freedom(fan(dot_count), group) >= 3 }
  } by {
    fan_wastes_nothing(group, dot_count)
    pair_counts_dots(group, pair, max_dots)
    prove group.dots_below(dot_count) <= group.dots_below(max_dots)
  }

  dots.fills_sheet(sheet(dot_count), dot_count)
  prove Bracing { braces: fan(dot_count) }.is_from(strands)
}
