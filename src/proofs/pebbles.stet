// The terms and lemmas that tie the pebbles to Laman's count. Each count runs over the dots below
// `end`, so that its lemmas can go by induction.
part of pebbles

spec fn PebbleGame.freedom_below(self, group: DotSet, end: End) -> Int {
  if end == 0 { 0 } else { @freedom_below(group, end - 1) + @freedom_at(group, end - 1) }
}

spec fn PebbleGame.freedom_at(self, group: DotSet, dot: Dot) -> Int {
  if not group.has(dot) { return 0 }
  2 - Int(covers_into(@pebbles[dot][0], group)) - Int(covers_into(@pebbles[dot][1], group))
}

spec fn covers_into(pebble: Pebble, group: DotSet) -> Bool {
  pebble is :covers(far) and group.has(far)
}

spec fn PebbleGame.free_count(self, dot: Dot) -> Int {
  Int(@pebbles[dot][0] is :free) + Int(@pebbles[dot][1] is :free)
}

spec fn PebbleGame.is_closed(self, group: DotSet) -> Bool {
  every dot: Dot {
    if group.has(dot) { @stays_in(dot, group) }
  }
}

spec fn PebbleGame.is_free_only_at(self, strand: Strand, group: DotSet) -> Bool {
  every dot: Dot {
    if group.has(dot) and dot != strand.low and dot != strand.high { @free_count(dot) == 0 }
  }
}

// The brace's ends cover it, and nothing else.
spec fn PebbleGame.is_pinned(self, brace: Strand) -> Bool {
  @pebbles[brace.low][0] == :covers(brace.high)
    and @pebbles[brace.low][1] is :free
    and @free_count(brace.high) == 2
}

// The dots that a search has added have no free pebble, and lead nowhere new.
spec fn PebbleGame.is_dead_end(self, before: DotSet, after: DotSet) -> Bool {
  every dot: Dot {
    if before.has(dot) {
      after.has(dot)
    } else {
      not after.has(dot) or (@free_count(dot) == 0 and @stays_in(dot, after))
    }
  }
}

proof fn two_dots_changed(
  before: PebbleGame,
  after: PebbleGame,
  group: DotSet,
  one: Dot,
  other: Dot,
  end: End,
) {
  require every dot: Dot {
    dot == one or dot == other or after.freedom_at(group, dot) == before.freedom_at(group, dot)
  }

  claim after.freedom_below(group, end) - before.freedom_below(group, end)
    == (if one < end { after.freedom_at(group, one) - before.freedom_at(group, one) } else { 0 })
      + (if other < end and other != one {
        after.freedom_at(group, other) - before.freedom_at(group, other)
      } else {
        0
      })

  if end > 0 { two_dots_changed(before, after, group, one, other, end - 1) }
}

spec fn PebbleGame.free_on_ends(self, strand: Strand, end: End) -> Int {
  (if strand.low < end { @free_count(strand.low) } else { 0 })
    + (if strand.high < end { @free_count(strand.high) } else { 0 })
}

// A group has at least the freedom of a strand's free pebbles. It has no more than that exactly
// when all its other pebbles cover braces inside it.
proof fn ends_count(game: PebbleGame, group: DotSet, strand: Strand, end: End) {
  require group.spans(strand)
  claim game.freedom_below(group, end) >= game.free_on_ends(strand, end)
  claim (game.freedom_below(group, end) == game.free_on_ends(strand, end)) == every dot: Dot {
    if dot < end and group.has(dot) {
      game.stays_in(dot, group)
        and (dot == strand.low or dot == strand.high or game.free_count(dot) == 0)
    }
  }

  if end > 0 { ends_count(game, group, strand, end - 1) }
}
