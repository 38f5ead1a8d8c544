// The pebble game of Jacobs and Hendrickson, which judges rigidity from the connections alone.
//
// A dot can move in two ways, so it has two pebbles. A strand that takes away a way to move is a
// brace, and is covered by a pebble from one of its ends. A rigid group can still slide two ways
// and turn, so three free pebbles can always be gathered on any two of its dots, but never four.
import ./dots { Dot, DotSet, End, Strand, max_dots }

part proofs/pebbles

// A pebble stays with its dot. When it covers a brace, it names the dot at the far end.
type Pebble = free | covers(Dot)

type Slot = Int where 0 <= it < 2

pub type PebbleGame { pebbles: [[Pebble; 2]; max_dots] }

// Laman's count for a group: two for each dot, less one for each brace inside it. By his theorem,
// a group is rigid if that comes to three, and to at least three for every part that has a brace.
pub spec fn PebbleGame.freedom(self, group: DotSet) -> Int { @freedom_below(group, max_dots) }

pub fn PebbleGame.new() -> PebbleGame {
  claim every group: DotSet { result.freedom(group) == 2 * group.dots_below(max_dots) }

  claim every group: DotSet, strand: Strand {
    if group.spans(strand) { result.freedom(group) >= 4 }
  }

  PebbleGame { pebbles: [[:free; 2]; max_dots] }
}

// Adds the strand as a brace, and returns the largest rigid group that holds it. That's just its
// two ends if it stiffened nothing. Returns none if its ends were already held rigid.
pub fn PebbleGame.brace(edit self, strand: Strand) -> DotSet? {
  // A brace takes one freedom from each group that holds it, and nothing else changes any.
  claim every group: DotSet {
    @freedom(group) == (old self).freedom(group) - Int(result is not none and group.spans(strand))
  }

  // A strand is left out exactly when some group that holds it has no freedom to lose.
  claim (result is none)
    == any group: DotSet { group.spans(strand) and (old self).freedom(group) <= 3 }

  // The result is rigid, and takes in every other rigid group that holds the strand.
  claim if result is some(piece) { @is_largest_rigid(piece, strand) }

  while not (@are_both_free(strand.low) and @are_both_free(strand.high)) {
    // Gathering pebbles changes which end covers a brace, but never the braces themselves.
    invariant every group: DotSet { @freedom(group) == (old self).freedom(group) }

    // The ends start as visited, so that neither takes a pebble from the other.
    var visited = strand.ends()
    if not (@release(strand.low, edit visited) or @release(strand.high, edit visited)) {
      proof ends_count(self, visited, strand, max_dots)

      // The dots that the search reached are already rigid.
      prove visited.spans(strand) and @freedom(visited) <= 3
      return none
    }
  }

  spec gathered = self
  @pebbles[strand.low][0] = :covers(strand.high)
  prove every group: DotSet {
    if group.spans(strand) { gathered.freedom(group) >= 4 }
  } by {
    ends_count(gathered, group, strand, max_dots)
  }

  prove every group: DotSet {
    @freedom(group) == gathered.freedom(group) - Int(group.spans(strand))
  } by {
    two_dots_changed(gathered, self, group, strand.low, strand.high, max_dots)
  }

  @rigid_group(strand)
}

pub spec fn PebbleGame.is_largest_rigid(self, piece: DotSet, strand: Strand) -> Bool {
  piece.spans(strand) and @freedom(piece) == 3 and every group: DotSet {
    if group.spans(strand) and @freedom(group) <= 3 { piece.has_all(group) }
  }
}

fn PebbleGame.are_both_free(self, dot: Dot) -> Bool {
  @pebbles[dot][0] is :free and @pebbles[dot][1] is :free
}

fn PebbleGame.free_slot(self, dot: Dot) -> Slot? {
  if @pebbles[dot][0] is :free { 0 } else if @pebbles[dot][1] is :free { 1 } else { none }
}

// Frees one more of the dot's pebbles, if a path of braces leads to an unvisited dot that has a
// free one. Each brace on that path is then covered from its other end.
fn PebbleGame.release(edit self, dot: Dot, edit visited: DotSet) -> Bool {
  claim every group: DotSet { @freedom(group) == (old self).freedom(group) }
  claim result
    or (self == old self and @is_dead_end(old visited, visited) and @stays_in(dot, visited))

  for slot in 0..2 {
    invariant every tried in 0..slot { not leads_out(@pebbles[dot][tried], visited) }

    :covers(far) = @pebbles[dot][slot] else continue
    if visited.has(far) { continue }
    visited = visited.plus(far)
    if @free_slot(far) is not none or @release(far, edit visited) {
      @hand_over(dot, slot)
      return true
    }
  }

  false
}

// Frees a pebble, by covering its brace with a free pebble from the far end.
fn PebbleGame.hand_over(edit self, dot: Dot, slot: Slot) {
  claim every group: DotSet { @freedom(group) == (old self).freedom(group) }

  :covers(far) = @pebbles[dot][slot] else panic("the pebble covers a brace")
  spare = @free_slot(far) else panic("the far end has a free pebble")
  @pebbles[far][spare] = :covers(dot)
  @pebbles[dot][slot] = :free
  prove every group: DotSet { @freedom(group) == (old self).freedom(group) } by {
    two_dots_changed(old self, self, group, dot, far, max_dots)
  }
}

// With three free pebbles on a brace's ends, a dot can move against that brace exactly when it can
// reach a fourth. This returns the dots that can't.
fn PebbleGame.rigid_group(self, brace: Strand) -> DotSet {
  proved require @is_pinned(brace)
  claim @is_largest_rigid(result, brace)

  var group = brace.ends()
  for dot in 0..max_dots {
    invariant every other: Dot {
      group.has(other)
        == (other == brace.low or other == brace.high or (other < dot and @free_count(other) == 0))
    }

    if @free_slot(dot) is none { group = group.plus(dot) }
  }

  while @dot_leading_out(group) is some(dot) {
    invariant group.spans(brace) and @is_free_only_at(brace, group)
    invariant every other: DotSet {
      if @is_closed(other) and @is_free_only_at(brace, other) { group.has_all(other) }
    }

    group = group.minus(dot)
  }

  proof ends_count(self, group, brace, max_dots)
  prove every other: DotSet {
    if other.spans(brace) and @freedom(other) <= 3 { group.has_all(other) }
  } by {
    ends_count(self, other, brace, max_dots)
  }

  group
}

// Finds a dot in the group that covers a brace to a dot outside it.
fn PebbleGame.dot_leading_out(self, group: DotSet) -> Dot? {
  claim if result is some(dot) {
    group.has(dot) and not @stays_in(dot, group)
  } else {
    @is_closed(group)
  }

  for dot in 0..max_dots {
    if group.has(dot) and not @stays_in(dot, group) { return dot }
  }

  none
}

fn PebbleGame.stays_in(self, dot: Dot, group: DotSet) -> Bool {
  not (leads_out(@pebbles[dot][0], group) or leads_out(@pebbles[dot][1], group))
}

fn leads_out(pebble: Pebble, group: DotSet) -> Bool {
  pebble is :covers(far) and not group.has(far)
}
