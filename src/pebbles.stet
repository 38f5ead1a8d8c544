// The pebble game of Jacobs and Hendrickson, which judges rigidity from the connections alone.
//
// A dot can move in two ways, so it has two pebbles. A strand that takes away a way to move is a
// brace, and is covered by a pebble from one of its ends. A rigid group can still slide two ways
// and turn, so three free pebbles can always be gathered on any two of its dots, but never four.
import ./dots { Dot, DotSet, Strand, max_dots }

// A pebble stays with its dot. When it covers a brace, it names the dot at the far end.
type Pebble = free | covers(Dot)

type Slot = Int where 0 <= it < 2

pub type PebbleGame { pebbles: [[Pebble; 2]; max_dots] }

pub fn PebbleGame.new() -> PebbleGame { PebbleGame { pebbles: [[:free; 2]; max_dots] } }

// Adds the strand as a brace, and returns the largest rigid group that holds it. That's just its
// two ends if it stiffened nothing. Returns none if its ends were already held rigid.
pub fn PebbleGame.brace(edit self, strand: Strand) -> DotSet? {
  while not (@are_both_free(strand.low) and @are_both_free(strand.high)) {
    // The ends start as visited, so that neither takes a pebble from the other.
    var visited = strand.ends()
    if not (@release(strand.low, edit visited) or @release(strand.high, edit visited)) {
      return none
    }
  }

  @pebbles[strand.low][0] = :covers(strand.high)
  @rigid_group(strand)
}

fn PebbleGame.are_both_free(self, dot: Dot) -> Bool {
  @pebbles[dot][0] is :free and @pebbles[dot][1] is :free
}

fn PebbleGame.free_slot(self, dot: Dot) -> Slot? {
  if @pebbles[dot][0] is :free { 0 } else if @pebbles[dot][1] is :free { 1 } else { none }
}

// Frees one more of the dot's pebbles, if a path of braces leads to an unvisited dot that has a
// free one. Each brace on that path is then covered from its other end.
fn PebbleGame.release(edit self, dot: Dot, edit visited: DotSet) -> Bool {
  for slot in 0..2 {
    :covers(far) = @pebbles[dot][slot] else continue
    if visited.has(far) { continue }
    visited = visited.plus(far)
    if @free_slot(far) is not none or @release(far, edit visited) {
      @hand_over(dot, slot)
      return true
    }
  }

  false
}

// Frees a pebble, by covering its brace with a free pebble from the far end.
fn PebbleGame.hand_over(edit self, dot: Dot, slot: Slot) {
  :covers(far) = @pebbles[dot][slot] else panic("the pebble covers a brace")
  spare = @free_slot(far) else panic("the far end has a free pebble")
  @pebbles[far][spare] = :covers(dot)
  @pebbles[dot][slot] = :free
}

// With three free pebbles on a brace's ends, a dot can move against that brace exactly when it can
// reach a fourth. This returns the dots that can't.
fn PebbleGame.rigid_group(self, brace: Strand) -> DotSet {
  var group = brace.ends()
  for dot in 0..max_dots {
    if @free_slot(dot) is none { group = group.plus(dot) }
  }

  while @dot_leading_out(group) is some(dot) { group = group.minus(dot) }
  group
}

// Finds a dot in the group that covers a brace to a dot outside it.
fn PebbleGame.dot_leading_out(self, group: DotSet) -> Dot? {
  for dot in 0..max_dots {
    if group.has(dot)
        and @pebbles[dot].any(pebble => pebble is :covers(far) and not group.has(far)) {
      return dot
    }
  }

  none
}
