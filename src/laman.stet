// What the claims mean by "rigid". It depends on the strands alone, and not on any pebbles.
import ./dots { Dot, DotSet, Strand, max_dots }

// Laman's count for a group: two for each dot, less one for each brace inside it.
pub spec fn freedom(braces: [Strand], group: DotSet) -> Int {
  2 * group.dots_below(max_dots) - braces.count(brace => group.spans(brace))
}
