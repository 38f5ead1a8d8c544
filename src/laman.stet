// What the claims mean by "rigid". It depends on the strands alone, and not on any pebbles or on
// the order of play. Laman's theorem says that it's the same as being rigid in general position.
import ./dots { Dot, DotCount, DotSet, End, Strand, max_dots, sheet }

part proofs/laman

// Some strands, chosen to hold a group rigid.
pub spec data Bracing { braces: List<Strand> }

// Laman's count for a group: two for each dot, less one for each brace inside it.
pub spec fn freedom(braces: [Strand], group: DotSet) -> Int {
  2 * group.dots_below(max_dots) - braces_in(braces, group)
}

pub spec fn braces_in(braces: [Strand], group: DotSet) -> Int {
  braces.count(brace => group.spans(brace))
}

// No brace is wasted: any k dots, from two up, have at most 2k - 3 braces among them.
pub spec fn are_independent(braces: [Strand]) -> Bool {
  every group: DotSet, pair: Strand {
    if group.spans(pair) { freedom(braces, group) >= 3 }
  }
}

pub spec fn Bracing.is_from(self, strands: [Strand]) -> Bool {
  are_independent(@braces) and every brace in @braces { strands.has(brace) }
}

// A group of k dots is rigid if 2k - 3 independent braces can be chosen from the strands inside it.
pub spec fn is_rigid(strands: [Strand], group: DotSet) -> Bool {
  any bracing: Bracing {
    bracing.is_from(strands) and freedom(bracing.braces, group) == 3
  }
}
