// Dots, sets of dots, and the strands that join them.

pub const max_dots = 26  // Each dot is named by a letter.

pub type Dot = Int where 0 <= it < max_dots

// It takes three dots to make anything that can be stiffened.
pub type DotCount = Int where 3 <= it <= max_dots

pub fn letter(dot: Dot) -> Char { Char(u8(Int('A') + dot)) }

pub type DotSet { bits: u32 } where bits < 1 << max_dots

pub fn DotSet.new() -> DotSet {
  claim every dot: Dot { not result.has(dot) }

  DotSet { bits: 0 }
}

pub fn DotSet.has(self, dot: Dot) -> Bool { ((@bits >> dot) & 1) == 1 }

pub fn DotSet.plus(self, dot: Dot) -> DotSet {
  claim every other: Dot { result.has(other) == (@has(other) or other == dot) }

  DotSet { bits: @bits | (u32(1) << dot) }
}

pub fn DotSet.minus(self, dot: Dot) -> DotSet {
  claim every other: Dot { result.has(other) == (@has(other) and other != dot) }

  DotSet { bits: @bits & ~(u32(1) << dot) }
}

pub fn DotSet.has_all(self, other: DotSet) -> Bool {
  claim result == every dot: Dot { @has(dot) or not other.has(dot) }

  (other.bits & ~@bits) == 0
}

pub spec fn DotSet.union(self, other: DotSet) -> DotSet {
  claim every dot: Dot { result.has(dot) == (@has(dot) or other.has(dot)) }

  DotSet { bits: @bits | other.bits }
}

pub spec fn DotSet.common(self, other: DotSet) -> DotSet {
  claim every dot: Dot { result.has(dot) == (@has(dot) and other.has(dot)) }

  DotSet { bits: @bits & other.bits }
}

// Whether both ends of the strand are in the set.
pub fn DotSet.spans(self, strand: Strand) -> Bool { @has(strand.low) and @has(strand.high) }

pub fn DotSet.count(self) -> Int {
  claim result == @dots_below(max_dots)

  @bits.count_ones()
}

// Proofs count the dots below an end, so that they can go by induction.
pub type End = Int where 0 <= it <= max_dots

pub spec fn DotSet.dots_below(self, end: End) -> Int {
  if end == 0 { 0 } else { @dots_below(end - 1) + Int(@has(end - 1)) }
}

// All the dots on a sheet of this many.
pub spec fn sheet(dot_count: DotCount) -> DotSet {
  claim every dot: Dot { result.has(dot) == (dot < dot_count) }

  DotSet { bits: (u32(1) << dot_count) - 1 }
}

pub proof fn fills_sheet(group: DotSet, dot_count: DotCount) {
  require sheet(dot_count).has_all(group)
  claim (group.count() == dot_count) == group.has_all(sheet(dot_count))
  claim if group.count() == dot_count { group == sheet(dot_count) }
}

pub DotSet is Shown {
  fn text(self) -> Text {
    var letters = ""
    for dot in 0..max_dots {
      if @has(dot) { letters.push_char(letter(dot)) }
    }

    letters
  }
}

// The ends are kept in order, so that AB and BA are the same strand.
pub data Strand { low: Dot, high: Dot } where low < high

pub fn Strand.between(one: Dot, other: Dot) -> Strand? {
  claim (result is none) == (one == other)
  claim if result is some(strand) { strand.ends().has(one) and strand.ends().has(other) }

  if one == other { none } else { Strand { low: min(one, other), high: max(one, other) } }
}

pub fn Strand.ends(self) -> DotSet {
  claim every dot: Dot { result.has(dot) == (dot == @low or dot == @high) }

  DotSet().plus(@low).plus(@high)
}

pub Strand is Shown {
  fn text(self) -> Text { "{letter(@low)}{letter(@high)}" }
}

pub spec fn Strand.precedes(self, other: Strand) -> Bool {
  @low < other.low or (@low == other.low and @high < other.high)
}

// This also rules out a strand that's listed twice.
pub spec fn is_alphabetical(strands: [Strand]) -> Bool {
  every later in 0..strands.size {
    every earlier in 0..later { strands[earlier].precedes(strands[later]) }
  }
}

// Every strand that fits on a sheet of this many dots, in alphabetical order.
pub fn all_strands(dot_count: DotCount) -> List<Strand> {
  claim every strand: Strand { result.has(strand) == (strand.high < dot_count) }
  claim is_alphabetical(result)

  var strands = List<Strand>()
  for low in 0..dot_count {
    for high in low + 1..dot_count {
      invariant every strand: Strand {
        strands.has(strand)
          == (strand.high < dot_count
            and (strand.low < low or (strand.low == low and strand.high < high)))
      }

      strands.push(Strand { low, high })
    }
  }

  strands
}
