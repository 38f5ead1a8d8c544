// A plain referee for two people, for the tests to compare the program's words against. It judges
// by linear algebra, and shares no code with the game or its report.
import ./dots { Dot, DotCount, Strand }
import ./model { Framework }

const cooks = ["Amber", "Cocoa"]
const nobody = "Unclaimed"

data Held { strand: Strand, owner: Text }

pub type Referee {
  dot_count: DotCount,
  framework: Framework,
  drawn: List<Held> = [],
  pub readonly said: List<Text> = [],  // These lines are never wrapped.
}

pub fn Referee.new(dot_count: DotCount) -> Referee {
  var referee = Referee { dot_count, framework: Framework(dot_count) }
  referee.show_position()
  referee
}

pub fn Referee.is_done(self) -> Bool { @framework.is_rigid() }

pub fn letters_of(dots: [Int]) -> Text {
  dots.map(dot => "ABCDEFGHIJKLMNOPQRSTUVWXYZ"[dot..dot + 1]).join("")
}

// Answers a cook who names these two dots.
pub fn Referee.hear(edit self, one: Dot, other: Dot) {
  strand = @accept(one, other) else return @prompt()
  @draw(strand)
  @show_position()
}

// Takes back the last strand by drawing the others again on a new sheet, unless that costs a point.
pub fn Referee.hear_undo(edit self) {
  if @drawn.is_empty() {
    @said.push("There's no move to take back.")
    return @prompt()
  }

  last = @drawn.size - 1
  var earlier = Referee(@dot_count)
  for held in @drawn[..last] { earlier.draw(held.strand) }
  if cooks.any(cook => earlier.strands_of(cook) != @strands_of(cook)) {
    @said.push("That would take back a claim, and claims are for good.")
    return @prompt()
  }

  @said.push("{cooks[last % 2]} takes back {strand_names([@drawn[last].strand])}.")
  @drawn = earlier.drawn
  @framework = earlier.framework
  @show_position()
}

// The strand between two dots, or none after saying why it can't be drawn.
fn Referee.accept(edit self, one: Dot, other: Dot) -> Strand? {
  if one == other { return @refuse("A strand needs two different dots.") }

  strand = Strand { low: min(one, other), high: max(one, other) }
  if strand.high >= @dot_count {
    @refuse("There's no dot {letters_of([strand.high])} among these {@dot_count}.")
  } else if @drawn.any(held => held.strand == strand) {
    @refuse("{strand_names([strand])} has already been drawn.")
  } else {
    strand
  }
}

fn Referee.refuse(edit self, why: Str) -> Strand? {
  @said.push(why)
  none
}

fn Referee.draw(edit self, strand: Strand) {
  cook = cooks[@drawn.size % 2]
  opening = "{cook} draws {strand_names([strand])}"
  was_held = @framework.holds(strand.low, strand.high)
  @framework.add(strand)
  @drawn.push(Held { strand, owner: nobody })
  group = @framework.piece_of(strand)
  if was_held {
    @said.push("{opening} inside a piece that's already rigid, and scores nothing.")
  } else if group.size == 2 {
    @said.push("{opening}. Nothing stiffens.")
  } else {
    var won = List<Strand>()
    for edit held in @drawn {
      if held.owner == nobody and group.has(held.strand.low) and group.has(held.strand.high) {
        held.owner = cook
        won.push(held.strand)
      }
    }

    count = if won.size == 1 { "1 strand" } else { "{won.size} strands" }
    @said.push(
      "{opening}, and {letters_of(group)} sets hard! That claims {count}: {strand_names(won)}."
    )
  }
}

fn Referee.show_position(edit self) {
  for cook in cooks { @show_strands(cook) }
  if @is_done() { return @show_ending() }

  @show_strands(nobody)
  pieces = @framework.piece_names().sorted_by(name => -name.size)
  if not pieces.is_empty() { @show_row("Pieces", pieces.join(", ")) }

  letters = List.filled_by(@dot_count, dot => letters_of([dot]))
  hinges = letters.filter(letter => pieces.count(piece => piece.contains(letter)) > 1)
  if hinges.is_empty() { @show_row("Hinges", "none") }
  for letter in hinges {
    @show_row("Hinge at {letter}", pieces.filter(piece => piece.contains(letter)).join(", "))
  }

  bare = letters.filter(letter => not pieces.any(piece => piece.contains(letter)))
  if not bare.is_empty() { @show_row("Bare dots", bare.join(" ")) }
  @prompt()
}

fn Referee.show_ending(edit self) {
  (amber, cocoa) = (@strands_of("Amber").size, @strands_of("Cocoa").size)
  verdict = if amber == cocoa { "It's a tie." } else { "{cooks[Int(cocoa > amber)]} wins!" }
  @said.push("The cage is rigid: Amber {amber}, Cocoa {cocoa}. {verdict}")
}

fn Referee.show_strands(edit self, owner: Str) {
  strands = @strands_of(owner)
  @show_row(owner, if strands.is_empty() { "0" } else { "{strands.size}: {strand_names(strands)}" })
}

fn Referee.show_row(edit self, label: Str, contents: Str) {
  @said.push("  {label.pad_end(12)}{contents}")
}

fn Referee.prompt(edit self) {
  @said.push("{cooks[@drawn.size % 2]}, join two dots from A to {letters_of([@dot_count - 1])}:")
}

fn Referee.strands_of(self, owner: Str) -> List<Strand> {
  @drawn.filter(held => held.owner == owner).map(held => held.strand)
}

fn strand_names(strands: [Strand]) -> Text {
  strands.map(strand => letters_of([strand.low, strand.high])).sorted().join(" ")
}

// The rest is the coach's part.

pub fn Referee.hear_moves(edit self) {
  (cook, rival) = (@cook_in(0), @cook_in(1))
  @said.push("What {cook} would claim (+), and the most that {rival} could claim next (-):")
  rated = @legal().map(strand => (@claim_of(strand), @risk_of(strand), strand))
  for net in reverse -@drawn.size - 2..=@drawn.size + 1 {
    for claims in reverse 0..=@drawn.size + 1 {
      strands =
        rated.filter(each => each.0 == claims and each.0 - each.1 == net).map(each => each.2)
      label = "+{claims} -{claims - net}".replace("+0 -0", "Harmless")
      if not strands.is_empty() { @show_row(label, strand_names(strands)) }
    }
  }

  @prompt()
}

pub fn Referee.hear_try(edit self, one: Dot, other: Dot) {
  strand = @accept(one, other) else return @prompt()
  after = @after(strand)
  risk = @risk_of(strand)
  @said.push("Suppose {after.said[0]}")
  @said.push(match after.legal().first_where(reply => after.claim_of(reply) == risk) {
    none => "That would end the game."
    some(_) if risk == 0 => "{@cook_in(1)} would have nothing to claim."
    some(reply) => "Suppose {after.after(reply).said[0]}"
  })

  @prompt()
}

pub fn Referee.hear_hint(edit self, edit solved: Solved) {
  (strand, worth) = @best_move(edit solved)
  outlook = if @dot_count > 7 {
    "That looks only two turns ahead."
  } else if worth == 0 {
    "With best play, it's a tie."
  } else {
    "With best play, {@cook_in(Int(worth < 0))} wins by {worth.abs()}."
  }

  @said.push("Hint: {strand_names([strand])}. {outlook}")
  @prompt()
}

pub fn Referee.give_review(edit self, edit solved: Solved) {
  basis = if @dot_count > 7 { "looking only two turns ahead" } else { "against best play" }
  @said.push("Review, {basis}:")
  var earlier = Referee(@dot_count), is_flawless = true
  for at, held in @drawn {
    (better, worth) = earlier.best_move(edit solved)
    loss = worth - earlier.worth_of(held.strand, edit solved)
    if loss > 0 {
      made = "Turn {at + 1}: {cooks[at % 2]} drew {strand_names([held.strand])}"
      verb = if @dot_count > 7 { "looked" } else { "was" }
      @said.push("  {made}, but {strand_names([better])} {verb} better by {loss}.")
      is_flawless = false
    }

    earlier.draw(held.strand)
  }

  if is_flawless {
    @said.push(if @dot_count > 7 { "  No other move looked better." } else { "  No mistakes." })
  }
}

fn Referee.cook_in(self, turns: Int) -> Str { cooks[(@drawn.size + turns) % 2] }

// These are in alphabetical order.
pub fn Referee.legal(self) -> List<Strand> {
  var strands = List<Strand>()
  for low in 0..@dot_count {
    for high in low + 1..@dot_count { strands.push(Strand { low, high }) }
  }

  strands.filter(strand => not @is_done() and not @drawn.any(held => held.strand == strand))
}

// A referee who has said nothing but this move's announcement.
pub fn Referee.after(self, strand: Strand) -> Referee {
  var after = Referee { dot_count: @dot_count, framework: @framework, drawn: @drawn }
  after.draw(strand)
  after
}

fn Referee.claim_of(self, strand: Strand) -> Int {
  @after(strand).strands_of(@cook_in(0)).size - @strands_of(@cook_in(0)).size
}

fn Referee.risk_of(self, strand: Strand) -> Int {
  after = @after(strand)
  after.legal().map(reply => after.claim_of(reply)).max() else 0
}

pub fn Referee.best_move(self, edit solved: Solved) -> (Strand, Int) {
  rated = @legal().map(strand => (strand, @worth_of(strand, edit solved)))
  highest = rated.map(each => each.1).max()
  rated.first_where(each => each.1 == highest) else panic("the game isn't over")
}

pub fn Referee.worth_of(self, strand: Strand, edit solved: Solved) -> Int {
  if @dot_count > 7 { return @claim_of(strand) - @risk_of(strand) }

  lead = @strands_of(@cook_in(0)).size - @strands_of(@cook_in(1)).size
  lead + @claim_of(strand) - @after(strand).gain_to_come(edit solved)
}

// What the cook to move gains with best play, for each shape on one sheet that's been met.
pub type Solved = Map<Text, Int>

// This tries every line of play.
fn Referee.gain_to_come(self, edit solved: Solved) -> Int {
  shape = @shape()
  if solved.get(shape) is some(known) { return known }

  gains = @legal().map(strand => @claim_of(strand) - @after(strand).gain_to_come(edit solved))
  solved[shape] = gains.max() else 0
  solved[shape]
}

// For each pair of dots, whether it has no strand, an unclaimed one or a claimed one. The dots are
// put in order by their strands, so that most positions that differ only in their dots' names have
// the same shape. Any order would be sound.
pub fn Referee.shape(self) -> Text {
  var links = List.filled(@dot_count, List.filled(@dot_count, 0))
  for held in @drawn {
    link = if held.owner == nobody { 1 } else { 8 }
    links[held.strand.low][held.strand.high] = link
    links[held.strand.high][held.strand.low] = link
  }

  dots = List.filled_by(@dot_count, dot => Int(dot))
  order =
    dots.sorted_by(dot => (links[dot].sum(), dots.sum(far => links[dot][far] * links[far].sum())))
  order.flat_map(one => order.map(other => "{links[one][other]}")).join("")
}
