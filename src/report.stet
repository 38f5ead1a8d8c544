// The words that the referee says.
import unicode/wrapping
import ./coach { Forecast, Hint, Mistake, Preview }
import ./command { Typo }
import ./dots { DotCount, DotSet, Strand, letter }
import ./duel { TakenBack, UndoRefusal }
import ./game { Cook, Game, Refusal, Turn }
import ./picture

const label_width = 14
const line_width = 80

const instructions = """
  Take turns joining two dots with a strand. A four-sided frame wobbles, but a
  triangle can't. If your strand stops a group from flexing, you claim all of
  that group's unclaimed strands. A strand inside a piece that's already rigid
  scores nothing, and stays unclaimed until that piece grows. Strands may cross,
  and don't stick where they do. When the whole sheet is rigid, the cook with
  more strands wins. In the picture, strands are dotted until they're claimed.

    A C     join dots A and C (ac and a-c work too)
    moves   list what each move claims and gives away
    try AC  see what a move would do, without making it
    hint    suggest a move
    undo    take back the last move
    board   show the sheet again
    help    show these rules
    quit    leave the game
  """

pub fn help(dot_count: DotCount) -> Text {
  if not picture.can_mislead(dot_count) { return instructions }
  "{instructions}\n\nOn this many dots the picture can mislead, so trust the lists under it."
}

pub fn turn(played: Turn) -> Text {
  opening = "{played.cook.title} draws {played.strand}"
  match played.effect {
    :loose => "{opening}. Nothing stiffens."
    :redundant => "{opening} inside a piece that's already rigid, and scores nothing."
    :stiffened(piece) => {
      count = played.claimed.size.with_noun("strand", "strands")
      "{opening}, and {piece} sets hard! That claims {count}: {strand_names(played.claimed)}."
    }
  }
}

// Who has which strands, and what can still move.
pub fn position(game: Game, in_color: Bool) -> Text {
  var lines = Cook.all.map(cook => holding(game, cook, in_color))
  if not game.is_over() {
    lines.push(holding(game, none, in_color))
    lines.append(moving_parts(game))
  }

  lines.join("\n")
}

// In color, these rows are also the key to the picture.
fn holding(game: Game, owner: Cook?, in_color: Bool) -> Text {
  strands = game.drawn.filter(each => each.owner == owner).map(each => each.strand)
  listing = if strands.is_empty() { "0" } else { "{strands.size}: {strand_names(strands)}" }
  line = row(owner?.title else "Unclaimed", listing)
  if in_color { picture.ink_of(owner).paint(line) } else { line }
}

fn moving_parts(game: Game) -> List<Text> {
  var lines = List<Text>()
  if not game.lattice.pieces.is_empty() {
    lines.push(row("Pieces", piece_names(game.lattice.pieces)))
  }

  hinges = game.lattice.hinges()
  if hinges.is_empty() { lines.push(row("Hinges", "none")) }
  for hinge in hinges {
    lines.push(row("Hinge at {letter(hinge.dot)}", piece_names(hinge.pieces)))
  }

  var bare = List<Text>()
  for dot in 0..game.dot_count {
    if game.lattice.pieces_at(dot).is_empty() { bare.push("{letter(dot)}") }
  }

  if not bare.is_empty() { lines.push(row("Bare dots", bare.join(" "))) }
  lines
}

fn row(label: Str, contents: Str) -> Text {
  lines = wrapping.at_spaces(contents, F64(line_width - label_width), word => F64(word.size))
  "  {label}".pad_end(label_width) + lines.join("\n" + " ".repeat(label_width))
}

fn strand_names(strands: [Strand]) -> Text { strands.map(strand => "{strand}").sorted().join(" ") }

// The largest piece comes first.
fn piece_names(pieces: [DotSet]) -> Text {
  pieces.map(piece => "{piece}").sorted_by(name => (-name.size, name[..])).join(", ")
}

pub fn prompt(game: Game) -> Text {
  "{game.to_move.title}, join two dots from A to {letter(game.dot_count - 1)}:"
}

pub fn refusal(game: Game, strand: Strand, reason: Refusal) -> Text {
  match reason {
    :game_over => "The game is over."
    :off_sheet => "There's no dot {letter(strand.high)} among these {game.dot_count}."
    :already_drawn => "{strand} has already been drawn."
  }
}

pub table typo(kind: Typo) -> Str {
  :unknown  => "Type two dots, such as A C, or type help."
  :same_dot => "A strand needs two different dots."
}

pub fn take_back(undone: [TakenBack]) -> Text {
  undone.map(each => "{each.cook.title} takes back {each.strand}.").join("\n")
}

pub table undo_refusal(reason: UndoRefusal) -> Str {
  :no_move => "There's no move to take back."
  :claimed => "That would take back a claim, and claims are for good."
}

pub fn ending(game: Game) -> Text {
  scores = Cook.all.map(cook => "{cook.title} {game.score(cook)}").join(", ")
  if not game.is_over() { return "The cage is left unfinished: {scores}." }
  verdict = if game.leader() is some(winner) { "{winner.title} wins!" } else { "It's a tie." }
  "The cage is rigid: {scores}. {verdict}"
}

// Moves with the same claim and risk share a row, and the best rows come first.
pub fn moves(cook: Cook, forecasts: [Forecast]) -> Text {
  rival = cook.rival()
  var lines: List<Text> = [
    "What {cook.title} would claim (+), and the most that {rival.title} could claim next (-):",
  ]

  ranked = forecasts.sorted_by(each => (-each.net(), -each.claims))
  for (claims, risk), alike in ranked.group_by(each => (each.claims, each.risk)) {
    label = if claims == 0 and risk == 0 { "Harmless" } else { "+{claims} -{risk}" }
    lines.push(row(label, strand_names(alike.map(each => each.strand))))
  }

  lines.join("\n")
}

pub fn preview(supposed: Preview) -> Text {
  sequel = match supposed.reply {
    :strongest(reply) => "Suppose {turn(reply)}"
    :nothing_to_claim => "{supposed.turn.cook.rival().title} would have nothing to claim."
    :game_over => "That would end the game."
  }

  "Suppose {turn(supposed.turn)}\n{sequel}"
}

pub fn hint(game: Game, best: Hint) -> Text {
  outlook = match coach.horizon(game) {
    :whole_game if best.worth == 0 => "With best play, it's a tie."
    :whole_game => {
      winner = if best.worth > 0 { game.to_move } else { game.to_move.rival() }
      "With best play, {winner.title} wins by {best.worth.abs()}."
    }
    :two_turns => "That looks only two turns ahead."
  }

  "Hint: {best.strand}. {outlook}"
}

// Only what was worked out to the end of the game is stated as a fact.
pub fn review(game: Game, mistakes: [Mistake]) -> Text {
  (heading, verb, nothing_found) = match coach.horizon(game) {
    :whole_game => ("Review, against best play:", "was", "No mistakes.")
    :two_turns =>
      ("Review, looking only two turns ahead:", "looked", "No other move looked better.")
  }

  if mistakes.is_empty() { return "{heading}\n  {nothing_found}" }
  lines = mistakes.map(made => mistake(made, verb)).join("\n")
  "{heading}\n{lines}"
}

fn mistake(made: Mistake, verb: Str) -> Text {
  "  Turn {made.turn_number}: {made.cook.title} drew {made.drew}, "
    + "but {made.better} {verb} better by {made.margin}."
}
