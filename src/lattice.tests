import ./dots { DotCount, all_strands }
import ./helpers { all_named, named, shuffled_strands }
import ./model { Framework }

fn lattice_of(names: Str) -> Lattice {
  var lattice = Lattice()
  for strand in all_named(names) { _ = lattice.add(strand) }
  lattice
}

fn effect_of(name: Str, after: Str) -> Text {
  var lattice = lattice_of(after)
  match lattice.add(named(name)) {
    :loose => "loose"
    :redundant => "redundant"
    :stiffened(piece) => "{piece}"
  }
}

fn piece_names(pieces: [DotSet]) -> Text { pieces.map(piece => "{piece}").sorted().join(" ") }

test "a triangle is rigid" { expect effect_of("AC", after: "AB BC") == "ABC" }

test "a four-sided frame wobbles until it has a diagonal, and needs only one" {
  expect effect_of("AD", after: "AB BC CD") == "loose"
  expect effect_of("AC", after: "AB BC CD AD") == "ABCD"
  expect effect_of("BD", after: "AB BC CD AD AC") == "redundant"
}

test "a web with no triangle turns rigid through one strand" {
  web = "AD AE AF BD BE BF CD CE"
  expect piece_names(lattice_of(web).pieces) == web
  expect effect_of("CF", after: web) == "ABCDEF"
}

test "two pieces are locked by three strands, unless those meet at one dot" {
  triangles = "AB BC AC DE EF DF"
  expect effect_of("BE", after: "{triangles} AD") == "loose"
  expect effect_of("CF", after: "{triangles} AD BE") == "ABCDEF"
  expect piece_names(lattice_of("{triangles} AD AE AF").pieces) == "ABC ADEF"
}

test "pieces hinge at the dots that they share" {
  hinges = lattice_of("AB BC AC CD DE CE CF FZ XY").hinges()
  expect hinges.map(hinge => "{hinge.dot}: {piece_names(hinge.pieces)}")
    == ["2: ABC CDE CF", "5: CF FZ"]
}

fn add_to_both(edit lattice: Lattice, edit framework: Framework, strand: Strand) {
  was_held = framework.holds(strand.low, strand.high)
  framework.add(strand)
  effect = lattice.add(strand)
  expect (effect is :redundant) == was_held
  expect piece_names(lattice.pieces) == framework.piece_names().join(" ")
}

// Tries every subset of the remaining strands, and returns how many there were.
fn compare_every_web(lattice: Lattice, framework: Framework, remaining: [Strand]) -> Int {
  var webs = 1
  for at, strand in remaining {
    var next_lattice = copy lattice, next_framework = copy framework
    add_to_both(edit next_lattice, edit next_framework, strand)
    webs += compare_every_web(next_lattice, next_framework, remaining[at + 1..])
  }

  webs
}

test "every web on six dots has the pieces that linear algebra finds" {
  expect compare_every_web(Lattice(), Framework(6), all_strands(6)) == 32_768
}

test "a web of any size has them too, in any order" (dot_count: DotCount, seed: Int) {
  var lattice = Lattice(), framework = Framework(dot_count)
  for strand in shuffled_strands(dot_count, seed) {
    add_to_both(edit lattice, edit framework, strand)
    if framework.is_rigid() { break }
  }
}
