import ./helpers { all_named, named }

fn lattice_of(names: Str) -> Lattice {
  var lattice = Lattice()
  for strand in all_named(names) { _ = lattice.add(strand) }
  lattice
}

fn effect_of(name: Str, after: Str) -> Text {
  var lattice = lattice_of(after)
  match lattice.add(named(name)) {
    :loose => "loose"
    :redundant => "redundant"
    :stiffened(piece) => "{piece}"
  }
}

fn names_of(pieces: [DotSet]) -> Text { pieces.map(piece => "{piece}").sorted().join(" ") }

test "a triangle is rigid" { expect effect_of("AC", after: "AB BC") == "ABC" }

test "a four-sided frame wobbles until it has a diagonal, and needs only one" {
  expect effect_of("AD", after: "AB BC CD") == "loose"
  expect effect_of("AC", after: "AB BC CD AD") == "ABCD"
  expect effect_of("BD", after: "AB BC CD AD AC") == "redundant"
}

test "a web with no triangle turns rigid through one strand" {
  web = "AD AE AF BD BE BF CD CE"
  expect names_of(lattice_of(web).pieces) == web
  expect effect_of("CF", after: web) == "ABCDEF"
}

test "two pieces are locked by three strands, unless those meet at one dot" {
  triangles = "AB BC AC DE EF DF"
  expect effect_of("BE", after: "{triangles} AD") == "loose"
  expect effect_of("CF", after: "{triangles} AD BE") == "ABCDEF"
  expect names_of(lattice_of("{triangles} AD AE AF").pieces) == "ABC ADEF"
}

test "pieces hinge at the dots that they share" {
  hinges = lattice_of("AB BC AC CD DE CE CF FZ XY").hinges()
  expect hinges.map(hinge => "{hinge.dot}: {names_of(hinge.pieces)}")
    == ["2: ABC CDE CF", "5: CF FZ"]
}
