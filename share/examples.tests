// The small study that most tests start from, with the marks and the trees that they try on it.
import ./mark_changes { MarkChanges, Shift }
import ./matrix { Cell, Mark, Matrix }
import ./newick
import ./review { Change }
import ./study { Candidate, Study, WrittenTree }

pub fn cell(species: Str, trait_name: Str) -> Cell { Cell { species, trait_name } }

// These all have to be about one species.
pub fn together(changes: [Change]) -> MarkChanges {
  MarkChanges {
    species: changes[0].cell.species,
    by_trait: Map.of(changes, it => (it.cell.trait_name, Shift { from: it.from, to: it.to })),
  }
}

// A study that's small enough to score by hand.
//
//            Mei  Yi  Dilong  Zuolong   Changes on North   on South
//   Wings     1    1    0       0              1               2
//   Crest     1    0    ?       0              1               1
//   Claws     1    0    ?       0              1               1
//   Beak      0    0    0       ?              0               0
//
// North is ((Mei, Yi), (Dilong, Zuolong)), and leads with 3. South is ((Mei, Dilong), (Yi,
// Zuolong)), and has 4. Finding a crest or claws on Dilong costs North one more change, and South
// none.
pub fn small_study() -> Study {
  var matrix = Matrix { species: ["Mei", "Yi", "Dilong", "Zuolong"] }
  for row in [("Wings", "1100"), ("Crest", "10?0"), ("Claws", "10?0"), ("Beak", "000?")] {
    (trait_name, codes) = row
    matrix.traits.push(trait_name)
    for i, species in copy matrix.species {
      mark = Mark.all.first_where(it => it.code[0] == codes[i]) else never
      matrix.set(Cell { species, trait_name }, mark)
    }
  }

  Study {
    matrix,
    candidates: [
      Candidate { id: "1", name: north.name, tree: newick.read(north.pairs, matrix.species) },
      Candidate { id: "2", name: south.name, tree: newick.read(south.pairs, matrix.species) },
    ],
  }
}

// This is the table of `small_study`.
pub const small_sheet = """
  Species,Wings,Crest,Claws,Beak
  Mei,1,1,1,0
  Yi,1,0,0,0
  Dilong,0,?,?,0
  Zuolong,0,0,0,?
  """

pub const north = WrittenTree { name: "North", pairs: "((Mei, Yi), (Dilong, Zuolong))" }
pub const south = WrittenTree { name: "South", pairs: "((Mei, Dilong), (Yi, Zuolong))" }

// This needs 2 changes for wings, 1 for a crest and 1 for claws.
pub const east = WrittenTree { name: "East", pairs: "(Yi, (Dilong, (Mei, Zuolong)))" }

// In `small_study`, a beak leaves North in the lead. A crest or claws makes a tie, and the two
// together put South ahead.
pub fn beak() -> Change {
  Change { cell: cell("Zuolong", "Beak"), from: :unknown, to: :present }
}

pub fn crest() -> Change { Change { ..beak(), cell: cell("Dilong", "Crest") } }
pub fn claws() -> Change { Change { ..beak(), cell: cell("Dilong", "Claws") } }

// Without Mei's claws, Dilong's cost both trees the same.
pub fn forget_claws() -> Change {
  Change { cell: cell("Mei", "Claws"), from: :present, to: :unknown }
}

pub fn restore_claws() -> Change { Change { ..forget_claws(), from: :unknown, to: :present } }

// This costs both trees the same.
pub fn dilongs_beak() -> Change {
  Change { cell: cell("Dilong", "Beak"), from: :absent, to: :present }
}
