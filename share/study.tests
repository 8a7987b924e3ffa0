// A study that's small enough to score by hand, which many tests share.
//
//            Mei  Yi  Dilong  Zuolong   Changes on North   on South
//   Wings     1    1    0       0              1               2
//   Crest     1    0    ?       0              1               1
//   Claws     1    0    ?       0              1               1
//   Beak      0    0    0       ?              0               0
//
// North is ((Mei, Yi), (Dilong, Zuolong)), and leads with 3. South is ((Mei, Dilong), (Yi,
// Zuolong)), and has 4. Finding a crest or claws on Dilong costs North one more change, and South
// none.
pub fn small_study() -> Study {
  var matrix = Matrix { species: ["Mei", "Yi", "Dilong", "Zuolong"] }
  for row in [("Wings", "1100"), ("Crest", "10?0"), ("Claws", "10?0"), ("Beak", "000?")] {
    (trait_name, codes) = row
    matrix.traits.push(trait_name)
    for i, species in copy matrix.species {
      mark = Mark.all.first_where(it => it.code[0] == codes[i]) else never
      matrix.set(Cell { species, trait_name }, mark)
    }
  }

  north = newick.read("((Mei, Yi), (Dilong, Zuolong))", matrix.species)
  south = newick.read("((Mei, Dilong), (Yi, Zuolong))", matrix.species)
  Study {
    matrix,
    candidates: [
      Candidate { id: "1", name: "North", tree: north },
      Candidate { id: "2", name: "South", tree: south },
    ],
  }
}

pub fn cell(species: Str, trait_name: Str) -> Cell { Cell { species, trait_name } }
