import random

// A study that's small enough to score by hand, which many tests share.
//
//            Mei  Yi  Dilong  Zuolong   Changes on North   on South
//   Wings     1    1    0       0              1               2
//   Crest     1    0    ?       0              1               1
//   Claws     1    0    ?       0              1               1
//   Beak      0    0    0       ?              0               0
//
// North is ((Mei, Yi), (Dilong, Zuolong)), and leads with 3. South is ((Mei, Dilong), (Yi,
// Zuolong)), and has 4. Finding a crest or claws on Dilong costs North one more change, and South
// none.
pub fn small_study() -> Study {
  var matrix = Matrix { species: ["Mei", "Yi", "Dilong", "Zuolong"] }
  for row in [("Wings", "1100"), ("Crest", "10?0"), ("Claws", "10?0"), ("Beak", "000?")] {
    (trait_name, codes) = row
    matrix.traits.push(trait_name)
    for i, species in copy matrix.species {
      mark = Mark.all.first_where(it => it.code[0] == codes[i]) else never
      matrix.set(Cell { species, trait_name }, mark)
    }
  }

  north = newick.read("((Mei, Yi), (Dilong, Zuolong))", matrix.species)
  south = newick.read("((Mei, Dilong), (Yi, Zuolong))", matrix.species)
  Study {
    matrix,
    candidates: [
      Candidate { id: "1", name: "North", tree: north },
      Candidate { id: "2", name: "South", tree: south },
    ],
  }
}

pub fn cell(species: Str, trait_name: Str) -> Cell { Cell { species, trait_name } }

// A generated study. Its species and traits are named by number, and its trees have any shape.
pub data Sketch {
  species_count: SpeciesCount,
  trait_count: TraitCount,
  tree_count: TreeCount,
  marks: [Mark?; 40],  // None is a mark that nobody has entered.
  seed: u64,
}

pub type SpeciesCount = Int where 2 <= it <= 8
pub type TraitCount = Int where 1 <= it <= 5
pub type TreeCount = Int where 0 <= it <= 5

pub fn Sketch.study(self) -> Study {
  var matrix = Matrix {
    species: List.filled_by(@species_count, i => "Species {i}"),
    traits: List.filled_by(@trait_count, i => "Trait {i}"),
  }

  for i, at in matrix.cells() {
    if @marks[i] is some(mark) { matrix.set(at, mark) }
  }

  var rng = random.new(@seed), candidates = List<Candidate>()
  for i in 0..@tree_count {
    var parts = matrix.species.map(name => Tree.tip(name))
    while parts.size > 1 {
      upper = parts.remove(rng.below(parts.size))
      lower = parts.remove(rng.below(parts.size))
      parts.push(:pair(upper, lower))
    }

    candidates.push(Candidate { id: "{i}", name: "Tree {i}", tree: parts[0] })
  }

  Study { matrix, candidates }
}

test "any tree reads back as it was written" (sketch: Sketch) {
  study = sketch.study()
  for candidate in study.candidates {
    expect newick.read(candidate.written().pairs, study.matrix.species) == candidate.tree
  }
}

test "a species can join any tree, and leave it again" (sketch: Sketch) {
  study = sketch.study()
  for sister in study.matrix.species {
    grown = study.with_species("Rex", sister)
    expect grown.trees_fit_table()
    for i, candidate in grown.candidates {
      expect candidate.tree.without("Rex") == study.candidates[i].tree
    }
  }
}
