// Studies for tests to generate.
import random
import ./matrix { Mark, Matrix }
import ./study { Candidate, Study }
import ./tree { Tree }

// A generated study. Its species and traits are named by number, and its trees have any shape.
pub data Sketch {
  species_count: SpeciesCount,
  trait_count: TraitCount,
  tree_count: TreeCount,
  marks: [Mark?; 40],  // None is a mark that nobody has entered.
  seed: u64,
}

pub type SpeciesCount = Int where 2 <= it <= 8
pub type TraitCount = Int where 1 <= it <= 5
pub type TreeCount = Int where 0 <= it <= 5

pub fn Sketch.study(self) -> Study {
  var matrix = Matrix {
    species: List.filled_by(@species_count, i => "Species {i}"),
    traits: List.filled_by(@trait_count, i => "Trait {i}"),
  }

  for i, at in matrix.cells() {
    if @marks[i] is some(mark) { matrix.set(at, mark) }
  }

  var rng = random.new(@seed), candidates = List<Candidate>()
  for i in 0..@tree_count {
    var parts = matrix.species.map(name => Tree.tip(name))
    while parts.size > 1 {
      upper = parts.remove(rng.below(parts.size))
      lower = parts.remove(rng.below(parts.size))
      parts.push(:pair(upper, lower))
    }

    candidates.push(Candidate { id: "{i}", name: "Tree {i}", tree: parts[0] })
  }

  Study { matrix, candidates }
}
