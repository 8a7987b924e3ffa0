// All that the team is working on.
import json { Json }
import ./matrix { Cell, Mark, Matrix }
import ./names { Title }
import ./newick
import ./sankoff
import ./tree { Tree }

pub const max_trees = 10

pub data Candidate { key id: Text, name: Title, tree: Tree }

// A candidate as the lead types it.
pub data WrittenTree { name: Title, pairs: Text }

pub fn Candidate.written(self) -> WrittenTree {
  WrittenTree { name: @name, pairs: newick.write(@tree) }
}

// The table is the lead's draft until it `is_open` for review.
pub data Study {
  matrix: Matrix = Matrix {},
  candidates: List<Candidate> = [],
  is_open: Bool = false,
}

// Every member may see the whole study, so the page gets it as it's saved.
pub Study is Json

pub fn Study.with_mark(self, cell: Cell, mark: Mark) -> Study {
  claim result.matrix.mark(cell) == mark
  claim every other: Cell {
    other == cell or result.matrix.mark(other) == @matrix.mark(other)
  }

  claim result.matrix.species == @matrix.species and result.matrix.traits == @matrix.traits
  claim result.candidates == @candidates and result.is_open == @is_open

  var changed = self
  changed.matrix.set(cell, mark)
  changed
}

pub fn Study.with_trait(self, name: Str) -> Study {
  claim if @matrix.is_blank_outside() and not @matrix.traits.has(name) {
    have_same_scores(self, result)
  }

  var changed = self
  changed.matrix.traits.push(name)
  prove every it in @candidates {
    if @matrix.is_blank_outside() and not @matrix.traits.has(name) {
      sankoff.score(it.tree, changed.matrix) == sankoff.score(it.tree, @matrix)
    }
  } by {
    sankoff.new_trait_adds_nothing(it.tree, @matrix, changed.matrix, name)
  }

  changed
}

// Every tree has to have every species, so the new one starts out paired with `sister` in each.
pub fn Study.with_species(self, name: Str, sister: Str) -> Study {
  claim if @matrix.is_blank_outside() and not @matrix.species.has(name) {
    have_same_scores(self, result)
  }

  var changed = self
  changed.matrix.species.push(name)
  changed.candidates =
    @candidates.map(it => Candidate { ..it, tree: it.tree.with_sister(sister, name) })
  prove every i, it in @candidates {
    if @matrix.is_blank_outside() and not @matrix.species.has(name) {
      sankoff.score(changed.candidates[i].tree, changed.matrix) == sankoff.score(it.tree, @matrix)
    }
  } by {
    sankoff.new_species_adds_nothing(
      it.tree,
      changed.candidates[i].tree,
      @matrix,
      changed.matrix,
      sister,
      name,
    )
  }

  changed
}

spec fn have_same_scores(was: Study, now: Study) -> Bool {
  now.candidates.size == was.candidates.size and every i in 0..was.candidates.size {
    sankoff.score(now.candidates[i].tree, now.matrix)
      == sankoff.score(was.candidates[i].tree, was.matrix)
  }
}

pub fn Study.trees_fit_table(self) -> Bool {
  species = @matrix.species.sorted()
  @candidates.all(candidate => candidate.tree.species().sorted() == species)
}
