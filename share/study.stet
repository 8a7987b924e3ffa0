// All that the team is working on.
import json { Json }
import ./matrix { Cell, Mark, Matrix }
import ./names { Title }
import ./newick
import ./tree { Tree }

pub data Candidate { key id: Text, name: Title, tree: Tree }

// A candidate as the lead types it.
pub data WrittenTree { name: Title, pairs: Text }

pub fn Candidate.written(self) -> WrittenTree {
  WrittenTree { name: @name, pairs: newick.write(@tree) }
}

// The table is the lead's draft until it `is_open` for review.
pub data Study {
  matrix: Matrix = Matrix {},
  candidates: List<Candidate> = [],
  is_open: Bool = false,
}

// Every member may see the whole study, so the page gets it as it's saved.
pub Study is Json

pub fn Study.with_mark(self, cell: Cell, mark: Mark) -> Study {
  claim result.matrix.mark(cell) == mark
  claim every other: Cell {
    other == cell or result.matrix.mark(other) == @matrix.mark(other)
  }

  claim result.matrix.species == @matrix.species and result.matrix.traits == @matrix.traits
  claim result.candidates == @candidates and result.is_open == @is_open

  var changed = self
  changed.matrix.set(cell, mark)
  changed
}

pub fn Study.trees_fit_table(self) -> Bool {
  species = @matrix.species.sorted()
  @candidates.all(candidate => candidate.tree.species().sorted() == species)
}
